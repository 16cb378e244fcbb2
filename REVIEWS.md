# Reviews

## 2027-01-07, of a3fc3a1
Everything was tried through the Go package: about 130 pairs of odd titles and names, every Unicode character in titles, names and numbers, a 1 MB title, 3,000 authors, and thousands of records with one title or number. In 1,500 random runs of corrections and a restart, the reported changes were complete, no likely match was missed, and the groups, traces and questions came back the same. Sixteen goroutines read and wrote at once, with no fault and no growth in memory. Nothing panicked.

### Bugs, worst first
**1. One undated record merges every edition between two printings.** Load these, all "Emma" by "Austen, Jane":

| ID | Year | ISBN |
|-|-|-|
| a | 1990 | 9780141439587 |
| b | 2010 | 9780141439587 |
| c | 1995 | 9780199535521 |
| d | 2000 | 9780393972849 |
| u | none | none |

- Right: three groups, with u in one of them. Without u, they're a with b, c, and d. README.md says that "an undated record joins one edition, and doesn't merge them all", and NOTES.md that without a shared number, records two or more years apart stay apart.
- Seen: one group of all five, and no questions. Explaining c and d gives 30 points, with years and ISBNs that differ, and "together". A 2005 edition with no number is taken in too.
- This does follow the second reason under "Linking" to the letter, so that rule and the promise made from it disagree.

**2. Two people with different given names count as one author.** Load two records of "Poems", 1994, with no numbers, by any of these pairs:
- "Van Dyke, Jr., Henry" and "Van Dyke, Jr., Paul"
- "Smith, III, John" and "Smith, III, Paul", or the same with "Rev." in place of "III"
- "Smith, Prof., John" and "Smith, Prof., Mary"
- "Smith (Jr.), John" and "Smith, Mary"

They should stay apart at 35, as "Smith, Jr., John" and "Smith, Mary" do, since NOTES.md says that given names have to fit. Each pair is linked at 80, and there are no questions.

**3. A trademark sign changes a title.** Load "Java™ in a nutshell" and "Java in a nutshell", both by "Lee, Ann", 1994, with no numbers. They should be linked at 80, as they are with "®", since the sign is no more a part of the title than punctuation is. They stay apart at 30, with titles that differ, and there are no questions.

### For the owner to decide
These follow the rules as written. Unless it says otherwise, the other fields agree, no number is shared, and no question finds the mistake.

Wrong merges
- **Whatever follows " / " is dropped.** "Works / Ann Lee. Vol. 1" joins "… Vol. 2", and "HIV / AIDS in Africa" joins "HIV / TB coinfection", even with an ISBN each. "Calculus / X. 2nd ed." joins "… 3rd ed." The first is the open question in NOTES.md.
- **Most bodies are compared as people.** "Ministry of Health (Kenya)" agrees with "Ministry of Health (Uganda)", and "3M Company" with "Ford Motor Company", so their annual reports merge.
- Two John Smiths with different dates are one author, "AA.VV." and "Collectif" count as shared authors, and "Sonatas 1-2" is "Sonatas 12".
- These merge, but are asked about: reports for two years running, "part A" and "part B" with one ISBN, volumes chained by a record with their set's ISBN, and an author's two books of one year with the dummy ISBN 123456789X.

Missed duplicates
- Titles: "Emma [electronic resource] : a novel" and "Emma : a novel"; "The A.B.C. murders" and "The ABC murders"; "Either / or / Kierkegaard" and "Either/or"; and, even with one ISBN, "Henry IV, part 1" and its Arden edition.
- Authors: "The Sierra Club" and "Sierra Club"; "John Smith, ed." or "John Smith III" and plain John Smith; "Robert (Bob) Smith" and "Smith, Robert"; "Albany (N.Y.). Mayor" and "Albany (NY). Mayor".

Speed
- **Statements can cost more than the ticket's "about twice".** Ten thousand records titled "Annual report / X Company.", by 500 companies, load in about 4 s, or 8 s if the names are all of one length. Without the statements they take 2 s, and before that ticket they took 0.1 s with them. Twenty thousand of the slower kind take 33 s.
