# Reviews

## 2027-01-07, of a3fc3a1
Everything was tried through the Go package: about 130 pairs of odd titles and names, every Unicode character in titles, names and numbers, a 1 MB title, 3,000 authors, and thousands of records with one title or number. In 1,500 random runs of corrections and a restart, the reported changes were complete, no likely match was missed, and the groups, traces and questions came back the same. Sixteen goroutines read and wrote at once, with no fault and no growth in memory. Nothing panicked.

### Bugs, worst first
**1. One undated record merges every edition between two printings.** Load these, all "Emma" by "Austen, Jane":

| ID | Year | ISBN |
|-|-|-|
| a | 1990 | 9780141439587 |
| b | 2010 | 9780141439587 |
| c | 1995 | 9780199535521 |
| d | 2000 | 9780393972849 |
| u | none | none |

- Right: three groups, with u in one of them. Without u, they're a with b, c, and d. README.md says that "an undated record joins one edition, and doesn't merge them all", and NOTES.md that without a shared number, records two or more years apart stay apart.
- Seen: one group of all five, and no questions. Explaining c and d gives 30 points, with years and ISBNs that differ, and "together". A 2005 edition with no number is taken in too.
- This does follow the second reason under "Linking" to the letter, so that rule and the promise made from it disagree.

**2. Two people with different given names count as one author.** Load two records of "Poems", 1994, with no numbers, by any of these pairs:
- "Van Dyke, Jr., Henry" and "Van Dyke, Jr., Paul"
- "Smith, III, John" and "Smith, III, Paul", or the same with "Rev." in place of "III"
- "Smith, Prof., John" and "Smith, Prof., Mary"
- "Smith (Jr.), John" and "Smith, Mary"

They should stay apart at 35, as "Smith, Jr., John" and "Smith, Mary" do, since NOTES.md says that given names have to fit. Each pair is linked at 80, and there are no questions.

**3. A trademark sign changes a title.** Load "Java™ in a nutshell" and "Java in a nutshell", both by "Lee, Ann", 1994, with no numbers. They should be linked at 80, as they are with "®", since the sign is no more a part of the title than punctuation is. They stay apart at 30, with titles that differ, and there are no questions.

### For the owner to decide
These follow the rules as written. Unless it says otherwise, the other fields agree, no number is shared, and no question finds the mistake.

Wrong merges
- **Whatever follows " / " is dropped.** "Works / Ann Lee. Vol. 1" joins "… Vol. 2", and "HIV / AIDS in Africa" joins "HIV / TB coinfection", even with an ISBN each. "Calculus / X. 2nd ed." joins "… 3rd ed." The first is the open question in NOTES.md.
- **Most bodies are compared as people.** "Ministry of Health (Kenya)" agrees with "Ministry of Health (Uganda)", and "3M Company" with "Ford Motor Company", so their annual reports merge.
- Two John Smiths with different dates are one author, "AA.VV." and "Collectif" count as shared authors, and "Sonatas 1-2" is "Sonatas 12".
- These merge, but are asked about: reports for two years running, "part A" and "part B" with one ISBN, volumes chained by a record with their set's ISBN, and an author's two books of one year with the dummy ISBN 123456789X.

Missed duplicates
- Titles: "Emma [electronic resource] : a novel" and "Emma : a novel"; "The A.B.C. murders" and "The ABC murders"; "Either / or / Kierkegaard" and "Either/or"; and, even with one ISBN, "Henry IV, part 1" and its Arden edition.
- Authors: "The Sierra Club" and "Sierra Club"; "John Smith, ed." or "John Smith III" and plain John Smith; "Robert (Bob) Smith" and "Smith, Robert"; "Albany (N.Y.). Mayor" and "Albany (NY). Mayor".

Speed
- **Statements can cost more than the ticket's "about twice".** Ten thousand records titled "Annual report / X Company.", by 500 companies, load in about 4 s, or 8 s if the names are all of one length. Without the statements they take 2 s, and before that ticket they took 0.1 s with them. Twenty thousand of the slower kind take 33 s.

## 2027-01-07, of ecf65bb
This review looked where the last one didn't, through a Go module of its own. It tried about 190 pairs of titles, names and numbers: music, other scripts, dates and degrees in names, and ordinary words that look like volume numbers. It timed catalogs with many editions, long series, many ISBNs to a record and tens of thousands of rulings. It also opened 5,000 catalogs at once, closed one under 2,000 goroutines, reloaded 100,000 records twenty times, and ran the Go tests with the race detector and with cgo's full pointer checks. Nothing panicked, and memory leveled off.

### Bugs, worst first
In each, load two records of 1994 with no numbers, which are "Poems" by "Lee, Ann" unless it says otherwise. No question finds any of these.

**1. Sharp and flat signs are ignored, so different works merge.** Give the two these titles:
- "Prelude in C♯ minor" and "Prelude in C minor"
- "Concerto in E♭ major" and "Concerto in E major"
- "Programming in C♯" and "Programming in C"

They should stay apart with titles that differ, as "Programming in C#" and "Programming in C" do. The sign isn't an accent or punctuation, and it's all that tells the two apart. Each pair is linked at 80, or at 65 if each record has its own ISBN. And "Programming in C♯" stays apart from "Programming in C#", at 30.

**2. A date or a degree after a name in spoken order is read as its first name.**
- "John Smith, b. 1950" is linked at 80 with "Barbara Smith", and "John Smith, M.D." with "Mary Smith". They should stay apart at 35, since NOTES.md says that given names have to fit. "John Smith, 1950-" and "Smith, John, b. 1950" do stay apart from "Smith, Barbara".
- "Murasaki Shikibu, b. 978?" stays apart at 35 from "Murasaki Shikibu, 978?-" and from "Murasaki Shikibu". So does "Geoffrey Chaucer, d. 1400" from "Chaucer, Geoffrey, d. 1400", and "Marie de France, 12th century" from "Marie de France". They should be linked at 80, since README.md says that dates tell authors apart only in a name that counts whole.

**3. A space or a hyphen can part two titles, even with one ISBN.** NOTES.md says that titles are compared without punctuation or spacing, so each of these pairs should agree.
- "Yearbook 1994, vol. 2" and "Year book 1994, vol. 2", both with the ISBN 9780141439587, should be linked at 130, as they are without ", vol. 2". They stay apart at 40, as "other volume". So do "Workbook 2, part 1" and "Work book 2, part 1".
- "The V-2 rocket" and "The V2 rocket" should be linked at 80, as "The B-2 bomber" and "The B2 bomber" are. They stay apart at 30. So do "Handbook II" and "Hand-book II".

### For the owner to decide
These follow the rules as written. Unless it says otherwise, the other fields agree, no number is shared, and no question finds the mistake.

Wrong merges
- **A shortened name chains different people.** "Poems" by "Smith, John" and by "Smith, Jane", each with its own ISBN, become one group once a record by "Smith, J." arrives. One by plain "Smith" brings in Mary's too. README.md's lists of mistakes don't have this.
- **The last review's first bug needs no undated record.** Load an "Annual report" for each year from 1990 to 2000, and one more with the year 9999 that shares an OCLC number with 1994's. Then 1994 to 2000 are one group, with weak links to ask about. A correct ruling that joins a record with a mistyped year widens a group in the same way.
- "Washington (State), Department of Ecology" agrees with "Washington (State), Department of Health", because of the comma.

Missed duplicates
- **Ordinary words count as volume numbers:** "no one", "no two", "book I" and the "V, 1413" of a king's dates. So "Gone : no one is safe" doesn't nearly agree with "Gone". Even with one ISBN, "No one is safe" is another volume than "No one is safe (Gone, book 2)", and "Henry V, 1413-1422" than "Henry V (1387-1422)".
- Only ASCII marks divide a name or start a subtitle. So "محفوظ، نجيب" isn't "نجيب محفوظ", "村上，春樹" isn't "村上, 春樹", and "紅樓夢：小說" doesn't nearly agree with "紅樓夢".
- MARC's invisible marks around a leading article, U+0098 and U+009C, count as letters, so "The Hobbit" with them differs from "The Hobbit".
- "Thé" is taken for "the", so two records with that title have none, and stay apart at 40.
- Authors: "Mao Zedong" and "Mao, Zedong"; "Tolkien JRR" and "Tolkien, J.R.R."; "DeLillo, Don" and "De Lillo, Don"; "García Márquez" and "García Márquez, Gabriel"; "Acme, Inc." and "Acme Inc."

Speed
- **Undated records tie a classic's editions together.** With 12,000 records of "Hamlet" in 300 editions, a tenth of them undated and unnumbered, every ruling, correction or removal takes about 2 s, and the load peaks at 1 GB. Reads wait meanwhile.
- **A set whose records each list all of its ISBNs is slow to ask about.** With 20 volumes, 40 libraries and 100 ISBNs to a record, those 800 records load in 4 s, and `QuestionsFor` takes 7 s each time.
- A series of 500 volumes in 40 libraries, all with one LCCN, loads in 13 s, and `Questions` takes 16 s to find none.
