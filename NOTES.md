# Notes

## Open questions
Each has the answer that the library gives today.
- **Is "N.Y." the same as "NY" in a name that counts whole?** No. Punctuation parts words, so "N.Y." is "N. Y.", and "Co-op" is "Co op" but not "Coop". Ignoring that would also make "District 1-2" agree with "District 12".
- **Which words after a parenthesis are dates, honorifics or roles?** The common English ones, such as "b. 1892", "Prof." and "ed.", which authors.stet lists. Any other word makes the name count whole. A bare number is taken for a year, and "101st" isn't.
- **Should one agency's reports for two years running be one book?** They are, since the same title and author one year apart score 70. Ten years of an agency's "Annual report" make five groups, unless the titles give the years.
- **Is a number in a series a volume number?** It is. So "Henry IV, part 1" never matches "Henry IV, part 1 (Arden Shakespeare, vol. 12)", even with one ISBN. To allow that would also let "vol. 1" match "vol. 1, part 2".
- **Should punctuation count in a title's numbers and initials?** It doesn't. So "Sonatas 1-2" is "Sonatas 12". And "The A.B.C. murders" isn't "The ABC murders", since its A is taken for an article.
- **Should dates, fuller names and numbers tell two authors apart?** Unless a name counts whole, they don't. "Smith, John, 1900-1950" agrees with "Smith, John, 1960-", "Smith, J. (John)" with "Smith, J. (Jane)", and "101st Airborne Division" with "82nd Airborne Division".
- **Which honorifics and roles are left out of a person's name?** Only Jr., Sr., Dr., Sir, author, editor, translator and illustrator. So "John Smith, ed.", "Prof. John Smith" and "John Smith III" don't agree with "John Smith". A longer list would lose names such as "Smith, Ed".

## Rules that must always hold
1. Two records that were ruled different never share a group, even through a chain of other matches.
2. Two records that were ruled the same always share a group.
3. A ruling is refused exactly when it contradicts earlier rulings. The refusal shows those rulings, and changes nothing.
4. The same records and rulings give the same groups, identifiers and evidence, whatever order they came in and whatever was corrected on the way.
5. Every record is in exactly one group, and that group's evidence connects all of its members, strongest first.
6. Every group identifier that was ever given out still says where each of its members is now.
7. Two records with different titles, each with an ISBN of its own, are plainly two books, and are never linked to each other except by a ruling.
8. Two bodies whose names count whole, and differ in a word, never count as the same author.
9. A match with no shared number never brings two records that are plainly two books into one group, however long the chain between them.
10. A match is passed over only for one of the three reasons that README.md gives.

## Other rules
- A book is an edition. Without a shared standard number, records whose years are two or more apart stay apart. A hardback and a paperback with the same title, author and year are one book, though their ISBNs differ, unless a record of one and a record of the other are plainly two books.
- The points in README.md prefer a missed duplicate to a wrong merge.
- An identifier names one exact set of records, so a group that gains or loses a record gets another. The old one can be traced.
- A ruling outlives its records, until it's withdrawn. It may also arrive before them. If A is ruled the same as B, and B as C, then A and C share a group even while B is absent.
- A ruling that's repeated is accepted, and changes nothing. To reverse one, withdraw it first.
- A ruling that names one record twice is refused. So is withdrawing a ruling that wasn't made, or removing a record that isn't loaded.
- A batch is refused whole if it has an empty ID, two different records with one ID, or text that isn't UTF-8.
- IDs are compared and ordered byte by byte. Two records from one library can match.
- A group that forms again with the same members has its old identifier, and is current again.
- `Remember` refuses a group whose members don't fit its identifier. It refuses in the same way one with no members, an empty ID among them, or one member twice.
- A group's evidence has only the links that joined it, and not every match within it. It may include a ruling that names an absent record.
- A malformed standard number, such as an ISBN with a wrong check digit, is reported and ignored, and its record is still loaded. So is a placeholder: an ISBN of one repeated digit, in either spelling, or another number that's all zeros. ISSNs aren't taken, since a whole series shares one.
- Titles are compared without case, accents, punctuation, spacing, "the", or a leading "a" or "an". Other languages' articles count as words.
- A subtitle starts at the first `:`, `;`, `(` or `[`, apart from a bracket that opens the title. If there's none, it starts at `, or,`. It can be left out unless its own words include a digit or a volume number, so "Henry V : three essays" nearly agrees with "Henry V". A whole title is still read across the mark: "vol. [2]" is volume 2, and "V : three" is volume 3.
- A typo is one letter added or dropped, or two swapped, in one word of five letters or more. A replaced letter isn't one, because of pairs such as Microeconomics and Macroeconomics. Numbers, whether in digits, English or Roman numerals, and words in scripts other than Latin, Greek and Cyrillic have no typos.
- A volume number follows "volume", "part", "book", "number", "tomo", "том", "Teil" or another of the words that titles.stet lists, or is an ordinal before one, as in "second part". It's read in digits, in English up to ninety-nine, and in Roman numerals up to CCCXCIX. "Part B", "v2" and a bare "#2" aren't volume numbers, and "vol. 1-2" is volume 1.
- Two records whose titles give different volume numbers never match each other. Both can match a record that has the set's ISBN and gives no volume number, and it then takes a ruling to part them.
- A name that counts whole loses every "author" and "issuing body" at its end, as in "…, author, issuing body". It keeps any other role, date or "et al." In it, "&" is "and", and "+" and "#" are letters.
- Other authors agree if their last names are equal and their given names or initials fit. "Et al." and "and others" end a name, in any case or punctuation. Alone they count as no author, as do "Anonymous", "Various authors", "N/A" and the others that authors.stet lists.
