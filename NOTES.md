# Notes

## Rules that must always hold
1. Two records that were ruled different never share a group, even through a chain of other matches.
2. Two records that were ruled the same always share a group.
3. A ruling is refused exactly when it contradicts earlier rulings. The refusal shows those rulings, and changes nothing.
4. The same records and rulings give the same groups, identifiers, evidence, questions and explanations, whatever order they came in and whatever was corrected on the way. Asking changes nothing.
5. Every record is in exactly one group, and that group's evidence connects all of its members, strongest first.
6. Every group identifier that was ever given out still says where each of its members is now.
7. Other volumes, and records that are plainly two books, are never linked to each other except by a ruling, on whichever side of a slash they differ.
8. Two bodies whose names count whole, and differ in a word, never count as the same author.
9. A match with no shared number never brings two records that are plainly two books into one group, however long the chain between them.
10. A match is passed over only for one of the three reasons that README.md gives.
11. Either answer to a listed question is accepted, and that pair isn't asked about again while the ruling stands.
12. An explanation shows only links, matches and rulings that are true of the catalog now.
13. Two titles that agree or nearly agree when their slashes and equals signs are taken as punctuation still do one or the other.
14. A slash or an equals sign without a space on each side is only punctuation.
15. A match with no shared number never brings together two years, two or more apart, that neither of its groups already had together.
16. Adding a suffix, an honorific or a date to a person's name, where README.md says that it's left out, never changes whom the name agrees with.

## Other rules
- A book is an edition, and not a binding. So a hardback and a paperback with the same title, author and year are one book, though their ISBNs differ.
- The points in README.md prefer a missed duplicate to a wrong merge.
- A group that gains or loses a record gets another identifier. One that forms again with the same members has its old identifier, and is current again.
- A ruling outlives its records, until it's withdrawn. It may also arrive before them. If A is ruled the same as B, and B as C, then A and C share a group even while B is absent.
- A ruling that's repeated is accepted, and changes nothing. To reverse one, withdraw it first.
- A ruling that names one record twice is refused.
- A batch is refused whole if it has text that isn't UTF-8.
- IDs are compared and ordered byte by byte. Two records from one library can match.
- `Remember` refuses a group whose members don't fit its identifier. It refuses in the same way one with no members, an empty ID among them, or one member twice.
- A group's evidence has only the links that joined it, and not every match within it. It may include a ruling that names an absent record.
- A malformed standard number, such as an ISBN with a wrong check digit, is reported and ignored, and its record is still loaded. So is a placeholder: an ISBN of one repeated digit, in either spelling, or another number that's all zeros. ISSNs aren't taken, since a whole series shares one.
- Titles are compared without case, accents, punctuation, spacing, "the", or a leading "a" or "an". Other languages' articles count as words. Spacing and punctuation do count where they make a volume number, as they do in "Year book 1994" and "V-2".
- A subtitle starts at the first `:`, `;`, `(` or `[`, apart from a bracket that opens the title. If there's none, it starts at `, or,`, and failing that at the first ` = `. An earlier kind of mark counts even with no words after it, so "Emma = Ema :" doesn't nearly agree with "Emma". A subtitle can be left out unless its own words include a digit or a volume number, so "Henry V : three essays" nearly agrees with "Henry V". A whole title is still read across the mark: "vol. [2]" is volume 2, and "V : three" is volume 3.
- One title as written is never compared with the other without its statement. A statement stays if there's no word before it but "the".
- A statement's words are read as a title's are, in any order, so "the" isn't one and "Vol. II" is "Volume 2". A leading "A" is a word there. A statement that can't be left out still has its words compared.
- The spaces around a slash or an equals sign are plain ones. A tab or a no-break space doesn't count.
- A typo is one letter added or dropped, or two swapped, in one word of five letters or more. A replaced letter isn't one, because of pairs such as Microeconomics and Macroeconomics. Numbers, whether in digits, English or Roman numerals, and words in scripts other than Latin, Greek and Cyrillic have no typos.
- A volume number follows "volume", "part", "book", "number", "tomo", "том", "Teil" or another of the words that titles.stet lists, or is an ordinal before one, as in "second part". It's read in digits, in English up to ninety-nine, and in Roman numerals up to CCCXCIX. "Vol. 1-2" is volume 1. A Roman numeral alone isn't a volume number, so "Rocky" nearly agrees with "Rocky: II".
- A name that counts whole may lose several closing roles, as in "…, author, issuing body". In it, "&" is "and", and "+" and "#" are letters. Other punctuation parts its words, so "N.Y." is "N. Y.", and "Co-op" is "Co op" but not "Coop".
- After a parenthesis, the dates, honorifics and roles are the common English ones that life_dates.stet and asides.stet list, such as "b. 1892", "Prof." and "ed." Any other word makes the name count whole. A bare number is taken for a year, and "101st" isn't.
- Jr., Sr., Dr., Sir, author, editor, translator and illustrator are left out of a person's name wherever they stand. II, III, IV, Prof. and Rev. are skipped only if given names follow, so "Henry, III" isn't "Henry, IV". Several in a row are all skipped, as in "Smith, Rev. Dr., John".
- A date after a comma has a number or "century", and no other words but the common English ones that life_dates.stet lists. One that starts with a likely given name, as in "Strindberg, August 1849-1912", keeps that name.
- Other authors agree if their last names are equal and their given names or initials fit. "Et al." and "and others" end a name, in any case or punctuation. Alone they count as no author, as do "Anonymous", "Various authors", "N/A" and the others that authors.stet lists.
- Each link or ruling in an explanation has its lower ID first, whichever way the links lead and however the ruling was made.
- An explanation of an ID that isn't loaded is refused for that reason, even if the ID is given twice.
- A split is the best of the pairs that could be one. A pair with more points that clashes, or that only nearly agrees, doesn't hide it.
