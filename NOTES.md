# Notes

## Open questions
The spec leaves these open. Each has the answer that the library gives today.
- **Is a book an edition or a work?** An edition. Without a shared standard number, records whose years are two or more apart stay apart. A hardback and a paperback with the same title, author and year are one book, though their ISBNs differ.
- **How likely is a likely match?** The points in README.md were chosen by hand, with no real catalog to tune them on. They prefer a missed duplicate to a wrong merge.
- **Should a group keep its identifier when it gains a record?** It doesn't. An identifier stands for one exact set of records, so that it too is the same in any loading order. The old one can be traced.
- **Does a ruling outlive its records?** Yes, until it's withdrawn. It may also arrive before them. If A is ruled the same as B, and B as C, then A and C share a group even while B is absent.

## Rules that must always hold
1. Two records that were ruled different never share a group, even through a chain of other matches.
2. Two records that were ruled the same always share a group.
3. A ruling is refused exactly when it contradicts earlier rulings. The refusal shows those rulings, and changes nothing.
4. The same records and rulings give the same groups, identifiers and evidence, whatever order they came in and whatever was corrected on the way.
5. Every record is in exactly one group, and that group's evidence connects all of its members, strongest first.
6. Every group identifier that was ever given out still says where each of its members is now.
