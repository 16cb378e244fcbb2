# Catalog duplicate clusters
Libraries describe the same book in slightly different ways. This library finds the catalog records that describe one book, and puts them in a group. It's meant for a catalog service that's written in Go, and that does its own storage and search.

The service passes in records, and librarians' rulings that two records are the same or different. It gets back each group, the evidence that holds it together, and where a retired group's members went. It can also ask why two records are together or apart, and what librarians should rule on. The library is written in Stet, keeps everything in memory, and is called through cgo.

## Run it
You need Stet, Go 1.24 or later and a C compiler. From the top of this repository, build the library and make a Go module that uses it:

```sh
stet build --lib c clusters.stet -o hosts/go/lib
mkdir -p tmp/example && cd tmp/example
go mod init example
go mod edit -require catalog/clusters@v0.0.0 -replace catalog/clusters=../../hosts/go
```

Save this program there as main.go, and run it with `go run .`

```go
package main

import (
	"fmt"
	"log"

	"catalog/clusters"
)

func main() {
	catalog, err := clusters.New()
	check(err)
	defer catalog.Close()

	// The two records of Emma become one group.
	loaded, err := catalog.Put(
		clusters.Record{ID: "avon:1", Title: "Emma", Authors: []string{"Austen, Jane"}, Year: 2003},
		clusters.Record{ID: "bath:7", Title: "EMMA /", Authors: []string{"J. Austen"}},
		clusters.Record{ID: "cork:4", Title: "Persuasion", Authors: []string{"Jane Austen"}},
	)
	check(err)
	for _, group := range loaded.Groups {
		fmt.Println("group:", group.Members)
	}

	// A librarian parts them, and their old group's ID still says where they went.
	_, err = catalog.Rule(clusters.Ruling{First: "avon:1", Second: "bath:7", Verdict: clusters.Different})
	check(err)
	trace, err := catalog.Trace(loaded.Groups[0].ID)
	check(err)
	for _, successor := range trace.Successors {
		fmt.Println("moved to a new group:", successor.Members)
	}

	// A ruling that contradicts that one is refused.
	_, err = catalog.Rule(clusters.Ruling{First: "avon:1", Second: "bath:7", Verdict: clusters.Same})
	fmt.Println(err)
}

func check(err error) {
	if err != nil {
		log.Fatal(err)
	}
}
```

It prints:

```text
group: [avon:1 bath:7]
group: [cork:4]
moved to a new group: [avon:1]
moved to a new group: [bath:7]
can't rule that avon:1 is the same as bath:7: it was ruled that avon:1 is different from bath:7
```

[The demo](hosts/go/demo/main.go) also explains a pair and answers a question. To see it, run `go run ./demo` in hosts/go. To ship the library, build it with `stet release` in place of `stet build`, which checks the proofs first. `stet prove` checks just the proofs, and `stet test --scripts` runs the Stet and Go tests.

## What's proved, and what's only tested
Stet's compiler proves that these hold after any series of calls that return:
- Two records that were ruled different never share a group, and two that were ruled the same always do.
- A ruling on two records is refused exactly when it contradicts earlier rulings, and a refused call changes nothing.
- The same records and rulings give the same groups, questions and explanations, whatever order they came in.
- Every loaded record is in exactly one group, and that group's evidence connects all of its members.
- A group ID that was given out or remembered always says where each of its members is now.

Reading a record's title, names and numbers is only tested. So is deciding whether two titles, authors or years agree, and so are the points that a match gets. The proofs take those answers as given, so they don't show that a group is really one book, and [Limits](#limits) lists the known mistakes. The Go package and the library's speed are only tested too. [The checks in detail](#the-checks-in-detail) has the full lists.

## The calls
| Call | What it does |
|-|-|
| `Put`, `Remove` | Add, correct or remove a batch of records. |
| `Rule`, `Withdraw` | Make or take back a ruling that two records are the same or different. |
| `Groups`, `GroupOf` | Return every group, or one record's, with the evidence. |
| `Trace` | Says where any past or present group's members are now. |
| `Remember` | Takes back the groups of an earlier run, so that they can be traced. |
| `Explain` | Says why two records are together or apart. |
| `Questions`, `QuestionsFor` | List what librarians should rule on, in the whole catalog or for one record's group. |

The first four return the groups that they made, changed and retired. A refused call returns a `*RefusedError` and changes nothing. For a contradiction, that error lists the earlier rulings. Goroutines may share a catalog.

**What the service stores:** its records, the rulings that were accepted and not withdrawn, and the `ID` and `Members` of every group that it's given, even once that group is retired. After a restart, it passes those to `Put`, `Rule` and `Remember`, in any order. A group's ID is a hash of its members' IDs, so it comes out the same.

## How records are grouped
Two records are a likely match at 65 points or more.

| | Agrees | Nearly | Missing | Differs |
|-|-|-|-|-|
| ISBN, LCCN or OCLC number | 50 | | 0 | -15, for ISBNs only |
| Title | 40 | 30 if one lacks the subtitle, 25 for a typo | 0 | -10, or -50 for another volume number |
| An author | 25 | | 0 | -20 |
| Year | 15 | 5 if one year apart | 0 | -20 |

**After a slash.** A title's *statement of responsibility* starts at its first "/" that has a space on each side. Two titles are compared as written, and again with each one's statement left out, and whichever gives more points counts. So "Emma / Jane Austen." agrees with "Emma", and "Either / or" with "Either/or". Each reading finds its own subtitle. A statement stays if there would be no title without it, and it never supplies an author. The better reading counts except in two cases:
- Titles that give different volume numbers as written are *other volumes*, unless they give the same ones before their statements and only one gives more. So "Works / Ann Lee. Vol. 1" is another volume than "Works / Ann Lee. Vol. 2", while "Works, vol. 2 / V. I. Lenin" agrees with "Works, vol. 2".
- Two records, each with an ISBN of its own, are plainly two books if their titles differ as written, and each has a statement with a word that the other's lacks. "HIV / AIDS in Africa" and "HIV / TB coinfection" are such titles. They then count as differing, unless they're other volumes.

**After an equals sign.** In a title with no other subtitle, one starts at the first "=" that has a space on each side, and it's then like any other. So "Le petit prince = The little prince" nearly agrees with "Le petit prince".

A slash or an equals sign without a space on each side is only punctuation, so "Emma/Jane Austen" differs from "Emma".

**Signs.** "♯" is read as "#", and "♭" as "b", so "Prelude in C♯ minor" differs from "Prelude in C minor". "™" and "℠" are punctuation, as "®" is. All of this holds in names too.

**Plainly two books.** Two records whose titles differ aren't a match if each has a valid ISBN that the other lacks, whatever numbers they share. An ISBN's short and long spellings are one number. The rule doesn't apply to titles that agree, nearly agree or are missing. Two records that it covers are *plainly two books*, and a match with no shared number never brings them into one group. So a record with the set's bare title and no number joins one volume: the one that it matches most strongly, or the first by ID.

**Names of bodies.** A name counts whole when more of it follows a closing parenthesis with no comma between, as in "Washington (State). Department of Ecology". Dates, honorifics, roles and "et al." aren't more of a name. Such a name agrees only with another that counts whole and has the same words in the same order, including numbers and the words in parentheses. Case, accents and punctuation don't matter, "Dept." is "Department", and a closing "author" or "issuing body" is left out. Every other name is compared as a person's is.

**Names of people.** Jr., Sr., II, III, IV, Dr., Sir, Prof. and Rev. are skipped where they stand by themselves between the family name and the given names, in commas or parentheses. So "Van Dyke, Jr., Henry" and "Van Dyke (Jr.), Henry" are "Henry Van Dyke". A date after a comma is left out whole, with words such as "b.", "d." and "century". A capital letter before a year is still an initial, as in "Smith, B. 1950-".

**Linking.** Rulings that two records are the same are linked first. Matches follow, strongest first, with ties settled by the records' IDs. A match is passed over for any of three reasons:
- It would bring together two records that were ruled different.
- It has no shared number, each group has a year that the other lacks, and together their years span more than one year. A missing year isn't a year. So an undated record joins one edition, and doesn't merge them all.
- It has no shared number, and a record in one of the two groups and a record in the other are plainly two books.

A correction regroups only the records that it can reach through matches and rulings.

## Explanations and questions
Both follow from the records and rulings as they are now, so the service stores nothing for them, and a correction or a withdrawal can bring a question back. A pair has its lower ID first, and the *first* of several pairs or rulings is the lowest by those two IDs. A pair's *points* come from comparing its records directly, even below 65. A ruling *parts* two groups if it says that a record of one is different from a record of the other, including absent records that rulings tie to a group.

**`Explain`** returns two records' points, their comparison field by field, and the earliest of these findings that applies. It refuses a record that isn't loaded, or one record given twice.

| Finding | When | What comes with it |
|-|-|-|
| `Together` | They share a group. | The links of its evidence that lead from the first record given to the second |
| `RuledApart` | A ruling parts their groups. | The first such ruling |
| `NoMatch` | No record of one group is a likely match for a record of the other. | |
| `TwoBooks` | A record of one group and a record of the other are plainly two books. | The first such pair, and the strongest match between the groups, or the first of equals |
| `Years` | Otherwise. | That strongest match |

**A question** asks whether two loaded records are the same, and an ordinary ruling answers it. It gives its kind, the pair, their groups' IDs, their points and their comparison. Two records *clash* if they're plainly two books, or their titles are other volumes.
1. **Clash.** Two members of a group clash, and the evidence that leads from one to the other includes no ruling. The first such pair in each group is asked about.
2. **Split.** Two records in different groups don't clash, and they either share a number or agree in title, an author and year. Nearly agreeing isn't enough. For any two groups, only the pair with the most points is asked about, or the first of equals, and none is if a ruling parts the groups.
3. **Weak link.** A match in a group's evidence has titles that differ, or it has no shared number and its titles or its years only nearly agree. Each such link is asked about.

`Questions` lists them by kind in that order, and then by pair. `QuestionsFor` lists those that name a member of a record's group, and refuses a record that isn't loaded. An answer can settle other questions or raise new ones, so list them again after each ruling.

## Limits
The library makes these known mistakes, and a ruling mends each. The last column gives the question that finds the mistake. Where there's none, a librarian has to stumble on it. Unless a row says otherwise, its records agree in their other fields and share no number.

| Wrong merges | Question |
|-|-|
| A record with a set's ISBN, LCCN or OCLC number, or with every volume's, can chain two books into one group. | Clash |
| A record with a set's bare title can chain books that differ in their subtitles and lack ISBNs. | Weak link |
| A record with no volume number can chain other volumes, by their set's number or by their title before the slash. | Clash |
| "Part B", "v2" and a bare "#2" aren't volume numbers, so such volumes can merge through their set's number. | Weak link |
| An agency's reports for two years running are one book, unless their titles give the years. | Weak link |
| What follows a slash is lost, unless it shows other volumes or two books. So without ISBNs, "Works / Ann Lee. The poems" agrees with "Works / Ann Lee. The plays". Even with them it's lost if only one statement has a word of its own, so "Either / or" agrees with "Either". | None |
| Punctuation doesn't count in a title's numbers, so "Sonatas 1-2" is "Sonatas 12". | None |
| A natural sign is punctuation, so "Concerto in B♮ major" is "Concerto in B major". | None |
| Dates, fuller names and numbers tell authors apart only in a name that counts whole. "Smith, John, 1900-1950" agrees with "Smith, John, 1960-", "Smith, J. (John)" with "Smith, J. (Jane)", and "101st Airborne Division" with "82nd Airborne Division". | None |
| Most bodies are compared as people. "Ohio University" agrees with "Ohio State University", and "Ministry of Health (Kenya)" with "Ministry of Health (Uganda)". | None |
| "Pope" reads as a given name, so "Pius, II, Pope" agrees with "Pius, IV, Pope". | None |
| A date in parentheses ends a person's name, so "Smith (1950-), John" agrees with "Smith, Mary". | None |
| A degree reads as initials, since "John Smith, M.D." can't be told from "Van Dyke, M.D." So it agrees with "Mary Smith". It also misses "John Smith". | None |
| A shortened name can chain two people. A record by "Smith, J." joins those by "Smith, John" and "Smith, Jane", even if each has an ISBN of its own. | None |
| Any two books can merge if they agree in title and an author, and their years are the same or missing. | None |
| A number that's wrongly shared can merge two books whose titles agree, nearly agree or are missing. | None, unless two members clash |

| Missed duplicates | Question |
|-|-|
| A hardback and a paperback count as two books if their subtitles differ, or their statements are worded differently, as in "Emma / Ann Lee" and "Emma / by A. Lee". | Split, if other records of the two agree, and otherwise none |
| A record dated a year from one of a book's far-apart printings stays out. "Emma" of 2009 doesn't join the printings of 1990 and 2010 that an ISBN has joined. | None |
| What only reads as a volume number can make other volumes, even with one ISBN. So "Henry IV, part 1" isn't "Henry IV, part 1 (Arden Shakespeare, vol. 12)", and "Works / V. I. Lenin" isn't "Works, vol. 2". | None |
| A space or a hyphen can make a volume number. "Yearbook 1994, vol. 2" isn't "Year book 1994, vol. 2", even with one ISBN, and "The V-2 rocket" isn't "The V2 rocket". | None |
| "No one" reads as a volume number, so "Gone : no one is safe" differs from "Gone". | None |
| Only an ASCII mark starts a subtitle, so "紅樓夢：小說" differs from "紅樓夢", though "紅樓夢 : 小說" nearly agrees with it. | None |
| A title's own slash starts its statement if it has spaces, so "Either / or / Kierkegaard" isn't "Either/or". | None |
| A translated title doesn't stand for the book, so "The little prince" isn't "Le petit prince = The little prince". | None |
| A sign isn't its name, so "E flat" isn't "E♭", and "JavaTM in a nutshell" isn't "Java™ in a nutshell". | None |
| "The A.B.C. murders" isn't "The ABC murders", since its A is taken for an article. | None |
| Only the listed dates, honorifics and roles are left out of a name, and some only in certain places. "John Smith, ed.", "John Smith, 1950-, ed." and "Prof. John Smith" aren't "John Smith". "Dante Alighieri, 1265-1321, creator" isn't "Dante Alighieri", though it is with "author" for its role. | None |
| "Smith (Jr.) John" counts whole, as "King (Jr.) High School" has to, so it isn't "John Smith". | None |
| Commas and spaces count in a name. "Tolkien JRR" isn't "Tolkien, J.R.R.", "Mao Zedong" isn't "Mao, Zedong", and "DeLillo, Don" isn't "De Lillo, Don". | None |
| "N.Y." isn't "NY" in a name that counts whole. | None |
| A nine-digit number isn't an ISBN, so 261102214 isn't 0261102214. `Put` reports it as ignored. | None |
| Any duplicate with no shared number stays out if its title or its authors differ or are missing, or its year differs. It may also stay out if its title or its year only nearly agrees. | None |

No question finds a wrong ruling, either. It also hides any split between the groups that it parts, and any clash whose evidence leads through it.

## The checks in detail
### What's proved
These hold of the Stet library after any series of calls that return. They all take it as given how each record is read, including its volume numbers, its statement's words, and what's left out of a person's name.

**Rulings and corrections**
- **Two records that were ruled different never share a group, and two that were ruled the same always do.** That includes what follows from a chain of rulings, even through absent records.
- **A ruling on two records is refused exactly when a chain of earlier rulings contradicts it,** and the conflict shown is such a chain. So the stored rulings never contradict each other. That the chain is a shortest one is only tested.
- **Only `Rule` and `Withdraw` change the rulings,** and each changes just the one on the two records that it names.
- **Only `Put` and `Remove` change the records.** Each changes all of those in its batch, and no others.
- **A refused call changes nothing.** The Stet library refuses a `Put` only for an empty ID or two different records with one ID, a `Remove` only for a record that isn't loaded, and a `Withdraw` only for a ruling that doesn't stand.

**Groups**
- **The same records and rulings give the same groups, IDs and evidence,** whatever order they came in and whatever was corrected on the way.
- **Every loaded record is in exactly one group,** which `GroupOf` returns and `Groups` lists once. A group's members are loaded records, in order and with none twice.
- **A group's evidence connects all of its members, strongest first.** Each link is a ruling that stands, or a likely match between two records as they are now.
- **A group ID that was given out or remembered always stands for the same records.** `Trace` puts each of them in the group that it's in now, or among the removed, and lists no other record. The order of its lists, and that they repeat nothing, are only tested.
- **The groups that a correction returns are current, and those that it calls retired aren't.** That it reports all that changed, and no more, is only tested.

**Matching and linking.** A rule on which two records match doesn't stop them from sharing a group through other records.
- **Each likely match is found,** unless it has a typo in its title and no shared number. Finding those is only tested.
- **The matches that are found are linked strongest first, and passed over for just the three reasons under "Linking".**
- **A match with no shared number never brings together two years, two or more apart, that neither of its groups already had together.**
- **Two records match only if they share a number or an author,** and never if their titles are other volumes, on whichever side of a slash the numbers are.
- **Two records always match if their titles, an author and their years agree.**
- **Two records that are plainly two books never match,** whether their titles or their statements tell them apart. For any other pair, a shared number counts.
- **A match with no shared number never brings two such records into one group,** however long the chain between them.
- **Two titles get the better of their points as written and their points without their statements,** unless they're other volumes or plainly two books. So a statement never parts titles that agree or nearly agree as written, and two titles with no " / " are compared only as written. The rule for equals signs is only tested.
- **A name that counts whole agrees with an equal one, and with no other.** That's proved of two names. Comparing two records' lists of authors is only tested.

**Explanations and questions**
- **The questions listed are just those that "Explanations and questions" describes, in that order,** for the catalog and for one group. That none is listed twice is only tested.
- **Either answer to a listed question is accepted, if the catalog hasn't changed since the listing.** No pair is asked about while a ruling on it stands.
- **An explanation gives the earliest finding that applies, with the ruling, pair or match that belongs to it.** All that it shows is true of the catalog now, though it knows only of the likely matches that are found. Its links lead from the first record to the second through their group's evidence. That they make no detour is only tested.
- **The same records and rulings give the same questions and explanations,** whatever order they came in. Asking changes nothing, and the Stet library refuses only a record that isn't loaded or is given twice.

The claims are in [clusters.stet](clusters.stet) and [laws.stet](laws.stet), apart from those on matching, which are in [matching.stet](matching.stet), [titles.stet](titles.stet) and [authors.stet](authors.stet). [derivation.stet](derivation.stet) and [choosing.stet](choosing.stet) spell out the rule for linking, and [explanations.stet](explanations.stet), [asking.stet](asking.stet) and [picking.stet](picking.stet) those for explanations and questions.

### What's only tested
- The parts that are named above. After each generated correction, on up to forty IDs, rules.tests compares the catalog, its questions and some of its explanations with a slow model that starts from nothing. The model shares no code with the library, and its scores are written out by hand. Each run also restarts from the stored records, rulings and groups in a random order, and traces every ID that was ever given out. Small catalogs are loaded in every order.
- The hash that makes a group's ID from its members, and which saved groups `Remember` accepts.
- The work that loading, replacing, asking and explaining take.
- The Go package, including its use by forty goroutines at once, and the example on this page.
- Matching is tested on made-up records, and not on a real catalog.

Indexes and arithmetic are checked at run time. So is it that no two groups have the same hash, that linking is able to join all that were ruled the same, that an explanation finds its way through the evidence, and that matches and rulings connect at most 250 million records. If a bug trips one of those checks, or memory runs out, the call returns `ErrStopped`. If it was changing the catalog, that has to be loaded again.

## Size
On one core, a million records from forty libraries load in about 17 s, and a ruling on a group of forty takes 0.1 ms. That test's memory peaks at about 2.2 GB, including Go's copies. To measure it, run `go test -v -records 1000000` in hosts/go.

A title with a statement is read twice, and the statement by itself too, so that million takes about 1.9 times as long if every title has one. Most other catalogs take up to about twice as long, and a little more if their statements are several times as long as their titles.

A call's work grows with the square of the number of records that all match each other: among 5,000 records of one book, a ruling takes 2 s. So send records in batches, and after a restart send the rulings first. A thousand records of one book load in 0.2 s together, and in 27 s one at a time.

Records are also compared pair by pair if they share a number, or a title and an author's last name. And before a match with no shared number joins two groups, their records that have ISBNs are compared pair by pair. Two groups of a thousand that share a bare title load in about 1 s.

Three kinds of catalog are known to be slow:
- **A classic with many undated records.** Those tie all of its editions together. With 12,000 records in 300 editions, a tenth of them undated, the load takes about 8 s and each ruling or correction over 2 s.
- **A long series with one LCCN.** With 500 volumes in forty libraries, the load takes about 13 s, and `Questions` 15 s.
- **Companies' reports with statements.** Ten thousand annual reports whose authors all end in "Company" load in 2 to 3 s. If each is titled "Annual report / X Company.", they take up to 8 s.

Listing the 250,000 questions of the million records takes about 2 s. On a group of forty, its questions or an explanation take about 0.1 ms. For two groups of a thousand that all match each other, they take under 0.2 s, and the questions of 5,000 records of one book take up to 1 s.

Listing compares the records in different groups that share a number again, so a catalog that's all sets of twenty volumes lists about as slowly as it loads. And each two groups that share a number can be a split, with no limit: 2,000 unrelated records with one wrong OCLC number make two million questions, in about 4 s, until their numbers are corrected.
