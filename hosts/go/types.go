package clusters

// A Record is one library's description of a book.
type Record struct {
	ID      string // Unique among all the libraries.
	Title   string
	Authors []string // Each is written "Jane Austen" or "Austen, Jane".
	Year    int32    // Zero if it isn't known.
	Numbers []Number
}

// A Number is a standard number as a library wrote it, such as "0-261-10221-4 (pbk.)".
type Number struct {
	Kind NumberKind
	Text string
}

type NumberKind string

const (
	ISBN NumberKind = "isbn"
	LCCN NumberKind = "lccn"
	OCLC NumberKind = "oclc"
)

// A Ruling is a librarian's decision about two records, named by their IDs in either order.
type Ruling struct {
	First, Second string
	Verdict       Verdict
}

type Verdict string

const (
	Same      Verdict = "same"
	Different Verdict = "different"
)

// A Group is the records that describe one book.
type Group struct {
	ID       string   // Depends on the members' IDs and nothing else.
	Members  []string // Record IDs, in order.
	Evidence []Link   // What joined the members, strongest first.
}

// A Link is a match between two records, or a ruling that they're the same. A ruling may name a
// record that isn't in the catalog.
type Link struct {
	First, Second string
	Strength      int
	Match         *Comparison // Nil for a ruling.
}

// A Comparison says how two records agree, field by field.
type Comparison struct {
	Numbers, Title, Authors, Year Agreement
}

type Agreement string

const (
	Agrees          Agreement = "agrees"
	Unknown         Agreement = "unknown" // There's nothing to compare.
	Differs         Agreement = "differs"
	SubtitleOmitted Agreement = "subtitle omitted" // Only of titles.
	Typo            Agreement = "typo"             // Only of titles.
	OtherVolume     Agreement = "other volume"     // Only of titles.
	Adjacent        Agreement = "adjacent"         // Only of years.
)

// An Explanation says why two records are together or apart.
type Explanation struct {
	Points     int // From comparing the two directly, even if they're no match.
	Comparison Comparison
	Finding    Finding
	Links      []Link  // For Together, the evidence that leads from the first record to the second.
	Ruling     *Ruling // For RuledApart, the first ruling that parts their groups.
	Books      *Pair   // For TwoBooks, the first such pair from their groups.
	Strongest  *Link   // For TwoBooks and Years, the strongest match between their groups.
}

// An explanation's Finding is the earliest of these that applies.
type Finding string

const (
	Together   Finding = "together"
	RuledApart Finding = "ruled apart"
	NoMatch    Finding = "no match"  // No record of one group is a likely match for one of the other.
	TwoBooks   Finding = "two books" // A record of one group and one of the other are plainly two books.
	Years      Finding = "years"     // Joining the groups would spread their years too far.
)

// A Pair is two records' IDs, with the lower first.
type Pair struct {
	First, Second string
}

// A Question asks whether two loaded records are the same. A Ruling on them answers it.
type Question struct {
	Kind                    QuestionKind
	First, Second           string // Record IDs, with the lower first.
	FirstGroup, SecondGroup string // Their groups' IDs, which differ only for a Split.
	Points                  int
	Comparison              Comparison
}

type QuestionKind string

const (
	Clash    QuestionKind = "clash"     // Matches alone joined two books or other volumes.
	Split    QuestionKind = "split"     // Two groups look like one book.
	WeakLink QuestionKind = "weak link" // A match in a group's evidence rests on little.
)

// A Trace says where a group's members are now.
type Trace struct {
	ID         string
	IsCurrent  bool // If true, the group is its own only successor.
	Successors []Successor
	Removed    []string // The members that are no longer in the catalog.
}

// A Successor is a current group, and those members of a traced group that are in it.
type Successor struct {
	Group   string
	Members []string
}

// Changes is what one call did.
type Changes struct {
	Groups         []Group // Those that are new or have new evidence.
	Retired        []Trace // Those that no longer exist.
	IgnoredNumbers []IgnoredNumber
}

// An IgnoredNumber is malformed, and so isn't used as evidence.
type IgnoredNumber struct {
	Record string
	Number Number
}

// A SavedGroup is what has to be stored of a group for its ID to be traced after a restart.
type SavedGroup struct {
	ID      string
	Members []string
}

// A RefusedError is returned by a call that was refused, and so changed nothing.
type RefusedError struct {
	Reason  Reason
	Message string
	// For a Contradiction, a shortest chain of earlier rulings that says the opposite. It leads
	// from the refused ruling's first record to its second.
	Conflict []Ruling
}

func (e *RefusedError) Error() string { return e.Message }

type Reason string

const (
	Contradiction   Reason = "contradiction"
	EmptyID         Reason = "empty id"
	RepeatedID      Reason = "repeated id" // One batch has two different records with one ID.
	UnknownRecord   Reason = "unknown record"
	SelfRuling      Reason = "self ruling" // A ruling names one record twice.
	UnknownRuling   Reason = "unknown ruling"
	WrongMembers    Reason = "wrong members"    // A SavedGroup's members don't fit its ID, or couldn't be a group's.
	SelfComparison  Reason = "self comparison"  // Explain was given one record twice.
	InvalidArgument Reason = "invalid argument" // Text isn't UTF-8, or a kind or verdict is made up.
)
