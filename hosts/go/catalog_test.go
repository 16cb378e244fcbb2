package clusters

import (
	"errors"
	"reflect"
	"testing"
)

var isbn = Number{ISBN, "0-261-10221-4 (pbk.)"}

// a and b share a number. c matches b by its title alone.
var hobbits = []Record{
	{"a", "There and back again", []string{"Tolkien, J. R. R."}, 1995, []Number{isbn}},
	{"b", "The Hobbit", []string{"John Tolkien"}, 1995, []Number{{ISBN, "9780261102217"}}},
	{"c", "Hobbit /", []string{"Tolkien"}, 0, nil},
}

func must[T any](value T, err error) T {
	if err != nil {
		panic(err)
	}
	return value
}

func catalogOf(t *testing.T, records ...Record) *Catalog {
	catalog := must(New())
	t.Cleanup(catalog.Close)
	must(catalog.Put(records...))
	return catalog
}

func expectEqual[T any](t *testing.T, got, want T) {
	t.Helper()
	if !reflect.DeepEqual(got, want) {
		t.Fatalf("got %+v, want %+v", got, want)
	}
}

func expectRefusal(t *testing.T, err error, reason Reason) *RefusedError {
	t.Helper()
	var refused *RefusedError
	if !errors.As(err, &refused) || refused.Reason != reason {
		t.Fatalf("got %v, want a refusal for %q", err, reason)
	}
	return refused
}

func errorOf[T any](_ T, err error) error { return err }

func TestGroupComesWithItsEvidence(t *testing.T) {
	catalog := catalogOf(t, hobbits...)
	group := must(catalog.GroupOf("c"))

	expectEqual(t, must(catalog.Groups()), []Group{*group})
	expectEqual(t, group.Members, []string{"a", "b", "c"})
	expectEqual(t, group.Evidence, []Link{
		{"a", "b", 80, &Comparison{Numbers: Agrees, Title: Differs, Authors: Agrees, Year: Agrees}},
		{"b", "c", 65, &Comparison{Numbers: Unknown, Title: Agrees, Authors: Agrees, Year: Unknown}},
	})
	expectEqual(t, must(catalog.GroupOf("nobody")), nil)
}

func TestEachAgreementReachesGo(t *testing.T) {
	tolkien, numbers := []string{"Tolkien"}, []Number{isbn}
	first := Record{"a", "The Hobbit: a tale", tolkien, 1995, numbers}
	for want, second := range map[Comparison]Record{
		{Differs, Agrees, Agrees, Agrees}:           {"b", first.Title, tolkien, 1995, []Number{{ISBN, "080442957X"}}},
		{Agrees, Unknown, Agrees, Adjacent}:         {"b", "", tolkien, 1996, numbers},
		{Agrees, SubtitleOmitted, Unknown, Unknown}: {"b", "The Hobbit", nil, 0, numbers},
		{Agrees, Typo, Differs, Agrees}:             {"b", "The Hobit: a tale", []string{"Austen"}, 1995, numbers},
		{Agrees, Agrees, Agrees, Differs}:           {"b", first.Title, tolkien, 1937, numbers},
	} {
		expectEqual(t, *must(catalogOf(t, first, second).GroupOf("a")).Evidence[0].Match, want)
	}
}

func TestRulingSplitsAGroupUntilItIsWithdrawn(t *testing.T) {
	catalog := catalogOf(t, hobbits...)
	whole := must(catalog.Groups())
	changes := must(catalog.Rule(Ruling{"a", "c", Different}))

	expectEqual(t, changes.Groups, must(catalog.Groups()))
	expectEqual(t, changes.Retired, []Trace{{ID: whole[0].ID, Successors: []Successor{
		{changes.Groups[0].ID, []string{"a", "b"}},
		{changes.Groups[1].ID, []string{"c"}},
	}}})
	expectEqual(t, must(catalog.Withdraw("c", "a")).Groups, whole)
	expectEqual(t, must(catalog.Trace(whole[0].ID)).IsCurrent, true)
}

func TestContradictionShowsTheEarlierRulings(t *testing.T) {
	catalog := catalogOf(t, hobbits...)
	joined := must(catalog.Rule(Ruling{"b", "a", Same}))
	expectEqual(t, joined.Groups[0].Evidence[0], Link{"a", "b", 131, nil})
	must(catalog.Rule(Ruling{"b", "c", Different}))

	refused := expectRefusal(t, errorOf(catalog.Rule(Ruling{"a", "c", Same})), Contradiction)
	expectEqual(t, refused.Conflict, []Ruling{{"a", "b", Same}, {"b", "c", Different}})
	expectEqual(t, refused.Error(), "can't rule that a is the same as c: "+
		"it was ruled that a is the same as b, and b is different from c")
}

func TestOldIDIsTraceableAfterARestart(t *testing.T) {
	old := must(catalogOf(t, hobbits...).GroupOf("a"))
	catalog := catalogOf(t, hobbits...)
	must(catalog.Remove("a"))
	want := &Trace{old.ID, false, []Successor{{must(catalog.GroupOf("b")).ID, []string{"b", "c"}}}, []string{"a"}}
	expectEqual(t, must(catalog.Trace(old.ID)), want)

	restarted := catalogOf(t, hobbits[1:]...)
	expectEqual(t, must(restarted.Trace(old.ID)), nil)
	expectEqual(t, restarted.Remember(SavedGroup{old.ID, old.Members}), nil)
	expectEqual(t, must(restarted.Trace(old.ID)), want)
}

func TestMalformedNumberIsReported(t *testing.T) {
	record := Record{ID: "é\x00", Numbers: []Number{isbn, {LCCN, "n/a"}, {OCLC, "ocm0042"}}}
	changes := must(catalogOf(t).Put(record))
	expectEqual(t, changes.IgnoredNumbers, []IgnoredNumber{{record.ID, Number{LCCN, "n/a"}}})
}

func TestRefusalsLeaveTheCatalogAsItWas(t *testing.T) {
	catalog := catalogOf(t, hobbits...)
	before := must(catalog.Groups())

	expectRefusal(t, errorOf(catalog.Put(Record{ID: "x"}, Record{})), EmptyID)
	expectRefusal(t, errorOf(catalog.Put(hobbits[0], Record{ID: "a"})), RepeatedID)
	expectRefusal(t, errorOf(catalog.Remove("a", "x")), UnknownRecord)
	expectRefusal(t, errorOf(catalog.Rule(Ruling{"a", "a", Same})), SelfRuling)
	expectRefusal(t, errorOf(catalog.Withdraw("a", "b")), UnknownRuling)
	expectRefusal(t, catalog.Remember(SavedGroup{before[0].ID, []string{"a"}}), WrongMembers)
	const hashOfNothing = "e3b0c44298fc1c149afbf4c8996fb924"
	expectRefusal(t, catalog.Remember(SavedGroup{ID: hashOfNothing}), WrongMembers)

	const latin1 = "Bront\xeb"
	for _, err := range []error{
		errorOf(catalog.Put(Record{ID: "x", Authors: []string{latin1}})),
		errorOf(catalog.Put(Record{ID: "x", Numbers: []Number{{"issn", "0028-0836"}}})),
		errorOf(catalog.Remove(latin1)),
		errorOf(catalog.Rule(Ruling{First: "a", Second: "b"})),
		errorOf(catalog.Withdraw("a", latin1)),
		errorOf(catalog.GroupOf(latin1)),
		errorOf(catalog.Trace(latin1)),
		errorOf(catalog.QuestionsFor(latin1)),
		errorOf(catalog.Explain("a", latin1)),
		catalog.Remember(SavedGroup{ID: latin1}),
	} {
		expectRefusal(t, err, InvalidArgument)
	}
	expectEqual(t, must(catalog.Groups()), before)
}

func TestClosedCatalog(t *testing.T) {
	catalog := catalogOf(t, hobbits...)
	catalog.Close()
	expectEqual(t, errorOf(catalog.Groups()), ErrClosed)
	expectEqual(t, errorOf(catalog.Put(hobbits...)), ErrClosed)
	expectEqual(t, errorOf(catalog.Explain("a", "b")), ErrClosed)
	expectEqual(t, errorOf(catalog.Questions()), ErrClosed)
	expectEqual(t, errorOf(catalog.QuestionsFor("a")), ErrClosed)
}

func TestRunningOutOfMemoryClosesTheCatalog(t *testing.T) {
	catalog := catalogOf(t)
	catalog.heap.limit = 1
	expectEqual(t, errors.Is(errorOf(catalog.Put(hobbits...)), ErrStopped), true)
	expectEqual(t, errorOf(catalog.Groups()), ErrClosed)
}
