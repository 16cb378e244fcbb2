package clusters

import (
	"slices"
	"testing"
)

func byLee(id, title string, year int32, numbers ...Number) Record {
	return Record{id, title, []string{"Lee, Ann"}, year, numbers}
}

var (
	dunes = []Record{
		byLee("d", "Dune", 1994, Number{ISBN, "9780441172719"}),
		byLee("e", "Dune", 1994, Number{ISBN, "9780801950773"}),
		byLee("f", "Dune : a novel", 1994, Number{ISBN, "9780441172719"}),
		byLee("g", "Dune : the classic", 1994, Number{ISBN, "9780801950773"}),
	}
	reports = []Record{
		byLee("h", "Annual report", 1994),
		byLee("i", "Annual report", 1995),
		byLee("j", "Annual report", 1996),
		byLee("k", "Annual report", 0),
	}

	otherPrinting = Comparison{Numbers: Differs, Title: Agrees, Authors: Agrees, Year: Agrees}
	nextYear      = Comparison{Numbers: Unknown, Title: Agrees, Authors: Agrees, Year: Adjacent}
	undated       = Comparison{Numbers: Unknown, Title: Agrees, Authors: Agrees, Year: Unknown}
)

func TestEachFindingReachesGo(t *testing.T) {
	catalog := catalogOf(t, slices.Concat(dunes, reports)...)

	expectEqual(t, must(catalog.Explain("k", "i")), Explanation{
		Points: 65, Comparison: undated, Finding: Together,
		Links: []Link{{"h", "k", 65, &undated}, {"h", "i", 70, &nextYear}},
	})
	expectEqual(t, must(catalog.Explain("d", "h")), Explanation{
		Points: 30, Comparison: Comparison{Unknown, Differs, Agrees, Agrees}, Finding: NoMatch,
	})
	expectEqual(t, must(catalog.Explain("e", "d")), Explanation{
		Points: 65, Comparison: otherPrinting, Finding: TwoBooks,
		Books: &Pair{"f", "g"}, Strongest: &Link{"d", "e", 65, &otherPrinting},
	})
	expectEqual(t, must(catalog.Explain("h", "j")), Explanation{
		Points: 45, Comparison: Comparison{Unknown, Agrees, Agrees, Differs}, Finding: Years,
		Strongest: &Link{"i", "j", 70, &nextYear},
	})

	must(catalog.Rule(Ruling{"g", "f", Different}))
	expectEqual(t, must(catalog.Explain("d", "e")), Explanation{
		Points: 65, Comparison: otherPrinting, Finding: RuledApart, Ruling: &Ruling{"f", "g", Different},
	})
}

func TestExplanationNeedsTwoLoadedRecords(t *testing.T) {
	catalog := catalogOf(t, dunes...)
	twice := expectRefusal(t, errorOf(catalog.Explain("d", "d")), SelfComparison)
	expectEqual(t, twice.Message, "an explanation needs two records, but was given d twice")
	absent := expectRefusal(t, errorOf(catalog.Explain("d", "x")), UnknownRecord)
	expectEqual(t, absent.Message, "no record has the id x")
}
