package clusters

import (
	"slices"
	"sync"
	"testing"
)

func byLee(id, title string, year int32, numbers ...Number) Record {
	return Record{id, title, []string{"Lee, Ann"}, year, numbers}
}

var (
	dunes = []Record{
		byLee("d", "Dune", 1994, Number{ISBN, "9780441172719"}),
		byLee("e", "Dune", 1994, Number{ISBN, "9780801950773"}),
		byLee("f", "Dune : a novel", 1994, Number{ISBN, "9780441172719"}),
		byLee("g", "Dune : the classic", 1994, Number{ISBN, "9780801950773"}),
	}
	works = []Record{
		byLee("s", "Works", 1994, Number{OCLC, "42"}),
		byLee("v1", "Works, vol. 1", 1994, Number{OCLC, "42"}),
		byLee("v2", "Works, vol. 2", 1994, Number{OCLC, "42"}),
	}
	reports = []Record{
		byLee("h", "Annual report", 1994),
		byLee("i", "Annual report", 1995),
		byLee("j", "Annual report", 1996),
		byLee("k", "Annual report", 0),
	}

	otherPrinting = Comparison{Numbers: Differs, Title: Agrees, Authors: Agrees, Year: Agrees}
	nextYear      = Comparison{Numbers: Unknown, Title: Agrees, Authors: Agrees, Year: Adjacent}
	undated       = Comparison{Numbers: Unknown, Title: Agrees, Authors: Agrees, Year: Unknown}
)

func TestEachFindingReachesGo(t *testing.T) {
	catalog := catalogOf(t, slices.Concat(dunes, reports)...)

	expectEqual(t, must(catalog.Explain("k", "i")), Explanation{
		Points: 65, Comparison: undated, Finding: Together,
		Links: []Link{{"h", "k", 65, &undated}, {"h", "i", 70, &nextYear}},
	})
	expectEqual(t, must(catalog.Explain("d", "h")), Explanation{
		Points: 30, Comparison: Comparison{Unknown, Differs, Agrees, Agrees}, Finding: NoMatch,
	})
	expectEqual(t, must(catalog.Explain("e", "d")), Explanation{
		Points: 65, Comparison: otherPrinting, Finding: TwoBooks,
		Books: &Pair{"f", "g"}, Strongest: &Link{"d", "e", 65, &otherPrinting},
	})
	expectEqual(t, must(catalog.Explain("h", "j")), Explanation{
		Points: 45, Comparison: Comparison{Unknown, Agrees, Agrees, Differs}, Finding: Years,
		Strongest: &Link{"i", "j", 70, &nextYear},
	})

	must(catalog.Rule(Ruling{"g", "f", Different}))
	expectEqual(t, must(catalog.Explain("d", "e")), Explanation{
		Points: 65, Comparison: otherPrinting, Finding: RuledApart, Ruling: &Ruling{"f", "g", Different},
	})
}

func TestExplanationNeedsTwoLoadedRecords(t *testing.T) {
	catalog := catalogOf(t, dunes...)
	twice := expectRefusal(t, errorOf(catalog.Explain("d", "d")), SelfComparison)
	expectEqual(t, twice.Message, "an explanation needs two records, but was given d twice")
	absent := expectRefusal(t, errorOf(catalog.Explain("d", "x")), UnknownRecord)
	expectEqual(t, absent.Message, "no record has the id x")
}

func TestEachKindOfQuestionReachesGo(t *testing.T) {
	catalog := catalogOf(t, slices.Concat(dunes, works)...)
	d, e, s := must(catalog.GroupOf("d")).ID, must(catalog.GroupOf("e")).ID, must(catalog.GroupOf("s")).ID
	split := Question{Split, "d", "e", d, e, 65, otherPrinting}
	otherTitle := Comparison{Agrees, Differs, Agrees, Agrees}

	expectEqual(t, must(catalog.Questions()), []Question{
		{Clash, "v1", "v2", s, s, 40, Comparison{Agrees, OtherVolume, Agrees, Agrees}},
		split,
		{WeakLink, "s", "v1", s, s, 80, otherTitle},
		{WeakLink, "s", "v2", s, s, 80, otherTitle},
	})
	expectEqual(t, must(catalog.QuestionsFor("g")), []Question{split})
	expectRefusal(t, errorOf(catalog.QuestionsFor("x")), UnknownRecord)

	must(catalog.Rule(Ruling{"d", "e", Same}))
	expectEqual(t, must(catalog.QuestionsFor("g")), nil)
}

// Each librarian answers the questions of one book, and meanwhile reads everyone's.
func TestLibrariansAskAndAnswerAtOnce(t *testing.T) {
	catalog := catalogOf(t)
	var librarians sync.WaitGroup
	for book := range 40 {
		title := word(book)
		must(catalog.Put(byLee(title+"1", title, 1994), byLee(title+"2", title, 1995)))
		librarians.Add(1)
		go func() {
			defer librarians.Done()
			for range 50 {
				question := must(catalog.QuestionsFor(title + "1"))[0]
				must(catalog.Rule(Ruling{question.First, question.Second, Different}))
				isAsked := slices.Contains(must(catalog.Questions()), question)
				finding := must(catalog.Explain(question.First, question.Second)).Finding
				refusal := errorOf(catalog.Explain(question.First, title))
				if isAsked || finding != RuledApart || refusal.Error() != "no record has the id "+title {
					t.Errorf("%s is asked: %v, explained as %q, and refused as %q", title, isAsked, finding, refusal)
				}
				must(catalog.Withdraw(question.First, question.Second))
			}
		}()
	}
	librarians.Wait()
	expectEqual(t, len(must(catalog.Questions())), 40)
}
