package clusters

import (
	"cmp"
	"flag"
	"fmt"
	"math/rand/v2"
	"slices"
	"strings"
	"sync"
	"testing"
	"time"
)

var recordCount = flag.Int("records", 200_000, "how many records the forty libraries have in all")

func timed[T any](t *testing.T, name string, work func() T) T {
	start := time.Now()
	defer func() { t.Logf("%s: %v", name, time.Since(start)) }()
	return work()
}

// word spells a number in syllables, so that no two words are one typo apart.
func word(n int) string {
	var text string
	for range 4 {
		text += string("bdfgklmnprstwzhj"[n%16]) + string("aeou"[n/16%4])
		n /= 64
	}
	return text
}

// isbn13 counts from 1, since an ISBN of zeros is a placeholder.
func isbn13(book int) string {
	digits, total := fmt.Sprintf("978%09d", book+1), 0
	for i, digit := range digits {
		total += int(digit-'0') * (1 + i%2*2)
	}
	return fmt.Sprint(digits, (10-total%10)%10)
}

// description gives each library its own habits. The first library's records are complete.
func description(book, library int) Record {
	// Some last names and title words are very common.
	rng := rand.New(rand.NewPCG(uint64(book), 0))
	lastName := word(rng.IntN(1 + rng.IntN(1+rng.IntN(20_000))))
	title := word(rng.IntN(200)) + " of " + word(book)
	record := Record{
		ID:      fmt.Sprintf("lib%02d:%07d", library, book),
		Title:   "The " + title + ": a study",
		Authors: []string{lastName + ", Renée"},
		Year:    int32(1950 + book%70),
		Numbers: []Number{{ISBN, isbn13(book)}},
	}
	switch library % 6 {
	case 1:
		record.Title, record.Numbers = strings.ToUpper(title), nil
	case 2:
		record.Authors, record.Year = []string{"R. " + lastName}, 0
	case 3:
		record.Title, record.Numbers = title+"s : a study /", nil
	case 4:
		record.Year, record.Numbers = record.Year+1, nil
	case 5:
		record.Authors = nil
	}
	return record
}

// unionCatalog returns shuffled records, and each book's record IDs. One book in ten is in all
// forty libraries, and the rest are in up to five.
func unionCatalog(size int) (records []Record, books [][]string) {
	for book := 0; len(records) < size; book++ {
		holders := 1 + book%5
		if book%10 == 0 {
			holders = 40
		}
		var ids []string
		for library := range holders {
			records = append(records, description(book, library))
			ids = append(ids, records[len(records)-1].ID)
		}
		books = append(books, ids)
	}
	rand.New(rand.NewPCG(1, 2)).Shuffle(len(records), func(i, j int) {
		records[i], records[j] = records[j], records[i]
	})
	return records, books
}

func TestFortyLibraries(t *testing.T) {
	records, books := unionCatalog(*recordCount)
	catalog := catalogOf(t)
	loaded := timed(t, "load", func() Changes { return must(catalog.Put(records...)) })
	groups := timed(t, "list", func() []Group { return must(catalog.Groups()) })
	expectEqual(t, len(groups), len(books))
	saved := make([]SavedGroup, len(groups))
	for i, group := range groups {
		expectEqual(t, group.Members, books[i])
		expectEqual(t, group, loaded.Groups[i])
		saved[i] = SavedGroup{group.ID, group.Members}
	}
	expectEqual(t, timed(t, "remember", func() error { return catalog.Remember(saved...) }), nil)

	timed(t, "1,000 rulings on groups of 40, each traced and withdrawn", func() any {
		for i := range 1000 {
			group := groups[i%(len(groups)/10)*10]
			must(catalog.Rule(Ruling{group.Members[0], group.Members[39], Different}))
			expectEqual(t, len(must(catalog.Trace(group.ID)).Successors) > 1, true)
			expectEqual(t, must(catalog.Withdraw(group.Members[0], group.Members[39])).Groups, []Group{group})
		}
		return nil
	})

	everyID := slices.Concat(books...)
	removed := timed(t, "remove all", func() Changes { return must(catalog.Remove(everyID...)) })
	expectEqual(t, len(removed.Retired), len(groups))
}

// Every pair of these matches, which is the most work that a neighborhood can be.
func TestManyRecordsOfOneBook(t *testing.T) {
	records := make([]Record, *recordCount/200)
	for i := range records {
		records[i] = description(0, 0)
		records[i].ID = fmt.Sprint(i)
	}
	catalog := catalogOf(t)
	loaded := timed(t, "load", func() Changes { return must(catalog.Put(records...)) })
	expectEqual(t, len(loaded.Groups), 1)
	split := timed(t, "rule", func() Changes { return must(catalog.Rule(Ruling{"0", "1", Different})) })
	expectEqual(t, len(split.Groups), 2)
}

// Each book is in four libraries. Half are volumes of sets of twenty, and half are agencies' reports.
func TestSetsAndAgenciesStayApart(t *testing.T) {
	var records []Record
	var books [][]string
	for book := range *recordCount / 8 {
		record := Record{
			Title:   "Annual report",
			Authors: []string{"Washington (State). Department of " + word(book)},
			Year:    2003,
		}
		if book%2 == 0 {
			set := book / 40
			record.Title, record.Authors = word(book), []string{word(set)}
			record.Numbers = []Number{{ISBN, isbn13(book)}, {ISBN, isbn13(2*set+1) + " (set)"}}
		}
		var ids []string
		for library := range 4 {
			record.ID = fmt.Sprintf("%07d:%d", book, library)
			records, ids = append(records, record), append(ids, record.ID)
		}
		books = append(books, ids)
	}
	loaded := timed(t, "load", func() Changes { return must(catalogOf(t).Put(records...)) })
	expectEqual(t, len(loaded.Groups), len(books))
	for i, group := range loaded.Groups {
		expectEqual(t, group.Members, books[i])
	}
}

func TestFortyLibrariesLoadAtOnce(t *testing.T) {
	const books = 25
	var all []Record
	catalog := catalogOf(t)
	var libraries sync.WaitGroup
	for library := range 40 {
		var records []Record
		for book := range books {
			records = append(records, description(book, library))
		}
		all = append(all, records...)
		libraries.Add(1)
		go func() {
			defer libraries.Done()
			for _, record := range records {
				must(catalog.Put(record))
				if trace := must(catalog.Trace(must(catalog.GroupOf(record.ID)).ID)); trace == nil {
					t.Errorf("the group of %s can't be traced", record.ID)
				}
			}
			must(catalog.Rule(Ruling{records[0].ID, description(0, (library+20)%40).ID, Different}))
		}()
	}
	libraries.Wait()

	slices.SortFunc(all, func(a, b Record) int { return cmp.Compare(b.ID, a.ID) })
	alone := catalogOf(t, all...)
	for library := range 20 {
		must(alone.Rule(Ruling{description(0, library).ID, description(0, library+20).ID, Different}))
	}
	expectEqual(t, must(catalog.Groups()), must(alone.Groups()))
}

// expectWithin fails if the work takes much longer than other work that's just as large.
func expectWithin(t *testing.T, name string, usual time.Duration, work func()) {
	t.Helper()
	taken := duration(work)
	t.Logf("%s: %v, against %v", name, taken, usual)
	if taken > 5*usual+2*time.Second {
		t.Errorf("%s took too long", name)
	}
}

func duration(work func()) time.Duration {
	start := time.Now()
	work()
	return time.Since(start)
}

// An agency publishes thousands of books in a year, whose titles differ only in a place's name.
func TestSeriesLoadsAsFastAsOtherBooks(t *testing.T) {
	others, _ := unionCatalog(*recordCount / 20)
	usual := duration(func() { must(catalogOf(t).Put(others...)) })
	for _, title := range []string{"Soil survey of %s County, Ohio", "Flood insurance study : city of %s"} {
		records := make([]Record, *recordCount/80*4)
		for i := range records {
			records[i] = Record{fmt.Sprint(i), fmt.Sprintf(title, word(i/4)), []string{"Geological Survey"}, 2003, nil}
		}
		expectWithin(t, title, usual, func() {
			expectEqual(t, len(must(catalogOf(t).Put(records...)).Groups), len(records)/4)
		})
	}
}

// Each record of one printing matches each of the other, and all of those matches are passed over.
func TestTwoBooksWithOneBareTitleLoadAsFastAsOneBook(t *testing.T) {
	dune := func(id, title, isbn string) Record {
		return Record{id, title, []string{"Tolkien, J. R. R."}, 1994, []Number{{ISBN, isbn}}}
	}
	var bare []Record
	for i := range 1000 {
		bare = append(bare, dune(fmt.Sprint("a", i), "Dune", "9780261102361"), dune(fmt.Sprint("b", i), "Dune", "9780261102378"))
	}
	usual := duration(func() { expectEqual(t, len(must(catalogOf(t).Put(bare...)).Groups), 1) })

	// In the second lot no two records are alike, since each has an OCLC number of its own.
	varied := slices.Clone(bare)
	for i := range varied {
		varied[i].Numbers = append([]Number{{OCLC, fmt.Sprint(i + 1)}}, varied[i].Numbers...)
	}
	subtitled := []Record{dune("y", "Dune : a novel", "9780261102361"), dune("z", "Dune : the classic", "9780261102378")}
	for _, records := range [][]Record{bare, varied} {
		catalog := catalogOf(t)
		expectWithin(t, "load", usual, func() {
			expectEqual(t, sizes(must(catalog.Put(slices.Concat(records, subtitled)...)).Groups), []int{1001, 1001})
		})
		expectWithin(t, "remove", usual, func() {
			expectEqual(t, sizes(must(catalog.Remove("y", "z")).Groups), []int{2000})
		})
	}
}

// The two runs differ only in their last year, and their undated records match all of both.
func TestTwoLongRunsOfYearsLoadAsFastAsOne(t *testing.T) {
	runs := func(lastYear int32) (records []Record) {
		for at := range 2000 {
			run := Number{OCLC, fmt.Sprint(1 + at/1000)}
			records = append(records,
				byLee(fmt.Sprintf("undated%04d", at), "Annual report", 0, run),
				byLee(fmt.Sprintf("%04d", at), "Annual report", int32(1000+at%1000), run))
		}
		records[len(records)-1].Year = lastYear
		return records
	}
	usual := duration(func() { expectEqual(t, sizes(must(catalogOf(t).Put(runs(1999)...)).Groups), []int{4000}) })
	expectWithin(t, "load", usual, func() {
		expectEqual(t, sizes(must(catalogOf(t).Put(runs(2000)...)).Groups), []int{2000, 2000})
	})
}

func sizes(groups []Group) (counts []int) {
	for _, group := range groups {
		counts = append(counts, len(group.Members))
	}
	return counts
}

// The bare title takes in the half that have no ISBNs, and then only the first of the rest.
func TestSeriesWithABareTitleLoadsAsFastAsOneWithout(t *testing.T) {
	records := make([]Record, *recordCount/4)
	for i := range records {
		records[i] = Record{fmt.Sprintf("%07d", i), "Flood insurance study : " + word(i), []string{"Geological Survey"}, 2003, nil}
		if i >= len(records)/2 {
			records[i].Numbers = []Number{{ISBN, isbn13(i)}}
		}
	}
	usual := duration(func() { must(catalogOf(t).Put(records...)) })
	bare := Record{"bare", "Flood insurance study", []string{"Geological Survey"}, 2003, nil}
	expectWithin(t, "load", usual, func() {
		expectEqual(t, len(must(catalogOf(t).Put(append(records, bare)...)).Groups), len(records)/2)
	})
}

// A service sends its records again after each harvest.
func TestRecordsOfOneBookAreReplacedAsFastAsTheyLoad(t *testing.T) {
	records, ids := make([]Record, 2500), make([]string, 2500)
	for i := range records {
		ids[i] = fmt.Sprint(i)
		records[i] = Record{ids[i], "Emma", []string{"Austen, Jane"}, 2003, nil}
	}
	catalog := catalogOf(t)
	usual := duration(func() { must(catalog.Put(records...)) })
	expectWithin(t, "replace", usual, func() { expectEqual(t, must(catalog.Put(records...)), Changes{}) })
	expectWithin(t, "remove", usual, func() { expectEqual(t, len(must(catalog.Remove(ids...)).Retired), 1) })
}

// In each book, the second library's record lacks the subtitle and the fourth's has a typo.
func TestQuestionsAreListedFasterThanRecordsLoad(t *testing.T) {
	records, books := unionCatalog(*recordCount)
	catalog := catalogOf(t)
	load := duration(func() { must(catalog.Put(records...)) })
	var questions []Question
	listing := duration(func() { questions = must(catalog.Questions()) })
	t.Logf("%d questions: %v, against %v for the load", len(questions), listing, load)
	if listing > load {
		t.Error("listing took too long")
	}

	byGroup := map[string][]Question{}
	for _, question := range questions {
		expectEqual(t, question.Kind, WeakLink)
		byGroup[question.FirstGroup] = append(byGroup[question.FirstGroup], question)
	}
	expectWithin(t, "1,000 pages of groups of 40", load/100, func() {
		for i := range 1000 {
			book := i % (len(books) / 10) * 10
			ours, theirs := books[book], books[book+1]
			asked := must(catalog.QuestionsFor(ours[39]))
			expectEqual(t, asked, byGroup[asked[0].FirstGroup])
			expectEqual(t, must(catalog.Explain(ours[0], ours[39])).Finding, Together)
			expectEqual(t, must(catalog.Explain(ours[0], theirs[0])).Finding, NoMatch)
		}
	})
}

// A million pairs could be the split, and each is also a match between the two groups.
func TestTwoLargeGroupsMakeOneQuestion(t *testing.T) {
	records := slices.Clone(dunes[2:])
	for i := range 1000 {
		for _, record := range dunes[:2] {
			record.ID = fmt.Sprintf("%s%03d", record.ID, i)
			records = append(records, record)
		}
	}
	catalog := catalogOf(t)
	load := duration(func() { must(catalog.Put(records...)) })
	groups := must(catalog.Groups())
	split := []Question{{Split, "d000", "e000", groups[0].ID, groups[1].ID, 65, otherPrinting}}

	expectWithin(t, "list", load/5, func() { expectEqual(t, must(catalog.Questions()), split) })
	expectWithin(t, "one group", load/5, func() { expectEqual(t, must(catalog.QuestionsFor("g")), split) })
	expectWithin(t, "explain", load/5, func() {
		expectEqual(t, must(catalog.Explain("f", "g")), Explanation{
			Points: 15, Comparison: Comparison{Differs, Differs, Agrees, Agrees}, Finding: TwoBooks,
			Books: &Pair{"f", "g"}, Strongest: &Link{"d000", "e000", 65, &otherPrinting},
		})
	})
}

// A bare title makes one huge group with few matches, whose members mustn't all be compared.
func TestSeriesWithABareTitleIsAskedAboutAsFastAsItLoads(t *testing.T) {
	for _, series := range []struct{ title, statement string }{
		{"Flood insurance study", ""},
		{"Flood insurance study, vol. 1", ""},
		{"Flood insurance study, vol. 1", " / V. C. Andrews"}, // As written, this adds a volume 100.
	} {
		records := []Record{byLee("bare", series.title, 2003)}
		for i := range *recordCount / 4 {
			records = append(records, byLee(fmt.Sprint(i), series.title+" : "+word(i)+series.statement, 2003))
		}
		catalog := catalogOf(t)
		load := duration(func() { must(catalog.Put(records...)) })
		expectWithin(t, series.title+series.statement, load, func() {
			expectEqual(t, len(must(catalog.Questions())), len(records)-1)
			expectEqual(t, len(must(catalog.Explain("0", "1")).Links), 2)
		})
	}
}

// withStatements gives each record a statement of responsibility, in one of a few libraries' ways.
func withStatements(records []Record) []Record {
	credited := slices.Clone(records)
	for i := range credited {
		statement := []string{"Renée %s.", "by R. %s", "by Renée %s ; with an introduction by Bo Chan."}[i%3]
		title := strings.TrimSuffix(credited[i].Title, " /")
		credited[i].Title = title + " / " + fmt.Sprintf(statement, word(len(title)))
	}
	return credited
}

func TestStatementsChangeNoGroupAndCostLittle(t *testing.T) {
	records, _ := unionCatalog(*recordCount / 2)
	credited := withStatements(records)
	var plain, loaded Changes
	usual := duration(func() { plain = must(catalogOf(t).Put(records...)) })
	taken := duration(func() { loaded = must(catalogOf(t).Put(credited...)) })
	expectEqual(t, loaded, plain)
	t.Logf("load: %v, against %v", taken, usual)

	// It should take at most about twice as long, and the rest is for a noisy machine.
	if taken > 3*usual+time.Second {
		t.Error("loading took too long")
	}
}
