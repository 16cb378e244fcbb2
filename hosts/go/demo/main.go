// The demo loads five records, corrects a wrong match, explains a pair, answers a question, and
// follows the old group's ID.
package main

import (
	"errors"
	"fmt"
	"log"
	"strings"

	"catalog/clusters"
)

var records = []clusters.Record{
	{ID: "avon:17", Title: "The Hobbit", Authors: []string{"Tolkien, J. R. R."}, Year: 1991,
		Numbers: []clusters.Number{{Kind: clusters.ISBN, Text: "0-261-10221-4 (pbk.)"}}},
	{ID: "bath:52", Title: "The hobbit, or, There and back again /", Authors: []string{"John Tolkien"}, Year: 1991,
		Numbers: []clusters.Number{{Kind: clusters.ISBN, Text: "9780261102217"}}},
	{ID: "cork:08", Title: "The Hobit", Authors: []string{"J.R.R. Tolkien"}, Year: 1991},
	{ID: "derry:3", Title: "Hobbit: a graphic novel", Authors: []string{"Dixon, Chuck", "Tolkien"}, Year: 1991},
	{ID: "ely:940", Title: "Emma", Authors: []string{"Austen, Jane, 1775-1817"}, Year: 2003},
}

func main() {
	if err := run(); err != nil {
		log.Fatal(err)
	}
}

func run() error {
	catalog, err := clusters.New()
	if err != nil {
		return err
	}
	defer catalog.Close()

	fmt.Println("Five records are loaded.")
	changes, err := catalog.Put(records...)
	if err != nil {
		return err
	}
	show(changes)

	for _, ruling := range []clusters.Ruling{
		{First: "bath:52", Second: "derry:3", Verdict: clusters.Different},
		{First: "bath:52", Second: "cork:08", Verdict: clusters.Same},
		{First: "cork:08", Second: "derry:3", Verdict: clusters.Same},
	} {
		fmt.Printf("A librarian rules on %s and %s: %s.\n", ruling.First, ruling.Second, ruling.Verdict)
		changes, err := catalog.Rule(ruling)
		var refused *clusters.RefusedError
		switch {
		case errors.As(err, &refused):
			fmt.Printf("  refused: %s, given %v\n", refused.Reason, refused.Conflict)
		case err != nil:
			return err
		default:
			show(changes)
		}
	}

	if err := explain(catalog, "avon:17", "derry:3"); err != nil {
		return err
	}
	if err := answerQuestion(catalog); err != nil {
		return err
	}

	fmt.Println("A record is removed, and someone follows a link to the very first group.")
	if _, err := catalog.Remove("avon:17"); err != nil {
		return err
	}
	trace, err := catalog.Trace(changes.Groups[0].ID)
	if err != nil {
		return err
	}
	showRetired(*trace)
	return nil
}

func explain(catalog *clusters.Catalog, first, second string) error {
	fmt.Printf("A librarian asks about %s and %s.\n", first, second)
	explanation, err := catalog.Explain(first, second)
	if err != nil {
		return err
	}
	fmt.Printf("  %d points: %+v\n", explanation.Points, explanation.Comparison)
	fmt.Printf("  %s\n", explanation.Finding)
	if ruling := explanation.Ruling; ruling != nil {
		fmt.Printf("    by the ruling on %s and %s\n", ruling.First, ruling.Second)
	}
	return nil
}

func answerQuestion(catalog *clusters.Catalog) error {
	fmt.Println("Another Emma arrives, and a librarian looks for something to rule on.")
	emma := clusters.Record{ID: "fife:61", Title: "Emma", Authors: []string{"Jane Austen"}, Year: 2004}
	if _, err := catalog.Put(emma); err != nil {
		return err
	}
	questions, err := catalog.Questions()
	if err != nil {
		return err
	}
	for _, question := range questions {
		fmt.Printf("  %s: is %s the same as %s? %d points: %+v\n",
			question.Kind, question.First, question.Second, question.Points, question.Comparison)
	}

	fmt.Println("The librarian answers that they're the same.")
	answer := clusters.Ruling{First: questions[0].First, Second: questions[0].Second, Verdict: clusters.Same}
	if _, err := catalog.Rule(answer); err != nil {
		return err
	}
	if questions, err = catalog.Questions(); err != nil {
		return err
	}
	fmt.Printf("  %d questions are left\n", len(questions))
	return nil
}

// A service would store these changes. IDs are cut short here, to be easier to read.
func show(changes clusters.Changes) {
	for _, retired := range changes.Retired {
		showRetired(retired)
	}
	for _, group := range changes.Groups {
		fmt.Printf("  group %.6s: %s\n", group.ID, strings.Join(group.Members, ", "))
		for _, link := range group.Evidence {
			reason := "ruled the same"
			if link.Match != nil {
				reason = fmt.Sprintf("%+v", *link.Match)
			}
			fmt.Printf("    %s = %s, %d: %s\n", link.First, link.Second, link.Strength, reason)
		}
	}
}

func showRetired(trace clusters.Trace) {
	fmt.Printf("  group %.6s is retired\n", trace.ID)
	for _, successor := range trace.Successors {
		fmt.Printf("    now in %.6s: %s\n", successor.Group, strings.Join(successor.Members, ", "))
	}
	if len(trace.Removed) > 0 {
		fmt.Printf("    removed: %s\n", strings.Join(trace.Removed, ", "))
	}
}
