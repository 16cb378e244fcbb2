package clusters

// #include "library.h"
import "C"

import "unsafe"

// Each is indexed by the library's number for the case.
var (
	agreements = []Agreement{
		C.clusters_Agreement_shared:    Agrees,
		C.clusters_Agreement_unknown:   Unknown,
		C.clusters_Agreement_different: Differs,
	}
	titleAgreements = []Agreement{
		C.clusters_TitleAgreement_same:             Agrees,
		C.clusters_TitleAgreement_subtitle_omitted: SubtitleOmitted,
		C.clusters_TitleAgreement_typo:             Typo,
		C.clusters_TitleAgreement_unknown:          Unknown,
		C.clusters_TitleAgreement_different:        Differs,
		C.clusters_TitleAgreement_other_volume:     OtherVolume,
	}
	yearAgreements = []Agreement{
		C.clusters_YearAgreement_same:      Agrees,
		C.clusters_YearAgreement_adjacent:  Adjacent,
		C.clusters_YearAgreement_unknown:   Unknown,
		C.clusters_YearAgreement_different: Differs,
	}
	reasons = []Reason{
		C.clusters_Problem_empty_id:        EmptyID,
		C.clusters_Problem_repeated_id:     RepeatedID,
		C.clusters_Problem_unknown_record:  UnknownRecord,
		C.clusters_Problem_self_ruling:     SelfRuling,
		C.clusters_Problem_conflict:        Contradiction,
		C.clusters_Problem_unknown_ruling:  UnknownRuling,
		C.clusters_Problem_wrong_members:   WrongMembers,
		C.clusters_Problem_self_comparison: SelfComparison,
	}
	findings = []Finding{
		C.clusters_Reason_together:    Together,
		C.clusters_Reason_ruled_apart: RuledApart,
		C.clusters_Reason_no_match:    NoMatch,
		C.clusters_Reason_two_books:   TwoBooks,
		C.clusters_Reason_years:       Years,
	}
	questionKinds = []QuestionKind{
		C.clusters_QuestionKind_clash:     Clash,
		C.clusters_QuestionKind_split:     Split,
		C.clusters_QuestionKind_weak_link: WeakLink,
	}
)

// The functions here copy the library's results into Go's memory. An empty list becomes nil.

func fromList[From, To any](data *From, size C.size_t, convert func(From) To) []To {
	if size == 0 {
		return nil
	}
	list := make([]To, size)
	for i, item := range unsafe.Slice(data, size) {
		list[i] = convert(item)
	}
	return list
}

func fromText(t C.clusters_Text) string {
	return string(unsafe.Slice((*byte)(unsafe.Pointer(t.data)), t.size))
}

func fromTexts(list C.clusters_TextList) []string { return fromList(list.data, list.size, fromText) }

func fromComparison(c C.clusters_Comparison) Comparison {
	return Comparison{
		Numbers: agreements[c.numbers],
		Title:   titleAgreements[c.title],
		Authors: agreements[c.authors],
		Year:    yearAgreements[c.year],
	}
}

func fromLink(l C.clusters_Link) Link {
	link := Link{First: fromText(l.first), Second: fromText(l.second), Strength: int(l.strength)}
	if l.basis.kind == C.clusters_Basis_matched {
		match := fromComparison(*(*C.clusters_Comparison)(unsafe.Pointer(&l.basis.anon0)))
		link.Match = &match
	}
	return link
}

func fromGroup(g C.clusters_Group) Group {
	evidence := fromList(g.evidence.data, g.evidence.size, fromLink)
	return Group{ID: fromText(g.id), Members: fromTexts(g.members), Evidence: evidence}
}

func fromSuccessor(s C.clusters_Successor) Successor {
	return Successor{Group: fromText(s.group), Members: fromTexts(s.members)}
}

func fromTrace(t C.clusters_Trace) Trace {
	return Trace{
		ID:         fromText(t.id),
		IsCurrent:  bool(t.is_current),
		Successors: fromList(t.successors.data, t.successors.size, fromSuccessor),
		Removed:    fromTexts(t.removed),
	}
}

func fromIgnoredNumber(n C.clusters_IgnoredNumber) IgnoredNumber {
	number := Number{Kind: numberKinds[n.number.kind], Text: fromText(n.number.text)}
	return IgnoredNumber{Record: fromText(n.record), Number: number}
}

func fromChanges(c *C.clusters_Changes) Changes {
	return Changes{
		Groups:         fromList(c.groups.data, c.groups.size, fromGroup),
		Retired:        fromList(c.retired.data, c.retired.size, fromTrace),
		IgnoredNumbers: fromList(c.ignored_numbers.data, c.ignored_numbers.size, fromIgnoredNumber),
	}
}

func fromRuling(r C.clusters_Ruling) Ruling {
	return Ruling{First: fromText(r.first), Second: fromText(r.second), Verdict: verdicts[r.verdict]}
}

func fromExplanation(e *C.clusters_Explanation) Explanation {
	explanation := Explanation{
		Points:     int(e.points),
		Comparison: fromComparison(e.comparison),
		Finding:    findings[e.reason.kind],
	}
	details := unsafe.Pointer(&e.reason.anon0)
	switch explanation.Finding {
	case Together:
		links := (*C.clusters_LinkList)(details)
		explanation.Links = fromList(links.data, links.size, fromLink)
	case RuledApart:
		ruling := fromRuling(*(*C.clusters_Ruling)(details))
		explanation.Ruling = &ruling
	case TwoBooks:
		found := (*C.clusters_TwoBooks)(details)
		strongest := fromLink(found.strongest)
		explanation.Books = &Pair{fromText(found.books.first), fromText(found.books.second)}
		explanation.Strongest = &strongest
	case Years:
		strongest := fromLink(*(*C.clusters_Link)(details))
		explanation.Strongest = &strongest
	}
	return explanation
}

func fromQuestion(q C.clusters_Question) Question {
	return Question{
		Kind:        questionKinds[q.kind],
		First:       fromText(q.first),
		Second:      fromText(q.second),
		FirstGroup:  fromText(q.first_group),
		SecondGroup: fromText(q.second_group),
		Points:      int(q.points),
		Comparison:  fromComparison(q.comparison),
	}
}

func fromProblem(p *C.clusters_Problem, message C.clusters_Text) *RefusedError {
	refused := &RefusedError{Reason: reasons[p.kind], Message: fromText(message)}
	if p.kind == C.clusters_Problem_conflict {
		earlier := (*C.clusters_Conflict)(unsafe.Pointer(&p.anon0)).earlier
		refused.Conflict = fromList(earlier.data, earlier.size, fromRuling)
	}
	return refused
}
