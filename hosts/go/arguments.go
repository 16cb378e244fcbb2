package clusters

// #include "library.h"
import "C"

import (
	"fmt"
	"slices"
	"unicode/utf8"
	"unsafe"
)

// Each is indexed by the library's number for the case.
var (
	numberKinds = []NumberKind{
		C.clusters_NumberKind_isbn: ISBN,
		C.clusters_NumberKind_lccn: LCCN,
		C.clusters_NumberKind_oclc: OCLC,
	}
	verdicts = []Verdict{C.clusters_Verdict_same: Same, C.clusters_Verdict_different: Different}
)

// arguments copies one call's arguments into C's memory. It also checks them, because the library
// stops at bad text or a bad case, and that would lose the catalog.
type arguments struct {
	blocks []unsafe.Pointer
	spare  []byte // The unused end of the last block.
	err    error  // The first thing that was wrong.
}

func (a *arguments) free() {
	for _, block := range a.blocks {
		C.free(block)
	}
}

func (a *arguments) refuse(format string, values ...any) {
	if a.err == nil {
		a.err = &RefusedError{Reason: InvalidArgument, Message: fmt.Sprintf(format, values...)}
	}
}

// allocate returns zeroed memory that's aligned for any of the library's types.
func (a *arguments) allocate(size int) unsafe.Pointer {
	size = (size/8 + 1) * 8
	if size > len(a.spare) {
		blockSize := max(size, 4096)
		block := C.malloc(C.size_t(blockSize))
		a.blocks = append(a.blocks, block)
		a.spare = unsafe.Slice((*byte)(block), blockSize)
		clear(a.spare)
	}
	start := unsafe.Pointer(&a.spare[0])
	a.spare = a.spare[size:]
	return start
}

func toList[From, To any](a *arguments, items []From, convert func(From) To) (*To, C.size_t) {
	var item To
	data := (*To)(a.allocate(len(items) * int(unsafe.Sizeof(item))))
	list := unsafe.Slice(data, len(items))
	for i := range items {
		list[i] = convert(items[i])
	}
	return data, C.size_t(len(items))
}

func toCase[T ~string](a *arguments, cases []T, value T) C.uint8_t {
	position := slices.Index(cases, value)
	if position < 0 {
		a.refuse("%q isn't one of %q", value, cases)
	}
	return C.uint8_t(position)
}

func (a *arguments) text(s string) C.clusters_Text {
	if !utf8.ValidString(s) {
		a.refuse("%q isn't UTF-8", s)
	}
	data := a.allocate(len(s))
	copy(unsafe.Slice((*byte)(data), len(s)), s)
	return C.clusters_Text{data: (*C.char)(data), size: C.size_t(len(s))}
}

func (a *arguments) str(s string) C.clusters_Str {
	text := a.text(s)
	return C.clusters_Str{data: text.data, size: text.size}
}

func (a *arguments) number(n Number) C.clusters_StandardNumber {
	return C.clusters_StandardNumber{kind: toCase(a, numberKinds, n.Kind), text: a.text(n.Text)}
}

func (a *arguments) record(r Record) C.clusters_Record {
	record := C.clusters_Record{id: a.text(r.ID), title: a.text(r.Title)}
	record.authors.data, record.authors.size = toList(a, r.Authors, a.text)
	record.year.is_some, record.year.value = r.Year != 0, C.int32_t(r.Year)
	record.numbers.data, record.numbers.size = toList(a, r.Numbers, a.number)
	return record
}

func (a *arguments) ruling(r Ruling) C.clusters_Ruling {
	verdict := toCase(a, verdicts, r.Verdict)
	return C.clusters_Ruling{first: a.text(r.First), second: a.text(r.Second), verdict: verdict}
}

func (a *arguments) savedGroup(g SavedGroup) C.clusters_SavedGroup {
	group := C.clusters_SavedGroup{id: a.text(g.ID)}
	group.members.data, group.members.size = toList(a, g.Members, a.text)
	return group
}
