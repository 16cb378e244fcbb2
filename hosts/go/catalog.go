// Package clusters groups the catalog records that describe the same book. It honors librarians'
// rulings, and keeps the IDs of retired groups traceable.
package clusters

// #cgo LDFLAGS: ${SRCDIR}/lib/libclusters.a
// #include "library.h"
import "C"

import (
	"cmp"
	_ "embed"
	"errors"
	"fmt"
	"runtime"
	"sync"
	"unsafe"
)

// Go's build cache ignores an archive in LDFLAGS. Embedding it makes the cache notice a new one.
//
//go:embed lib/libclusters.a
var _ string

var (
	ErrClosed = errors.New("the catalog is closed")

	// ErrStopped means that the library ran out of memory or met a bug. If the call was changing
	// the catalog, that is now closed, and has to be loaded again.
	ErrStopped = errors.New("the clusters library stopped")
)

// A Catalog holds records and rulings in memory, with the groups that they make. Any number of
// goroutines may use it at once. Reads run side by side, and changes take turns.
type Catalog struct {
	lock   sync.RWMutex
	heap   *C.clusters_Heap // Holds all that the handle owns. Both are nil once it's closed.
	handle *C.clusters_Catalog
}

// New returns an empty catalog. Its memory isn't Go's, so it has to be closed.
func New() (*Catalog, error) {
	c := &Catalog{heap: newHeap(), handle: (*C.clusters_Catalog)(C.malloc(C.sizeof_clusters_Catalog))}
	if err := try(func() status { return C.clusters_try_Catalog_new(c.heap, c.handle) }); err != nil {
		c.release()
		return nil, err
	}
	return c, nil
}

// Close frees the catalog. Closing it again does nothing.
func (c *Catalog) Close() {
	c.lock.Lock()
	defer c.lock.Unlock()
	c.release()
}

// Put adds records, and replaces those that have the same IDs. One large batch is much faster than
// many small ones.
func (c *Catalog) Put(records ...Record) (Changes, error) {
	var args arguments
	defer args.free()
	data, size := toList(&args, records, args.record)
	return c.change(args.err, func(result *C.clusters_ChangesOrProblem) status {
		return C.clusters_try_Catalog_put(c.heap, c.handle, C.clusters_RecordSlice{data, size}, result)
	})
}

// Remove removes records. The rulings about them still hold.
func (c *Catalog) Remove(ids ...string) (Changes, error) {
	var args arguments
	defer args.free()
	data, size := toList(&args, ids, args.text)
	return c.change(args.err, func(result *C.clusters_ChangesOrProblem) status {
		return C.clusters_try_Catalog_remove(c.heap, c.handle, C.clusters_TextSlice{data, size}, result)
	})
}

// Rule adds a ruling, whose records needn't have been loaded yet. If it contradicts earlier ones,
// the error is a *RefusedError that lists them.
func (c *Catalog) Rule(ruling Ruling) (Changes, error) {
	var args arguments
	defer args.free()
	input := args.ruling(ruling)
	return c.change(args.err, func(result *C.clusters_ChangesOrProblem) status {
		return C.clusters_try_Catalog_rule(c.heap, c.handle, &input, result)
	})
}

// Withdraw takes back the ruling on two records, which may be named in either order.
func (c *Catalog) Withdraw(first, second string) (Changes, error) {
	var args arguments
	defer args.free()
	a, b := args.str(first), args.str(second)
	return c.change(args.err, func(result *C.clusters_ChangesOrProblem) status {
		return C.clusters_try_Catalog_withdraw(c.heap, c.handle, a, b, result)
	})
}

// Remember makes the groups of an earlier run traceable, whether or not they still exist.
func (c *Catalog) Remember(groups ...SavedGroup) error {
	var args arguments
	defer args.free()
	var saved C.clusters_SavedGroupSlice
	saved.data, saved.size = toList(&args, groups, args.savedGroup)

	c.lock.Lock()
	defer c.lock.Unlock()
	var result C.clusters_NothingOrProblem
	err := c.edit(args.err, func() status {
		return C.clusters_try_Catalog_remember(c.heap, c.handle, saved, &result)
	})
	if err == nil && result.kind == C.clusters_NothingOrProblem_failed {
		return c.refusal((*C.clusters_Problem)(unsafe.Pointer(&result.anon0)))
	}
	return err
}

// Groups returns every group, in the order of their first members. A record that matches no other
// is a group of one.
func (c *Catalog) Groups() (groups []Group, err error) {
	var result C.clusters_GroupList
	err = c.read(nil, func(heap *C.clusters_Heap) status {
		return C.clusters_try_Catalog_groups(heap, c.handle, &result)
	}, func() { groups = fromList(result.data, result.size, fromGroup) })
	return groups, err
}

// GroupOf returns a record's group, or nil if no record has that ID.
func (c *Catalog) GroupOf(recordID string) (group *Group, err error) {
	var args arguments
	defer args.free()
	id := args.str(recordID)
	var result C.clusters_GroupOrNone
	err = c.read(args.err, func(heap *C.clusters_Heap) status {
		return C.clusters_try_Catalog_group_of(heap, c.handle, id, &result)
	}, func() {
		if result.is_some {
			found := fromGroup(result.value)
			group = &found
		}
	})
	return group, err
}

// Trace says where a group's members are now, however long ago it was retired. It returns nil for
// an ID that no group is known to have had.
func (c *Catalog) Trace(groupID string) (trace *Trace, err error) {
	var args arguments
	defer args.free()
	id := args.str(groupID)
	var result C.clusters_TraceOrNone
	err = c.read(args.err, func(heap *C.clusters_Heap) status {
		return C.clusters_try_Catalog_trace(heap, c.handle, id, &result)
	}, func() {
		if result.is_some {
			found := fromTrace(result.value)
			trace = &found
		}
	})
	return trace, err
}

// Explain says why two records are together or apart. It refuses a record that isn't loaded, or one
// record given twice.
func (c *Catalog) Explain(first, second string) (explanation Explanation, err error) {
	var args arguments
	defer args.free()
	a, b := args.str(first), args.str(second)
	var result C.clusters_ExplanationOrProblem
	var refused error
	err = c.read(args.err, func(heap *C.clusters_Heap) status {
		return C.clusters_try_Catalog_explain(heap, c.handle, a, b, &result)
	}, func() {
		if result.kind == C.clusters_ExplanationOrProblem_failed {
			refused = readRefusal((*C.clusters_Problem)(unsafe.Pointer(&result.anon0)))
		} else {
			explanation = fromExplanation((*C.clusters_Explanation)(unsafe.Pointer(&result.anon0)))
		}
	})
	return explanation, cmp.Or(err, refused)
}

// Questions returns what librarians should rule on: the clashes, then the splits and then the weak
// links, each in the order of their pairs.
func (c *Catalog) Questions() (questions []Question, err error) {
	var result C.clusters_QuestionList
	err = c.read(nil, func(heap *C.clusters_Heap) status {
		return C.clusters_try_Catalog_questions(heap, c.handle, &result)
	}, func() { questions = fromList(result.data, result.size, fromQuestion) })
	return questions, err
}

// QuestionsFor returns those of the questions that name a member of a record's group. It refuses a
// record that isn't loaded.
func (c *Catalog) QuestionsFor(recordID string) (questions []Question, err error) {
	var args arguments
	defer args.free()
	id := args.str(recordID)
	var result C.clusters_QuestionListOrProblem
	var refused error
	err = c.read(args.err, func(heap *C.clusters_Heap) status {
		return C.clusters_try_Catalog_questions_for(heap, c.handle, id, &result)
	}, func() {
		if result.kind == C.clusters_QuestionListOrProblem_failed {
			refused = readRefusal((*C.clusters_Problem)(unsafe.Pointer(&result.anon0)))
		} else {
			list := (*C.clusters_QuestionList)(unsafe.Pointer(&result.anon0))
			questions = fromList(list.data, list.size, fromQuestion)
		}
	})
	return questions, cmp.Or(err, refused)
}

type status = C.clusters_TryStatus

// try makes one call of the library.
func try(call func() status) error {
	// The reason for a stop is kept by the thread that made the call.
	runtime.LockOSThread()
	defer runtime.UnlockOSThread()
	if call() != C.clusters_RETURNED {
		return fmt.Errorf("%w: %s", ErrStopped, C.GoString(C.clusters_stopped()))
	}
	return nil
}

// read gives its call a heap of its own, so that it can run beside others and can't lose the
// catalog. The result is freed with that heap, after copyResult.
func (c *Catalog) read(invalid error, call func(*C.clusters_Heap) status, copyResult func()) error {
	c.lock.RLock()
	defer c.lock.RUnlock()
	if invalid != nil {
		return invalid
	}
	if c.handle == nil {
		return ErrClosed
	}

	heap := newHeap()
	defer freeHeap(heap)
	err := try(func() status { return call(heap) })
	if err == nil {
		copyResult()
	}
	return err
}

// edit makes a call that uses the catalog's heap. Its caller holds the lock.
func (c *Catalog) edit(invalid error, call func() status) error {
	if invalid != nil {
		return invalid
	}
	if c.handle == nil {
		return ErrClosed
	}

	err := try(call)
	if err != nil {
		c.release()
	}
	return err
}

func (c *Catalog) change(invalid error, call func(*C.clusters_ChangesOrProblem) status) (Changes, error) {
	c.lock.Lock()
	defer c.lock.Unlock()
	var result C.clusters_ChangesOrProblem
	if err := c.edit(invalid, func() status { return call(&result) }); err != nil {
		return Changes{}, err
	}
	if result.kind == C.clusters_ChangesOrProblem_failed {
		return Changes{}, c.refusal((*C.clusters_Problem)(unsafe.Pointer(&result.anon0)))
	}

	made := (*C.clusters_Changes)(unsafe.Pointer(&result.anon0))
	changes := fromChanges(made)
	return changes, c.edit(nil, func() status { return C.clusters_try_drop_Changes(c.heap, made) })
}

// refusal turns a problem into an error, and frees it.
func (c *Catalog) refusal(problem *C.clusters_Problem) error {
	var message C.clusters_Text
	if err := c.edit(nil, func() status { return C.clusters_try_explain(c.heap, problem, &message) }); err != nil {
		return err
	}

	refused := fromProblem(problem, message)
	if err := c.edit(nil, func() status { return C.clusters_try_drop_Text(c.heap, &message) }); err != nil {
		return err
	}
	if err := c.edit(nil, func() status { return C.clusters_try_drop_Problem(c.heap, problem) }); err != nil {
		return err
	}
	return refused
}

// readRefusal turns a read's problem into an error. Reads run side by side, so it can't use the
// catalog's heap.
func readRefusal(problem *C.clusters_Problem) error {
	heap := newHeap()
	defer freeHeap(heap)
	var message C.clusters_Text
	if err := try(func() status { return C.clusters_try_explain(heap, problem, &message) }); err != nil {
		return err
	}
	return fromProblem(problem, message)
}

func (c *Catalog) release() {
	if c.handle != nil {
		freeHeap(c.heap)
		C.free(unsafe.Pointer(c.handle))
		c.heap, c.handle = nil, nil
	}
}

// The library keeps pointers to a heap, so it has to be in C's memory.
func newHeap() *C.clusters_Heap {
	heap := (*C.clusters_Heap)(C.malloc(C.sizeof_clusters_Heap))
	*heap = C.clusters_Heap{}
	return heap
}

func freeHeap(heap *C.clusters_Heap) {
	C.clusters_free_heap(heap)
	C.free(unsafe.Pointer(heap))
}
