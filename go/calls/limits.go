package calls

import (
	"fmt"
	"reflect"
	"slices"
)

// Functions that are built from each other can multiply without end, so only this many cells and
// cleanups are followed from one site.
const maxFollowed = 10_000

// Layers of wrappers that each run their work twice would double the pauses at each layer. So of
// those that come from one call in the source, only the first few and the last are kept.
const maxRepeats = 32

// A limit says what's lost when a function meets it. Calls may then be missed, so the user is told.
type limit string

const (
	tooManyValues   limit = "a call leads to more than 10,000 function values and cleanups, and the rest weren't followed"
	tooManyParts    limit = "a struct leads to more than 10,000 objects, and the rest weren't followed"
	tooDeep         limit = "a function that hands itself on was read only 32 deep"
	tooManyRuns     limit = "some work is run more than 32 times, and only its first 31 runs and its last were read"
	tooManyCleanups limit = "there are more than 32 cleanups for different tests or with work of their callers', and the rest were taken for one"
)

func (b *body) meet(l limit) {
	if !slices.Contains(b.limitsMet, l) {
		b.limitsMet = append(b.limitsMet, l)
	}
}

// mayHave reports whether a function may follow more parts than these. Structs that share others multiply their paths.
func (b *body) mayHave(parts int) bool {
	if b != nil && parts >= maxFollowed {
		b.meet(tooManyParts)
	}
	return parts < maxFollowed
}

func (c *collector) reportLimits(b *body, file string) {
	for _, l := range b.limitsMet {
		c.Problems = append(c.Problems, fmt.Sprintf("%s:%d: %s: %s", file, c.lineOf(b.block.Pos()), b.name, l))
	}
}

// isOneLoop reports whether some events only run one helper again and again on the same objects, with
// the same pause each time. As with any loop, the runs in the middle then show nothing new.
func isOneLoop(events []event) bool {
	var first *pause
	for _, e := range events {
		if first == nil {
			first = e.pause
		}
	}
	return !slices.ContainsFunc(events, func(e event) bool {
		switch {
		case e.pause != nil:
			return e.pause.cell != first.cell || e.pause.site != first.site || !slices.EqualFunc(e.pause.scope, first.scope, isAlike)
		case e.step != nil:
			return e.step.frame == nil || len(first.scope) == 0 || !isAlike(e.step.frame, first.scope[len(first.scope)-1])
		}
		return true
	})
}

func isAlike(f, other *frame) bool {
	return f.body == other.body && reflect.DeepEqual(f.bindings, other.bindings) && reflect.DeepEqual(f.captured, other.captured)
}
