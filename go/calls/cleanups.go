package calls

import (
	"slices"
	"strings"
)

// A cleanup is work that's left for the end of a test.
type cleanup struct {
	test   *Object // This is nil if the source has no name for it.
	events []event
	stages []stage
}

// register leaves some work for the end of a test. Any cleanups of its own come straight after it.
func (r *runner) register(test *Object, work func()) {
	defer func(now moment, wasPutOff bool) { r.now, r.isPutOff = now, wasPutOff }(r.now, r.isPutOff)
	r.now.phase, r.isPutOff = amongCleanups, true
	events := r.record(work)
	if !hasPause(events) { // Otherwise a caller may add to them.
		others, cleanups := takeCleanups(events, func(*Object) bool { return true })
		events = append(others, cleanups...)
	}
	r.events = append(r.events, event{cleanup: &cleanup{test: test, events: events}})
}

// register joins cleanups that run back to back, so that layers of helpers don't multiply them.
func (b *body) register(s *stage, c *cleanup) {
	n := len(s.cleanups)
	canJoin := n > 0 && isSameTest(s.cleanups[n-1].test, c.test) && !hasPause(c.events)
	if !canJoin && n >= maxRepeats {
		b.meet(tooManyCleanups)
	}
	if canJoin || n >= maxRepeats {
		s.cleanups[n-1].events = append(c.events, s.cleanups[n-1].events...)
	} else {
		s.cleanups = append(s.cleanups, c)
	}
}

func isSameTest(a, b *Object) bool {
	return a == b || a != nil && b != nil && a.Variable == b.Variable && a.Path == b.Path
}

// endTest runs a subtest's cleanups, and has the callers run any that their work has registered.
func (r *runner) endTest(test *Object, isOver func(*Object) bool) {
	others, cleanups := takeCleanups(r.events, isOver)
	if test != nil && hasPause(r.events) {
		others = append(others, event{pause: &pause{endedTest: test}})
	}
	r.events = append(others, cleanups...)
}

// takeCleanups returns apart the events of the cleanups whose tests are over, the last one first.
func takeCleanups(events []event, isOver func(*Object) bool) (others, cleanups []event) {
	for _, e := range events {
		if e.cleanup != nil && isOver(e.cleanup.test) {
			own, nested := takeCleanups(e.cleanup.events, isOver)
			cleanups = slices.Concat(own, nested, cleanups)
		} else {
			others = append(others, e)
		}
	}
	return others, cleanups
}

// testOf returns the test that a subtest's function is handed, or nil if it's another kind of function.
func (r *runner) testOf(f *frame) *Object {
	parameters := f.body.signature.Params()
	if parameters.Len() == 0 || !strings.HasPrefix(typeName(parameters.At(0).Type()), "testing.") {
		return nil
	}
	return r.testIn(f, &Object{Variable: r.variableID(parameters.At(0))})
}

// testIn returns the caller's name for a helper's test.
func (r *runner) testIn(f *frame, test *Object) *Object {
	if test == nil {
		return nil
	}
	return &r.objectsIn(view{scope: scope{f}}, *test, only(r.methodID("Cleanup")))[0]
}

// markCleanups notes that a function may register a cleanup, and so may all that use it.
func markCleanups(b *body) {
	b.hasCleanups = true
	for _, user := range b.users {
		if !user.hasCleanups {
			markCleanups(user)
		}
	}
}
