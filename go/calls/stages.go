package calls

import "slices"

// An event is one thing that a function does. Just one of its fields is set.
type event struct {
	step    *step
	cleanup *cleanup
}

// A step makes a method call, or runs some parts of a helper, or both.
type step struct {
	line  int
	call  *MethodCall
	frame *frame
	parts *Range // of the helper
	part  int    // of the function that has this step
}

// A cleanup is work that's left for the end of a test.
type cleanup struct {
	test   *Object // This is nil if the source has no name for it.
	events []event
	stages []stage
}

// A stage is what a caller sees of a function: a part of its steps that nothing else can come between,
// and the cleanups that it registers meanwhile.
type stage struct {
	part     int
	cleanups []*cleanup
}

// layOut puts a function's steps in the order that they run, and divides them into parts.
func (b *body) layOut(events []event) {
	b.stages = b.addStages(events)
	b.ownParts = Range{0, b.partCount - 1}
	for _, s := range slices.Backward(b.stages) {
		for _, c := range slices.Backward(s.cleanups) {
			c.stages = b.addStages(c.events)
		}
	}
	b.cleanupParts = Range{b.ownParts.Last + 1, b.partCount - 1}
}

func (b *body) addStages(events []event) []stage {
	current := stage{part: b.partCount}
	b.partCount++
	for _, e := range events {
		if e.cleanup != nil {
			current.register(e.cleanup)
		} else {
			b.addStep(e.step, current.part)
		}
	}
	return []stage{current}
}

func (b *body) addStep(s *step, part int) {
	s.part = part
	if s.frame != nil {
		s.frame.cover(len(b.steps))
	}
	b.steps = append(b.steps, s)
}

// register joins cleanups that run back to back, so that layers of helpers don't multiply them.
func (s *stage) register(c *cleanup) {
	if n := len(s.cleanups); n > 0 && isSameTest(s.cleanups[n-1].test, c.test) {
		s.cleanups[n-1].events = append(c.events, s.cleanups[n-1].events...)
	} else {
		s.cleanups = append(s.cleanups, c)
	}
}

func isSameTest(a, b *Object) bool { return a == b || a != nil && b != nil && *a == *b }

// endTests runs the cleanups of the tests that are over, the last one first, after the other events.
func endTests(events []event, isOver func(test *Object) bool) []event {
	var others, last []event
	for _, e := range events {
		if e.cleanup != nil && isOver(e.cleanup.test) {
			last = append(e.cleanup.events, last...)
		} else {
			others = append(others, e)
		}
	}
	return append(others, last...)
}

// markCleanups notes that a function may register a cleanup, and so may all that use it.
func markCleanups(b *body) {
	b.hasCleanups = true
	for _, user := range b.users {
		if !user.hasCleanups {
			markCleanups(user)
		}
	}
}

func (b *body) exportedSteps() []Step {
	steps := make([]Step, len(b.steps))
	for at, s := range b.steps {
		steps[at] = Step{Line: s.line, Call: s.call, Timing: Timing{Part: s.part, Span: Range{at, at}}}
		if f := s.frame; f != nil {
			steps[at].Timing.Span = *f.span
			steps[at].Helper = &HelperCall{Function: f.body.id, Parts: *s.parts, Bindings: f.bindings, IsCallback: f.isCallback}
		}
	}
	return steps
}
