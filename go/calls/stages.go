package calls

import (
	"go/ast"
	"slices"
)

// An event is one thing that a function does. Just one of its fields is set.
type event struct {
	step    *step
	cleanup *cleanup
	pause   *pause
}

// A step makes a method call, or runs some parts of a helper, or both.
type step struct {
	site  *site // the function's own, that leads to this step
	line  int
	now   moment
	call  *MethodCall
	frame *frame
	parts *Range // of the helper
	part  int    // of the function that has this step

	bindings, captured []Binding // the frame's, as they are when this step runs

	makers    []*frame // the helpers that handed over the function that this runs
	isSkipped bool
	isPutOff  bool
}

// A pause is a point that each caller fills in for itself. Either it calls a cell that the caller
// supplies, or a subtest ends, on which the caller's work may have registered cleanups.
type pause struct {
	cell      *cell
	site      *site
	scope     scope // of the site
	results   []*cell
	endedTest *Object
	isPutOff  bool
}

func hasPause(events []event) bool {
	return slices.ContainsFunc(events, func(e event) bool {
		return e.pause != nil || e.cleanup != nil && hasPause(e.cleanup.events)
	})
}

// A stage is what a caller sees of a function: a part of its steps that nothing else can come between,
// the cleanups that it registers meanwhile, and any pause that comes next.
type stage struct {
	part     int
	cleanups []*cleanup
	pause    *pause
}

// isRecursing reports whether a function that's been called is still being worked out.
func (b *body) isRecursing() bool { return b.stages == nil }

// layOut puts a function's steps in the order that they run, and divides them into parts.
func (b *body) layOut(events []event) {
	b.stages = b.addStages(events)
	b.ownParts = Range{0, b.partCount - 1}
	b.addCleanups(b.stages)
	b.cleanupParts = Range{b.ownParts.Last + 1, b.partCount - 1}
}

func (b *body) addStages(events []event) []stage {
	stages := []stage{b.newStage()}
	for _, e := range events {
		switch current := &stages[len(stages)-1]; {
		case e.step != nil:
			b.addStep(e.step, current.part)
		case e.cleanup != nil:
			b.register(current, e.cleanup)
		default:
			current.pause = e.pause
			stages = append(stages, b.newStage())
		}
	}
	if dropRepeats(stages) && !isOneLoop(events) {
		b.meet(tooManyRuns)
	}
	return stages
}

// dropRepeats keeps to maxRepeats, and reports whether it had to drop any pause.
func dropRepeats(stages []stage) (hasDropped bool) {
	type source struct {
		cell *cell
		call *ast.CallExpr
	}
	positions := map[source][]int{}
	for at, s := range stages[:len(stages)-1] {
		key := source{cell: s.pause.cell}
		if s.pause.site != nil {
			key.call = s.pause.site.call
		}
		if earlier := positions[key]; len(earlier) >= maxRepeats {
			stages[earlier[len(earlier)-1]].pause, hasDropped = nil, true
		}
		positions[key] = append(positions[key], at)
	}
	return hasDropped
}

func (b *body) newStage() stage {
	b.partCount++
	return stage{part: b.partCount - 1}
}

func (b *body) addCleanups(stages []stage) {
	for _, s := range slices.Backward(stages) {
		for _, c := range slices.Backward(s.cleanups) {
			c.stages = b.addStages(c.events)
			b.addCleanups(c.stages)
		}
	}
}

func (b *body) addStep(s *step, part int) {
	s.part = part
	if s.frame != nil {
		s.frame.cover(len(b.steps))
	}
	for _, maker := range s.makers {
		maker.cover(len(b.steps))
	}
	b.steps = append(b.steps, s)
}

// addSkipped adds, after all the others, the steps of functions that were thrown away.
func (b *body) addSkipped(events []event) {
	for _, e := range events {
		if e.step != nil {
			e.step.isSkipped = true
			b.addStep(e.step, b.partCount-1)
		} else if e.cleanup != nil {
			b.addSkipped(e.cleanup.events)
		}
	}
}

func (b *body) exportedSteps() []Step {
	steps := make([]Step, len(b.steps))
	for at, s := range b.steps {
		steps[at] = Step{Line: s.line, Call: s.call, Timing: Timing{Part: s.part, Span: Range{at, at}}, IsSkipped: s.isSkipped}
		if f := s.frame; f != nil {
			steps[at].Timing.Span = *f.span
			steps[at].Helper = &HelperCall{Function: f.body.id, Parts: *s.parts, Bindings: s.bindings}
			if len(f.origin) > 0 || len(f.loans) > 0 || f.body.outer == nil {
				steps[at].Helper.Captured = s.captured
			}
		}
	}
	return steps
}
