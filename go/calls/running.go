package calls

import (
	"go/ast"
	"slices"
)

// Functions that are built from each other can multiply without end, so only this many cells and
// cleanups are followed from one site.
const maxFollowed = 10_000

// A runner works out what one function does, from its sites and from what its helpers do.
type runner struct {
	*collector
	body     *body
	events   []event
	site     *site
	line     int
	followed int
	running  []function
}

// expand gives a function its steps and stages. It has none yet if this comes from a recursive call.
func (c *collector) expand(b *body) {
	if b.isStarted {
		return
	}
	b.isStarted = true
	r := &runner{collector: c, body: b}
	for _, s := range b.sites {
		r.site, r.line, r.followed = s, s.line, 0
		r.call(s.callee, s, nil)
	}
	b.layOut(r.events)
	c.findCaptured(b)
}

func (r *runner) spend() bool {
	r.followed++
	return r.followed <= maxFollowed
}

// call runs each function that the callee may be, with the arguments of a site that's in some scope.
func (r *runner) call(callee []function, s *site, in scope) {
	found := r.resolve(callee)
	if found == nil {
		r.runUnseen(seenThrough(slices.Concat(s.args...), in))
	}
	for _, f := range found {
		if f.cell != nil {
			r.events = append(r.events, event{pause: &pause{cell: f.cell, site: s, scope: in}})
		} else if !slices.ContainsFunc(r.running, f.isSameAs) {
			r.running = append(r.running, f)
			r.run(f, s, in)
			r.running = r.running[:len(r.running)-1]
		}
	}
}

// runUnseen is for functions whose real call we can't see, so that they count as run here.
func (r *runner) runUnseen(functions []function) {
	if len(functions) > 0 {
		r.call(functions, &site{call: unseen}, nil)
	}
}

func (r *runner) run(callee function, s *site, in scope) {
	if s != r.site && len(callee.scope) == 0 { // A callback is shown at the line where it's passed.
		defer func(line int) { r.line = line }(r.line)
		r.line = r.lineOf(callee.expr.Pos())
	}
	t := r.targetOf(&ast.CallExpr{Fun: callee.expr, Args: s.call.Args, Ellipsis: s.call.Ellipsis})
	args, receiverScope := s.args, callee.scope
	if len(t.args) < len(s.call.Args) { // The first argument is the receiver.
		args, receiverScope = args[1:], in
	}
	var methods []*MethodCall
	var receiver *Object
	if t.receiver != nil {
		method := r.methodID(t.method)
		for _, object := range r.objectsIn(receiverScope, *t.receiver, &method) {
			methods, receiver = append(methods, &MethodCall{object, method}), &object
		}
	}
	callbacks := seenThrough(slices.Concat(args...), in)
	perform := func() { r.addCalls(methods) }
	if t.body != nil {
		r.expand(t.body)
		f := &frame{body: t.body, caller: r.body, origin: callee.scope}
		r.bind(f, t, s.call, in, receiverScope)
		if unfollowed := f.supply(args, in); r.isLoop(f) {
			callbacks = nil
		} else {
			perform = func() { r.enter(f, methods, s.call == unseen) }
			if !t.body.isRecursing() {
				callbacks = unfollowed
			}
		}
	}
	perform()
	if t.isCleanup {
		r.register(receiver, func() { r.runUnseen(callbacks) })
	} else if callbacks = r.resolve(callbacks); callbacks != nil {
		// We don't know when these callbacks run, so the function's own calls count on both sides.
		r.runUnseen(callbacks)
		perform()
	}
}

// isLoop reports whether a wrapper calls itself on the same objects with the same work, as a retry
// does. That's read just once, like any loop.
func (r *runner) isLoop(f *frame) bool {
	if f.body != r.body || len(f.supplied) == 0 {
		return false
	}
	for parameter, functions := range f.supplied {
		if len(functions) != 1 || functions[0].cell != parameter {
			return false
		}
	}
	return !slices.ContainsFunc(f.bindings, func(b Binding) bool {
		return b.Inner.Variable != b.Outer.Variable || b.Inner.Path != b.Outer.Path
	})
}

func (r *runner) addCalls(methods []*MethodCall) {
	for _, method := range methods {
		r.add(step{call: method})
	}
}

// enter runs a helper. If it's a method, that call is made in the same step as its first part.
func (r *runner) enter(f *frame, methods []*MethodCall, isUnseen bool) {
	var method *MethodCall
	if n := len(methods); n > 0 {
		r.addCalls(methods[:n-1])
		method = methods[n-1]
	}
	switch {
	case f.body.isRecursing(): // Its stages aren't known yet, so they're taken all at once.
		r.add(step{call: method, frame: f, parts: &f.body.ownParts})
		if f.body.hasCleanups {
			r.register(nil, func() { r.add(step{frame: f, parts: &f.body.cleanupParts}) })
		}
	case isUnseen: // Any test that it has is one that it was handed, as a subtest is, and ends with it.
		r.events = append(r.events, r.record(func() {
			r.replay(f, f.body.stages, method)
			r.endTest(r.testOf(f), func(test *Object) bool { return test == nil || f.isMadeUp(test) })
		})...)
	default:
		r.replay(f, f.body.stages, method)
	}
}

func (r *runner) replay(f *frame, stages []stage, method *MethodCall) {
	var parts *Range
	for i, s := range stages {
		if i == 0 || stages[i-1].pause != nil {
			parts = &Range{First: s.part}
			r.add(step{call: method, frame: f, parts: parts})
			method = nil
		}
		parts.Last = s.part
		for _, c := range s.cleanups {
			if r.spend() {
				r.register(r.testIn(f, c.test), func() { r.replay(f, c.stages, nil) })
			}
		}
		switch p := s.pause; {
		case p == nil:
		case p.cell != nil:
			r.call([]function{{cell: p.cell, scope: scope{f}}}, p.site, slices.Concat(p.scope, scope{f}))
		case r.spend():
			ended := r.testIn(f, p.endedTest)
			r.endTest(ended, func(test *Object) bool { return test != nil && test.Variable == ended.Variable })
		}
	}
}

func (r *runner) add(s step) {
	s.line = r.line
	r.events = append(r.events, event{step: &s})
}

// record returns the events of some work, and doesn't add them to the function's.
func (r *runner) record(work func()) []event {
	earlier := r.events
	r.events = nil
	work()
	recorded := r.events
	r.events = earlier
	return recorded
}
