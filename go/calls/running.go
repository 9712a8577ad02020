package calls

import "go/ast"

// A runner works out what one function does, from its sites and from what its helpers do.
type runner struct {
	*collector
	body   *body
	events []event
	line   int
}

// expand gives a function its steps and stages. It has none yet if this comes from a recursive call.
func (c *collector) expand(b *body) {
	if b.isStarted {
		return
	}
	b.isStarted = true
	r := &runner{collector: c, body: b}
	for _, s := range b.sites {
		r.runSite(s)
	}
	b.layOut(r.events)
}

func (r *runner) runSite(s *site) {
	r.run(s.call)
	r.invokeCallbacks(s.call)
	if t := r.targetOf(s.call); t.isCleanup {
		r.register(t.receiver, func() { r.runCallbacks(s) })
	} else if len(s.callbacks) > 0 {
		// We don't know when a function runs its callbacks, so its own calls count on both sides.
		r.runCallbacks(s)
		r.run(s.call)
		r.invokeCallbacks(s.call)
	}
}

func (r *runner) runCallbacks(s *site) {
	for _, callback := range s.callbacks {
		r.run(mention(callback))
	}
}

func (r *runner) run(call *ast.CallExpr) {
	t := r.targetOf(call)
	r.line = r.lineOf(call)
	var method *MethodCall
	if t.receiver != nil {
		method = &MethodCall{*t.receiver, r.methodID(t.method)}
	}
	if t.body == nil {
		if method != nil {
			r.add(step{call: method})
		}
		return
	}
	f := &frame{body: t.body, caller: r.body, bindings: append(r.inputs(t), r.outputs(call, t.body)...)}
	events := r.record(func() { r.enter(f, method) })
	if isMention(call) { // It was handed its test by code that we can't see, as a subtest is.
		events = endTests(events, func(test *Object) bool { return test == nil || f.isMadeUp(test) })
	}
	r.events = append(r.events, events...)
}

// enter runs a helper. If it's a method, that call comes first.
func (r *runner) enter(f *frame, method *MethodCall) {
	r.expand(f.body)
	if f.body.stages != nil {
		r.replay(f, f.body.stages, method)
		return
	}

	// A recursive call is made before the helper's stages are known, so it takes them all at once.
	r.add(step{call: method, frame: f, parts: &f.body.ownParts})
	if f.body.hasCleanups {
		r.register(nil, func() { r.add(step{frame: f, parts: &f.body.cleanupParts}) })
	}
}

func (r *runner) replay(f *frame, stages []stage, method *MethodCall) {
	for _, s := range stages {
		r.add(step{call: method, frame: f, parts: &Range{s.part, s.part}})
		method = nil
		for _, c := range s.cleanups {
			test := c.test
			if test != nil {
				test = &r.translate(Binding{Outer: *test}, f)[0].Outer
			}
			r.register(test, func() { r.replay(f, c.stages, nil) })
		}
	}
}

func (r *runner) add(s step) {
	s.line = r.line
	r.events = append(r.events, event{step: &s})
}

// register leaves some work for the end of a test. Any cleanups of its own come straight after it.
func (r *runner) register(test *Object, work func()) {
	events := endTests(r.record(work), func(*Object) bool { return true })
	r.events = append(r.events, event{cleanup: &cleanup{test: test, events: events}})
}

// record returns the events of some work, and doesn't add them to the function's.
func (r *runner) record(work func()) []event {
	earlier := r.events
	r.events = nil
	work()
	recorded := r.events
	r.events = earlier
	return recorded
}
