package calls

import (
	"go/ast"
	"go/types"
	"slices"
)

// A runner works out what one function does, from its sites and from what its helpers do.
type runner struct {
	*collector
	body    *body
	events  []event
	skipped []event

	// Where it has got to.
	site        *site
	line        int
	now         moment
	isPutOff    bool // The work was deferred or left to a cleanup.
	followed    int
	running     []function // from the outermost
	isInMachine bool
}

// expand gives a function its steps and stages. It has none yet if this comes from a recursive call.
func (c *collector) expand(b *body) {
	if b.isStarted {
		return
	}
	b.isStarted = true
	r := &runner{collector: c, body: b}
	for _, s := range b.sites {
		r.site, r.line, r.now, r.followed = s, s.line, s.moment, 0
		r.isPutOff = s.moment.phase == amongDeferred
		results := r.call(s.callee, s, nil)
		for i, result := range s.results {
			if result != nil {
				result.functions = results[i]
				r.skipUnused(result, result.functions)
			}
		}
	}
	if len(b.users) == 0 { // No caller says when the functions that it returns are run.
		r.line, r.now, r.isPutOff, r.followed = c.lineOf(b.block.Rbrace), b.exit(), false, 0
		sites := slices.Concat(b.returnedAt...)
		for i, returned := range slices.Concat(b.results...) {
			r.site = sites[i]
			r.runUnseen([]function{returned})
		}
	}
	b.layOut(r.events)
	b.addSkipped(r.skipped)
	for _, s := range b.steps {
		if f := s.frame; f != nil {
			s.bindings, s.captured = c.withLaterGifts(f.bindings, s), c.withLaterGifts(f.captured, s)
		}
	}
	c.findCaptured(b)
}

func (r *runner) spend() bool {
	if r.followed++; r.followed > maxFollowed {
		r.body.meet(tooManyValues)
	}
	return r.followed <= maxFollowed
}

// call runs each function that the callee may be, with the arguments of a site that's in some scope.
// It returns the functions in each of the site's results.
func (r *runner) call(callee []function, s *site, in scope) [][]function {
	found := r.resolve(callee)
	if found == nil {
		r.runUnseen(seenThrough(slices.Concat(s.args...), in))
	}
	if s.isMachine {
		return r.runMachine(found, s, in)
	}
	results := make([][]function, len(s.results))
	for _, f := range found {
		if s.call == unseen && nextIn(r.Info.TypeOf(f.expr)) >= 0 { // Whatever runs a state may run those that it leads to.
			r.runMachine([]function{f}, s, in)
			continue
		}
		returned := r.callOne(f, s, in)
		for i := range min(len(results), len(returned)) {
			results[i] = append(results[i], returned[i]...)
		}
	}
	return results
}

func (r *runner) callOne(f function, s *site, in scope) (returned [][]function) {
	if f.cell != nil {
		return r.pause(f.cell, s, in)
	}
	if r.mayRun(f, s) {
		r.running = append(r.running, f)
		returned = r.run(f, s, in)
		if s.call == unseen {
			others := slices.Clone(returned)
			if at := nextIn(r.Info.TypeOf(f.expr)); 0 <= at && at < len(others) {
				others[at] = nil // That's for the machine to run.
			}
			r.runUnseen(slices.Concat(others...))
		}
		r.running = r.running[:len(r.running)-1]
	}
	return returned
}

// mayRun ends a recursion. A function that hands itself on comes back in a new scope each time, so only
// the limits end that.
func (r *runner) mayRun(f function, s *site) bool {
	depth := 0
	for _, outer := range r.running {
		if outer.isSameAs(f) {
			return false
		}
		if outer.expr == f.expr {
			depth++
		}
	}
	if s.call != unseen || depth == 0 {
		return true
	}
	if depth >= maxRepeats {
		r.body.meet(tooDeep)
	}
	return depth < maxRepeats && r.spend()
}

// pause leaves a call to the function's callers, who also supply what it returns.
func (r *runner) pause(callee *cell, s *site, in scope) [][]function {
	p := &pause{cell: callee, site: s, scope: in, results: make([]*cell, len(s.results)), isPutOff: r.isPutOff}
	for i, result := range s.results {
		if result != nil {
			p.results[i] = &cell{owner: r.body, isSupplied: true}
		}
	}
	r.events = append(r.events, event{pause: p})
	return heldIn(p.results)
}

// skipUnused notes what some functions would have done, if they're put in a cell that nothing uses.
func (r *runner) skipUnused(c *cell, functions []function) {
	if c != nil && !c.isUsed {
		events := r.record(func() { r.runUnseen(functions) })
		r.skipped = append(r.skipped, events...)
	}
}

// runUnseen is for functions whose real call we can't see, so that they count as run here.
func (r *runner) runUnseen(functions []function) {
	if len(functions) > 0 {
		r.call(functions, &site{call: unseen, moment: r.now}, nil)
	}
}

// run runs one function, and returns the functions in each of its results.
func (r *runner) run(callee function, s *site, in scope) (results [][]function) {
	if s != r.site && len(callee.scope) == 0 { // A callback is shown at the line where it's passed.
		defer func(line int) { r.line = line }(r.line)
		r.line = r.lineOf(callee.expr.Pos())
	}
	t := r.targetOf(&ast.CallExpr{Fun: callee.expr, Args: s.call.Args, Ellipsis: s.call.Ellipsis})
	args, argsView, receiverView := s.args, r.viewOf(in, s.moment), r.viewOf(callee.scope, r.momentAfter(callee.expr))
	if len(t.args) < len(r.argsOf(s.call)) { // The first argument is the receiver.
		args, receiverView = args[1:], argsView
	}
	if t.body == nil && slices.ContainsFunc(t.receiverParts, isMarker) { // It's called as soon as it's converted.
		t.receiver = r.makeUpTemporary(nil, types.NewInterfaceType(nil, nil), t.receiverParts, receiverView.body)
	}
	var methods []*MethodCall
	var receiver *Object
	if t.receiver != nil {
		method := r.methodID(t.method)
		for _, object := range r.objectsIn(receiverView, *t.receiver, only(method)) {
			methods, receiver = append(methods, &MethodCall{object, method}), &object
		}
	}
	callbacks := seenThrough(slices.Concat(args...), in)
	perform := func() { r.addCalls(methods) }
	if t.body != nil {
		r.expand(t.body)
		f := &frame{body: t.body, caller: r.body, origin: callee.scope, calledAt: r.now}
		if n := len(f.origin); n > 0 {
			f.calledAt = f.origin[n-1].calledAt
		}
		r.bind(f, t, s.call, argsView, receiverView)
		r.bindGlobals(f, r.now)
		r.bindLoans(f, argsView, r.now)
		unfollowed := f.supply(args, in)
		for _, returned := range t.body.results {
			results = append(results, seenThrough(returned, scope{f}))
		}
		if r.isLoop(f) {
			r.addCalls(methods)
			return results
		}
		if !t.body.isRecursing() {
			callbacks = unfollowed
			for _, parameter := range t.body.parameters {
				r.skipUnused(parameter, f.supplied[parameter])
			}
		}
		perform = func() { r.enter(f, methods, s.call == unseen) }
	}
	perform()
	if t.isCleanup {
		r.register(receiver, func() { r.runUnseen(callbacks) })
	} else if callbacks = r.resolve(callbacks); callbacks != nil {
		// We don't know when these callbacks run, so the function's own calls count on both sides.
		r.runUnseen(callbacks)
		perform()
	}
	return results
}

// viewOf is for something that's written at a moment of its scope. The function's own is seen as it is now.
func (r *runner) viewOf(in scope, written moment) view {
	if len(in) == 0 {
		return view{in, r.now}
	}
	return view{in, written}
}

// isLoop reports whether a wrapper calls itself on the same objects with the same work, as a retry
// does. That's read just once, like any loop.
func (r *runner) isLoop(f *frame) bool {
	if f.body != r.body || len(f.supplied) == 0 {
		return false
	}
	for parameter, functions := range f.supplied {
		if len(functions) != 1 || functions[0].cell != parameter {
			return false
		}
	}
	return !slices.ContainsFunc(f.bindings, func(b Binding) bool {
		isSame := b.Inner.Variable == b.Outer.Variable && b.Inner.Path == b.Outer.Path
		return !isSame && !r.Variables[b.Outer.Variable].IsTemporary && f.body.takesObject(r.variables[b.Inner.Variable])
	})
}

// takesObject reports whether v is a function's receiver or parameter, and isn't just a count or a delay.
func (b *body) takesObject(v *types.Var) bool { return b.takes(v) && !is[*types.Basic](v.Type()) }

func (b *body) takes(v *types.Var) bool {
	return v == b.signature.Recv() || tupleHas(b.signature.Params(), v)
}

func tupleHas(tuple *types.Tuple, v *types.Var) bool {
	for i := range tuple.Len() {
		if tuple.At(i) == v {
			return true
		}
	}
	return false
}

func (r *runner) addCalls(methods []*MethodCall) {
	for _, method := range methods {
		r.add(step{call: method})
	}
}

// enter runs a helper. If it's a method, that call is made in the same step as its first part.
func (r *runner) enter(f *frame, methods []*MethodCall, isUnseen bool) {
	var method *MethodCall
	if n := len(methods); n > 0 {
		r.addCalls(methods[:n-1])
		method = methods[n-1]
	}
	switch {
	case f.body.isRecursing(): // Its stages aren't known yet, so they're taken all at once.
		r.add(step{call: method, frame: f, parts: &f.body.ownParts})
		if f.body.hasCleanups {
			r.register(nil, func() { r.add(step{frame: f, parts: &f.body.cleanupParts}) })
		}
	case isUnseen: // Any test that it has is one that it was handed, as a subtest is, and ends with it.
		r.events = append(r.events, r.record(func() {
			r.replay(f, f.body.stages, method)
			r.endTest(r.testOf(f), func(test *Object) bool { return test == nil || f.isMadeUp(test) })
		})...)
	default:
		r.replay(f, f.body.stages, method)
	}
}

// replay runs a helper's stages for this caller, and fills in its pauses.
func (r *runner) replay(f *frame, stages []stage, method *MethodCall) {
	var parts *Range
	for i, s := range stages {
		if i == 0 || stages[i-1].pause != nil {
			parts = &Range{First: s.part}
			r.add(step{call: method, frame: f, parts: parts})
			method = nil
		}
		parts.Last = s.part
		for _, c := range s.cleanups {
			if r.spend() {
				r.register(r.testIn(f, c.test), func() { r.replay(f, c.stages, nil) })
			}
		}
		switch p := s.pause; {
		case p == nil:
		case p.cell != nil:
			callee, wasPutOff := []function{{cell: p.cell, scope: scope{f}}}, r.isPutOff
			r.isPutOff = wasPutOff || p.isPutOff
			for i, returned := range r.call(callee, p.site, slices.Concat(p.scope, scope{f})) {
				if p.results[i] != nil {
					f.supplied[p.results[i]] = returned
				}
			}
			r.isPutOff = wasPutOff
		case r.spend():
			ended := r.testIn(f, p.endedTest)
			r.endTest(ended, func(test *Object) bool { return test != nil && test.Variable == ended.Variable })
		}
	}
}

func (r *runner) add(s step) {
	s.site, s.line, s.now, s.isPutOff = r.site, r.line, r.now, r.isPutOff
	for _, f := range r.running {
		if n := len(f.scope); n > 0 && !f.scope[n-1].isState {
			s.makers = append(s.makers, f.scope[n-1])
		}
	}
	r.events = append(r.events, event{step: &s})
}

// record returns the events of some work, and doesn't add them to the function's.
func (r *runner) record(work func()) []event {
	earlier := r.events
	r.events = nil
	work()
	recorded := r.events
	r.events = earlier
	return recorded
}
