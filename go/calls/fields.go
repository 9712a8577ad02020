package calls

import (
	"go/ast"
	"go/types"
	"slices"
	"strings"
)

// A field is one field of an object, or with no name all of them, as *b = other gives.
type field struct {
	holder Object
	name   string // as in ".fx"
}

func (f field) object() Object {
	return Object{Variable: f.holder.Variable, Path: f.holder.Path + f.name}
}

func holderOf(field Object) Object {
	return Object{Variable: field.Variable, Path: field.Path[:strings.LastIndexAny(field.Path, ".[")]}
}

func untyped(object Object) Object { return Object{Variable: object.Variable, Path: object.Path} }

func isSame(a, b *Object) bool { return a != nil && b != nil && untyped(*a) == untyped(*b) }

// fieldAt returns the field that an assignment's target is, if it's one.
func (c *collector) fieldAt(target ast.Expr) (field, bool) {
	var holder *Object
	var name string
	switch target := target.(type) {
	case *ast.StarExpr:
		holder = c.objectOf(target.X)
	case *ast.SelectorExpr:
		if selection := c.Info.Selections[target]; selection != nil {
			embedded := selection.Index()[:len(selection.Index())-1]
			holder, name = c.fieldOf(target.X, embedded), "."+target.Sel.Name
		}
	}
	if holder == nil {
		return field{}, false
	}
	return field{*holder, name}, true
}

// mayGiveObject is false for nil, which only clears a field.
func (c *collector) mayGiveObject(a assignment) bool {
	return !isPlain(c.Info.TypeOf(a.target)) && !c.Info.Types[a.value.expr].IsNil()
}

func (c *collector) fieldGivenBy(a assignment) (field, bool) {
	if !c.mayGiveObject(a) {
		return field{}, false
	}
	return c.fieldAt(a.target)
}

// A fieldReader works out what each function's fields hold at each moment.
type fieldReader struct {
	*collector
	assignedFields  map[ast.Expr]fieldIn // by target, as they're named before any field has been read
	timesGiven      map[fieldIn]int
	isPutBack       map[fieldIn]bool
	isRead          map[*body]bool
	standInsByField map[fieldIn]*Object
}

type fieldIn struct {
	body  *body
	field Object
}

func (c *collector) readFields() {
	for _, b := range c.bodies {
		c.noteOwnChanges(b)
	}
	r := fieldReader{c, map[ast.Expr]fieldIn{}, map[fieldIn]int{}, map[fieldIn]bool{}, map[*body]bool{}, map[fieldIn]*Object{}}
	for _, b := range c.bodies {
		for _, a := range b.assignments {
			r.count(a, b)
		}
	}
	c.forgetAnswers()
	for _, b := range c.bodies {
		r.read(b)
	}
}

// count notes an assignment for its function. If that's a closure, it may run at any point of those around it,
// unless it's called where it's written. Putting a field's own object back isn't giving it one.
func (r fieldReader) count(a assignment, b *body) {
	given, ok := r.fieldGivenBy(a)
	if !ok {
		return
	}
	r.assignedFields[a.target] = fieldIn{b, given.object()}
	isBack, counts := r.hasHad(given, r.savedIn(a, b), moment{}), true
	for ; b != nil; b, counts = b.outer, counts && !b.isCalledAtOnce() {
		if key := (fieldIn{b, given.object()}); isBack {
			r.isPutBack[key] = true
		} else if counts {
			r.timesGiven[key]++
		}
	}
}

func (b *body) isCalledAtOnce() bool {
	return b.outer != nil && slices.ContainsFunc(b.outer.calls, func(call *ast.CallExpr) bool {
		literal, ok := ast.Unparen(call.Fun).(*ast.FuncLit)
		return ok && literal.Body == b.block
	})
}

// read goes in the order that things run, and reads each helper first, since a value may depend on earlier ones.
func (r fieldReader) read(b *body) {
	if b == nil || r.isRead[b] {
		return
	}
	r.isRead[b] = true
	r.noteHelpersChanges(b)
	type action struct {
		done moment
		read func()
	}
	var actions []action
	for _, call := range b.calls {
		for _, expr := range append([]ast.Expr{call.Fun}, call.Args...) {
			if closure := r.bodyOf(expr); closure != nil && closure.outer == b {
				closure.uses++
			}
		}
		now := b.momentOf(call)
		if r.isCleanup(call) {
			now.phase = amongCleanups
		}
		actions = append(actions, action{now.next(), func() { r.readCall(call, now) }})
	}
	for _, a := range b.assignments {
		now := moment{b, inOrder, a.end}
		actions = append(actions, action{now, func() { r.readAssignment(a, now) }})
	}
	slices.SortStableFunc(actions, func(x, y action) int { return x.done.compare(y.done) })
	for _, a := range actions {
		a.read()
	}
	b.settings, b.restorers = r.settingsOf(b), r.restorersOf(b)
}

// readCall takes over the settings of a call's helper. A closure that it's handed runs then, if at all.
func (r fieldReader) readCall(call *ast.CallExpr, now moment) {
	for _, g := range r.restoredBy(value{expr: call.Fun}) {
		if g.done = now.next(); r.hasHad(g.field, g.object, now) {
			r.putBack(g)
		}
	}
	if helper := r.bodyOf(call.Fun); helper != nil {
		r.readAt(helper, now)
		r.noteLending(helper, call, now)
		r.takeOver(helper, call, now, false)
	}
	for _, arg := range call.Args {
		if closure := r.bodyOf(arg); closure != nil && closure.outer != nil {
			r.readAt(closure, now)
			r.takeOver(closure, &ast.CallExpr{Fun: arg}, now, true)
		}
	}
}

// readAt has a closure see the fields as they are where it's used. One that's used again borrows those that change.
func (r fieldReader) readAt(helper *body, now moment) {
	if helper.outer == now.body && !r.isRead[helper] {
		helper.runsAt = now
		if helper.uses > 1 {
			for _, g := range now.body.gifts {
				r.borrow(g.field, helper)
			}
		}
	}
	r.read(helper)
}

func (r fieldReader) readAssignment(a assignment, now moment) {
	if v, ok := r.Info.ObjectOf(r.nameIn(a.target)).(*types.Var); ok && len(r.assignments[v]) > 1 {
		r.loseParts(Object{Variable: r.variableID(v)}, now)
	}
	given, ok := r.fieldGivenBy(a)
	if !ok {
		return
	}
	if given.name == "" {
		if !r.putBackWhole(given.holder, a, now) {
			r.loseParts(given.object(), now)
		}
		return
	}
	g := gift{field: given, object: r.namedIn(a, now.body), done: now}
	if saved := r.savedIn(a, now.body); g.object != nil && r.hasHad(given, saved, now) {
		r.putBack(gift{field: given, object: saved, done: now})
		return
	}
	isOwnList := is[*types.Slice](r.Info.TypeOf(a.target)) && (g.object == nil || r.isLocal(*g.object, now.body))
	if isOwnList && !r.startsEmpty(given, now.body) { // It may be the same one, grown or cut.
		return
	}
	isRepeated := r.timesGiven[r.assignedFields[a.target]] > 1
	if r.isJoined[a.target] = g.object != nil && !isRepeated; !r.isJoined[a.target] {
		g.object = nil
		if r.needsStandIn(a, g) {
			g.object = r.standInFor(a, g)
		}
	}
	r.give(g)
	if !r.isJoined[a.target] && !isRepeated {
		for _, p := range r.partsBoxed(a.value, r.Info.TypeOf(a.target)) {
			if p.object != nil {
				r.give(gift{field: field{r.contentOf(given, now), p.path}, object: p.object, done: now})
			}
		}
	}
}

// loseParts is for an object that's another struct from some moment on.
func (c *collector) loseParts(holder Object, now moment) {
	if c.builtInto(holder.Variable); c.fieldNames[holder] != nil {
		c.hold(holder, holding{since: now, within: now.body.branchAt(now.at)})
	}
}

// needsStandIn reports whether an assignment that isn't joined surely takes the place of an object of the callers'.
// They'd take the field's own name for that one. What's made from the old object may well be a wrapper of it.
func (r fieldReader) needsStandIn(a assignment, g gift) bool {
	t, had := r.Info.TypeOf(a.target), r.contentOf(g.field, g.done)
	isSure := r.certaintyOf(g) == sure || r.isPutBack[r.assignedFields[a.target]]
	isInput := !r.isLocal(g.holder, g.done.body) && len(r.assignments[r.variables[g.holder.Variable]]) <= 1
	if !isSure || !isInput || !isReference(t) || a.value.expr == nil {
		return false
	}
	needs := true
	ast.Inspect(a.value.expr, func(node ast.Node) bool {
		if expr, ok := node.(ast.Expr); ok && expr != ast.Unparen(a.value.expr) && isSame(r.objectOf(expr), &had) {
			needs = false
		}
		return needs
	})
	return needs
}

// standInFor gives all of a function's assignments to one field the same variable.
func (r fieldReader) standInFor(a assignment, g gift) *Object {
	key := fieldIn{g.done.body, g.field.object()}
	if r.standInsByField[key] == nil {
		r.standInsByField[key] = r.makeUpContent(g.field, typeName(r.Info.TypeOf(a.target)), g.done.body)
	}
	r.standIns[a.target] = r.standInsByField[key]
	return r.standIns[a.target]
}

// namedIn returns an assignment's object, unless that's a result that has no name but the target's.
func (c *collector) namedIn(a assignment, b *body) *Object {
	object := c.objectIn(a.value, c.Info.TypeOf(a.target))
	if object == nil {
		return nil
	}
	if v := c.variables[object.Variable]; c.isMadeUpIn(v, a.value.expr) {
		if !c.isSettledFetch(c.onlyValue(v), b) {
			return nil
		}
		return object
	}
	call, isCall := ast.Unparen(a.value.expr).(*ast.CallExpr)
	if !isCall || a.value.isElement || c.resultOf(call, a.value.index) != nil {
		return object
	}
	if !c.isSettledFetch(a.value, b) {
		return nil
	}

	// Only a variable can be joined with what a getter fetches, so one takes the field's place.
	c.keepers[call][a.value.index] = c.makeUp(c.helperName(call.Fun), c.Info.TypeOf(a.target), ownedCall{call, b}, a.value.index)
	return c.objectIn(a.value, nil)
}

func (c *collector) isSettledFetch(v value, b *body) bool {
	call, ok := ast.Unparen(v.expr).(*ast.CallExpr)
	return ok && !v.isElement && c.bodyOf(call.Fun) != nil && c.fetchedBy(ownedCall{call, b}, v.index).isSettled
}
