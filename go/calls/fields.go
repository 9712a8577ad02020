package calls

import (
	"go/ast"
	"go/types"
	"slices"
)

// A field is one field of an object, or with no name all of them, as *b = other gives.
type field struct {
	holder Object
	name   string // as in ".fx"
}

func (f field) object() Object {
	return Object{Variable: f.holder.Variable, Path: f.holder.Path + f.name}
}

func untyped(object Object) Object { return Object{Variable: object.Variable, Path: object.Path} }

func isSame(a, b *Object) bool { return a != nil && b != nil && untyped(*a) == untyped(*b) }

// fieldAt returns the field that an assignment's target is, if it's one.
func (c *collector) fieldAt(target ast.Expr) (field, bool) {
	var holder *Object
	var name string
	switch target := target.(type) {
	case *ast.StarExpr:
		holder = c.objectOf(target.X)
	case *ast.SelectorExpr:
		if selection := c.Info.Selections[target]; selection != nil {
			embedded := selection.Index()[:len(selection.Index())-1]
			holder, name = c.fieldOf(target.X, embedded), "."+target.Sel.Name
		}
	}
	if holder == nil {
		return field{}, false
	}
	return field{*holder, name}, true
}

// mayGiveObject is false for nil, which only clears a field.
func (c *collector) mayGiveObject(a assignment) bool {
	return !isPlain(c.Info.TypeOf(a.target)) && !c.Info.Types[a.value.expr].IsNil()
}

func (c *collector) fieldGivenBy(a assignment) (field, bool) {
	if !c.mayGiveObject(a) {
		return field{}, false
	}
	return c.fieldAt(a.target)
}

// A fieldReader works out what each function's fields hold at each moment.
type fieldReader struct {
	*collector
	isRepeated      map[ast.Expr]bool // the targets whose function assigns that field more than once
	isRead          map[*body]bool
	standInsByField map[fieldIn]*Object
}

type fieldIn struct {
	body  *body
	field Object
}

func (c *collector) readFields() {
	for _, b := range c.bodies {
		c.noteOwnChanges(b)
	}
	r := fieldReader{c, c.repeatedTargets(), map[*body]bool{}, map[fieldIn]*Object{}}
	c.forgetAnswers()
	for _, b := range c.bodies {
		r.read(b)
	}
}

// repeatedTargets counts a closure's assignments for the functions around it too.
func (c *collector) repeatedTargets() map[ast.Expr]bool {
	counts, keys := map[fieldIn]int{}, map[ast.Expr]fieldIn{}
	for _, b := range c.bodies {
		for _, a := range b.assignments {
			if given, ok := c.fieldGivenBy(a); ok {
				keys[a.target] = fieldIn{b, given.object()}
				for outer := b; outer != nil; outer = outer.outer {
					counts[fieldIn{outer, given.object()}]++
				}
			}
		}
	}
	isRepeated := map[ast.Expr]bool{}
	for target, k := range keys {
		isRepeated[target] = counts[k] > 1
	}
	return isRepeated
}

// read goes in the order that things run, and reads each helper first, since a value may depend on earlier ones.
func (r fieldReader) read(b *body) {
	if b == nil || r.isRead[b] {
		return
	}
	r.isRead[b] = true
	r.noteHelpersChanges(b)
	type action struct {
		done moment
		read func()
	}
	var actions []action
	for _, call := range b.calls {
		now := b.momentOf(call)
		if r.isCleanup(call) {
			now.phase = amongCleanups
		}
		actions = append(actions, action{now.next(), func() { r.readCall(call, now) }})
	}
	for _, a := range b.assignments {
		now := moment{b, inOrder, a.end}
		actions = append(actions, action{now, func() { r.readAssignment(a, now) }})
	}
	slices.SortStableFunc(actions, func(x, y action) int { return x.done.compare(y.done) })
	for _, a := range actions {
		a.read()
	}
	b.settings = r.settingsOf(b)
}

// readCall takes over the settings of a call's helper. A closure that it's handed runs then, if at all.
func (r fieldReader) readCall(call *ast.CallExpr, now moment) {
	for i, expr := range append([]ast.Expr{call.Fun}, call.Args...) {
		helper := r.bodyOf(expr)
		if helper == nil || i > 0 && helper.outer == nil {
			continue
		}
		if helper.outer == now.body && !r.isRead[helper] {
			helper.runsAt = now
		}
		r.read(helper)
		if i == 0 {
			r.takeOver(helper, call, now, false)
		} else {
			r.takeOver(helper, &ast.CallExpr{Fun: expr}, now, true)
		}
	}
}

func (r fieldReader) readAssignment(a assignment, now moment) {
	given, isField := r.fieldGivenBy(a)
	if v, ok := r.Info.ObjectOf(r.nameIn(a.target)).(*types.Var); ok && len(r.assignments[v]) > 1 {
		given, isField = field{holder: Object{Variable: r.variableID(v)}}, true
	}
	if !isField {
		return
	}
	if given.name == "" { // It's another struct from here on.
		if r.fieldNames[given.object()] != nil {
			r.hold(given.object(), holding{since: now, within: now.body.branchAt(now.at)})
		}
		return
	}
	g := gift{field: given, object: r.namedIn(a, now.body), done: now}
	isKept := g.object != nil && untyped(*g.object) == r.contentOf(given, now)
	isOwnList := is[*types.Slice](r.Info.TypeOf(a.target)) && (g.object == nil || r.isLocal(*g.object, now.body))
	if isKept || isOwnList && !r.startsEmpty(given, now.body) { // A list may be the same one, grown or cut.
		return
	}
	if r.isRepeated[a.target] {
		g.object = nil
	}
	r.isJoined[a.target] = g.object != nil
	if g.object == nil && r.needsStandIn(a, g) {
		g.object = r.standInFor(a, g)
	}
	r.give(g)
	if !r.isJoined[a.target] && !r.isRepeated[a.target] {
		for _, p := range r.partsBuilt(a.value) {
			if p.object != nil {
				r.give(gift{field: field{r.contentOf(given, now), p.path}, object: p.object, done: now})
			}
		}
	}
}

// needsStandIn reports whether an assignment that isn't joined surely takes the place of an object of the callers'.
// They'd take the field's own name for that one. What's made from the old object may well be a wrapper of it.
func (r fieldReader) needsStandIn(a assignment, g gift) bool {
	t, had := r.Info.TypeOf(a.target), r.contentOf(g.field, g.done)
	if !isReference(t) || a.value.expr == nil || r.isLocal(g.holder, g.done.body) || r.certaintyOf(g) != sure {
		return false
	}
	needs := true
	ast.Inspect(a.value.expr, func(node ast.Node) bool {
		if expr, ok := node.(ast.Expr); ok && expr != ast.Unparen(a.value.expr) && isSame(r.objectOf(expr), &had) {
			needs = false
		}
		return needs
	})
	return needs
}

// standInFor gives all of a function's assignments to one field the same variable.
func (r fieldReader) standInFor(a assignment, g gift) *Object {
	key := fieldIn{g.done.body, g.field.object()}
	if r.standInsByField[key] == nil {
		r.standInsByField[key] = r.makeUpContent(g.field, typeName(r.Info.TypeOf(a.target)), g.done.body)
	}
	r.standIns[a.target] = r.standInsByField[key]
	return r.standIns[a.target]
}

// namedIn returns an assignment's object, unless that's a result that has no name but the target's.
func (c *collector) namedIn(a assignment, b *body) *Object {
	object := c.objectIn(a.value, c.Info.TypeOf(a.target))
	if object == nil {
		return nil
	}
	if v := c.variables[object.Variable]; c.isMadeUpIn(v, a.value.expr) {
		if !c.isSettledFetch(c.onlyValue(v), b) {
			return nil
		}
		return object
	}
	call, isCall := ast.Unparen(a.value.expr).(*ast.CallExpr)
	if !isCall || a.value.isElement || c.resultOf(call, a.value.index) != nil {
		return object
	}
	if !c.isSettledFetch(a.value, b) {
		return nil
	}

	// Only a variable can be joined with what a getter fetches, so one takes the field's place.
	c.keepers[call][a.value.index] = c.makeUp(c.helperName(call.Fun), c.Info.TypeOf(a.target), ownedCall{call, b}, a.value.index)
	return c.objectIn(a.value, nil)
}

func (c *collector) isSettledFetch(v value, b *body) bool {
	call, ok := ast.Unparen(v.expr).(*ast.CallExpr)
	return ok && !v.isElement && c.bodyOf(call.Fun) != nil && c.fetchedBy(ownedCall{call, b}, v.index).isSettled
}
