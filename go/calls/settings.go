package calls

import (
	"cmp"
	"go/ast"
	"go/types"
	"slices"
)

// settingsOf lists the gifts that outlast a function: what it leaves in its callers' fields, and then what's in the
// fields of any of those objects that are its own.
func (c *collector) settingsOf(b *body) []gift {
	settings := c.lastGifts(b)
	paths := map[Object]string{} // by which the callers reach each of its own objects
	for i := 0; i < len(settings) && b.mayHave(len(settings)); i++ {
		s := settings[i]
		if s.object == nil || !c.isLocal(*s.object, b) || paths[untyped(*s.object)] != "" {
			continue
		}
		path := cmp.Or(paths[untyped(s.holder)], s.holder.Path) + s.name
		paths[untyped(*s.object)] = path
		for _, p := range c.ownParts(untyped(*s.object), b.exit()) {
			if !isTooDeep(path+p.path) && !isTooDeep(p.object.Path) {
				settings = append(settings, gift{field: field{*s.object, p.path}, object: c.fetched(p.object, b), certainty: s.certainty})
			}
		}
	}
	return settings
}

// lastGifts lists what a function leaves in each of its callers' fields that it gives something.
func (c *collector) lastGifts(b *body) (gifts []gift) {
	for _, g := range b.gifts {
		own := g.field.object()
		if g != b.lastGift[own] || !c.isCallers(g.field, b) || !b.mayHave(len(gifts)) {
			continue
		}
		g := *g
		if last := b.holdingAt(own, b.exit()); last != nil {
			g.object, g.certainty = last.object, last.certainty
		}
		if g.object = c.fetched(g.object, b); g.object != nil && isTooDeep(g.object.Path) {
			g.object = nil
		}
		isRestorer := b.outer != nil && !slices.ContainsFunc(b.gifts, func(other *gift) bool {
			return other.isForSameField(g) && !isSame(other.object, g.object)
		})
		if isRestorer || !isSame(g.object, &own) { // A closure may be run when the field has lost its own.
			gifts = append(gifts, g)
		}
	}
	return gifts
}

// isCallers reports whether a function's callers see what it puts in a field.
func (c *collector) isCallers(f field, b *body) bool {
	v := c.variables[f.holder.Variable]
	if lost := b.holdingAt(untyped(f.holder), b.exit()); lost != nil && lost.object == nil || isTooDeep(f.object().Path) {
		return false // Its struct isn't the one that they know by that name.
	}
	return c.owners[v] != b || b.takes(v) && len(c.assignments[v]) == 1 && !isInsideValue(v.Type(), f.holder.Path)
}

// isInsideValue reports whether a path stays inside a struct's own memory, which a call copies.
func isInsideValue(t types.Type, path string) bool {
	fields, isStruct := t.Underlying().(*types.Struct)
	for i := 0; isStruct && i < fields.NumFields(); i++ {
		if rest, ok := cutPath(path, "."+fields.Field(i).Name()); ok {
			return isInsideValue(fields.Field(i).Type(), rest)
		}
	}
	return isStruct && path == ""
}

// fetched looks behind a function's variable for what a getter gave it, since its callers may know that.
func (c *collector) fetched(object *Object, b *body) *Object {
	if object == nil || !c.isLocal(*object, b) {
		return object
	}
	v := c.onlyValue(c.variables[object.Variable])
	if !c.isSettledFetch(v, b) {
		return object
	}
	whole := c.fetchedBy(ownedCall{ast.Unparen(v.expr).(*ast.CallExpr), b}, v.index).object
	return &Object{whole.Variable, whole.Path + object.Path, object.TypeName}
}

// A receipt has the caller's name for each object that one call leaves in a field, and that had none before.
type receipt map[Object]Object

func (names receipt) nameFor(object Object) *Object {
	for _, path := range append(pathsTo(object.Path), object.Path) {
		if outer, ok := names[Object{Variable: object.Variable, Path: path}]; ok {
			return &Object{outer.Variable, outer.Path + object.Path[len(path):], object.TypeName}
		}
	}
	return nil
}

// takeOver reads a call as if its caller had made the helper's settings itself. Work may run once, or not at all.
func (c *collector) takeOver(helper *body, call *ast.CallExpr, now moment, isWork bool) {
	if len(helper.settings) == 0 {
		return
	}
	arguments := c.arguments(c.targetOf(call))
	names := receipt{}
	nameOf := func(object Object) *Object {
		return cmp.Or(c.outside(helper, object, arguments, now), names.nameFor(object))
	}
	settings := slices.Clone(helper.settings)
	for i := 0; i < len(settings); i++ {
		s := settings[i]
		holder := nameOf(s.holder)
		if holder == nil {
			continue
		}
		g := gift{field: field{*holder, s.name}, certainty: s.certainty, done: now.next(), isByWork: isWork}
		if isWork {
			g.certainty = ifNeeded
		}
		if s.object != nil {
			g.object = nameOf(*s.object)
		}
		if s.object != nil && g.object == nil {
			if c.getsOtherName(*holder, now.body) {
				continue
			}
			g.object = c.receive(*s.object, g, helper, call)
			names[untyped(*s.object)] = *g.object
			for _, b := range arguments { // A temporary keeps its parts.
				if rest, ok := cutPath(b.Inner.Path, s.object.Path); ok && rest != "" && b.Inner.Variable == s.object.Variable {
					settings = append(settings, gift{field: field{*s.object, rest}, object: &b.Inner})
				}
			}
		} else if g.object != nil {
			c.noteNaming(g, call, arguments)
		}
		switch {
		case s.certainty != ifNeeded && c.hasHad(g.field, g.object, now):
			c.putBack(g)
		case g.object == nil || untyped(*g.object) != c.contentOf(g.field, g.done):
			c.give(g)
		}
	}
	c.receipts[call] = names
}

// getsOtherName reports whether a struct is yet to be joined with a list's element or with what a getter fetches.
// Its other name wouldn't show what's in its fields.
func (c *collector) getsOtherName(holder Object, b *body) bool {
	v := c.variables[holder.Variable]
	return c.isInList(v) || c.isSettledFetch(c.onlyValue(v), b)
}

// receive names a helper's own object. Where the field may keep what it has, the two are taken for one.
func (c *collector) receive(object Object, g gift, helper *body, call *ast.CallExpr) *Object {
	g.object = &object
	had, certainty := c.holdingAt(g.field.object(), g.done), c.certaintyOf(g)
	if certainty == ifNeeded || had.object != nil && (g.certainty != sure || certainty != sure && had.certainty != sure) {
		content := c.contentOf(g.field, g.done)
		return &Object{content.Variable, content.Path, object.TypeName}
	}
	for index := range helper.signature.Results().Len() { // It may be returned as well.
		for _, v := range c.returned(helper, index) {
			path, isReturned := homesOf(c.wholeAndParts(v)).pathOf(object)
			if keeper := c.newResult(call, index); isReturned && keeper != nil && !c.isContent[object.Variable] {
				return &Object{keeper.Variable, keeper.Path + path, object.TypeName}
			}
		}
	}
	return c.makeUpContent(g.field, object.TypeName, g.done.body)
}

// noteNaming records whether the caller names an object that its helper puts in a field, and how.
func (c *collector) noteNaming(g gift, call *ast.CallExpr, arguments []Binding) {
	if !slices.ContainsFunc(arguments, func(b Binding) bool { return isSame(&b.Outer, g.object) }) {
		g.done.body.isImplied[untyped(*g.object)] = true
	} else if g.object.Path == "" && g.object.Variable != g.holder.Variable && c.isMadeUpIn(c.variables[g.object.Variable], call) {
		c.contents = append(c.contents, content{g.object.Variable, g.field.object()})
	}
}

// bindSettings binds the objects that a helper makes and leaves in its caller's fields. Those that the caller has no
// name for, as after a call through a function value, go by the fields' names.
func (c *collector) bindSettings(f *frame, call *ast.CallExpr, in scope) {
	if len(f.body.settings) == 0 {
		return
	}
	names := c.receipts[call]
	isBound := map[Object]bool{}
	for _, b := range f.bindings {
		isBound[untyped(b.Inner)] = true
	}
	for _, s := range f.body.settings {
		if s.object == nil {
			continue
		}
		inner := c.underName(*s.object)
		if c.owners[c.variables[inner.Variable]] != f.body || isBound[untyped(inner)] {
			continue
		}
		isBound[untyped(inner)] = true
		if outer := names.nameFor(*s.object); outer != nil {
			f.bindings = append(f.bindings, c.bindingsIn(in, Binding{Inner: inner, Outer: *outer, IsImplied: true})...)
		} else {
			for _, holder := range c.objectsIn(view{scope: scope{f}}, s.holder, Methods{}) {
				outer := field{holder, s.name}.object()
				if f.body.isRecursing() { // It does its caller's job.
					outer = c.underName(c.contentOf(field{holder, s.name}, f.caller.exit()))
				}
				outer.TypeName = s.object.TypeName
				f.bindings = append(f.bindings, Binding{Inner: inner, Outer: outer, IsImplied: true})
			}
		}
	}
}
