package calls

import (
	"go/ast"
	"go/types"
	"slices"
)

// hasHad reports whether a field has had an object, at its function's start or since.
func (c *collector) hasHad(f field, object *Object, now moment) bool {
	own := f.object()
	if isSame(object, &own) || isSame(object, c.builtInto(own.Variable)[own.Path]) {
		return true
	}
	for ; now.body != nil; now = now.body.runsAt {
		if slices.ContainsFunc(now.body.holdings[own], func(h holding) bool {
			return isSame(h.object, object) && h.since.compare(now) <= 0
		}) {
			return true
		}
	}
	return false
}

// putBack has a field hold an earlier object again. That lasts past a branch, since the field's loss is no longer sure.
func (c *collector) putBack(g gift) {
	b := g.done.body
	g.certainty = sure
	if untyped(*g.object) == c.contentOf(g.field, g.done) {
		if b.outer == nil && b.lastGift[g.field.object()] == nil {
			return // It has never lost it. A closure may yet be run when it has.
		}
		g.certainty = c.holdingAt(g.field.object(), g.done).certainty
	}
	c.record(g)
	c.hold(g.field.object(), holding{g.object, g.certainty, g.done, b.reachOf(g.done.at)})
}

// savedIn returns an assignment's object. A variable that's assigned more than once has what it was last given.
func (c *collector) savedIn(a assignment, b *body) *Object {
	name, _ := ast.Unparen(a.value.expr).(*ast.Ident)
	if v, ok := c.Info.Uses[name].(*types.Var); ok && len(c.assignments[v]) > 1 {
		for _, earlier := range slices.Backward(b.assignments) {
			if earlier.end < a.end && c.Info.ObjectOf(c.nameIn(earlier.target)) == v {
				return c.objectIn(earlier.value, v.Type())
			}
		}
	}
	return c.objectIn(a.value, c.Info.TypeOf(a.target))
}

// putBackWhole reports whether a struct is assigned a copy of itself, and if so gives it that copy's parts.
func (c *collector) putBackWhole(holder Object, a assignment, now moment) bool {
	saved := c.objectIn(a.value, nil)
	if saved == nil || !isSame(saved, &holder) && !isSame(c.copiedBy(c.onlyValue(c.variables[saved.Variable])), &holder) {
		return false
	}
	for _, p := range c.ownParts(untyped(*saved), now) {
		if f := (field{holder, p.path}); c.hasHad(f, p.object, now) {
			c.putBack(gift{field: f, object: p.object, done: now})
		}
	}
	return true
}

// restorersOf lists, for each of a function's results, the settings of any closure that it returns there.
func (r fieldReader) restorersOf(b *body) [][]gift {
	all := make([][]gift, b.signature.Results().Len())
	for index := range all {
		if !is[*types.Signature](b.signature.Results().At(index).Type()) {
			continue
		}
		for _, v := range r.returned(b, index) {
			if closure := r.bodyOf(v.expr); closure != nil && closure.outer == b {
				r.read(closure)
				all[index] = append(all[index], closure.settings...)
			} else {
				all[index] = append(all[index], r.restoredBy(v)...)
			}
		}
	}
	return all
}

// restoredBy returns what a function puts in fields, if it's one that a helper returned.
func (c *collector) restoredBy(function value) (gifts []gift) {
	if v, ok := c.Info.ObjectOf(c.nameIn(function.expr)).(*types.Var); ok {
		function = c.onlyValue(v)
	}
	call, isCall := ast.Unparen(function.expr).(*ast.CallExpr)
	if !isCall || function.isElement {
		return nil
	}
	maker := c.bodyOf(call.Fun)
	if maker == nil || function.index >= len(maker.restorers) {
		return nil
	}
	for _, s := range maker.restorers[function.index] {
		holder, object := c.knownToCaller(call, maker, &s.holder), c.knownToCaller(call, maker, s.object)
		if holder == nil || object == nil || isTooDeep(holder.Path) {
			continue
		}
		if g := (gift{field: field{*holder, s.name}, object: object}); !slices.ContainsFunc(gifts, g.isForSameField) {
			gifts = append(gifts, g)
		}
	}
	return gifts
}
