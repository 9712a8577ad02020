package calls

import (
	"go/ast"
	"slices"
)

// A loan is what a wrapper has in one of its caller's fields while it runs their work. The inner side of each
// binding has only a path, which starts at the field.
type loan struct {
	field    Object
	bindings []Binding
}

// noteLending finds the fields that a wrapper may have changed by the time that it runs its work. Any closure that
// it's handed borrows them.
func (r fieldReader) noteLending(wrapper *body, call *ast.CallExpr, now moment) {
	for _, inner := range wrapper.lentFields {
		holder := r.knownToCaller(call, wrapper, &inner.holder)
		if holder == nil {
			continue
		}
		lent := field{*holder, inner.name}
		r.lend(lent, now.body)
		for _, arg := range call.Args {
			if closure := r.bodyOf(arg); closure != nil && closure.outer == now.body && !r.isRead[closure] {
				r.borrow(lent, closure)
			}
		}
	}
}

// borrow has a closure go by a field's own name, since only each of its runs can tell what's in that.
func (c *collector) borrow(f field, closure *body) {
	if closure.holdings[f.object()] == nil {
		closure.borrowedFields = append(closure.borrowedFields, f)
		c.hold(f.object(), holding{since: closure.start(), within: stretchOf(closure.block)})
	}
}

func (c *collector) lend(f field, b *body) {
	if b.takesWork() && c.isCallers(f, b) && !slices.Contains(b.lentFields, f) && b.mayHave(len(b.lentFields)) {
		b.lentFields = append(b.lentFields, f)
	}
}

func (b *body) takesWork() bool {
	for i := range b.signature.Params().Len() {
		if takesFunctions(b.signature, i) {
			return true
		}
	}
	return false
}

// bindLoans shows some work what's in its objects' fields, when it's run at a moment inside some wrappers.
func (c *collector) bindLoans(f *frame, in view, now moment) {
	borrowed, outside := f.body.borrowedFields, view{f.origin, f.body.runsAt}
	if f.body.uses > 1 && f.body.outer == now.body {
		borrowed, outside.moment = slices.Clip(borrowed), now
		for _, g := range now.body.gifts {
			if g == now.body.lastGift[g.field.object()] && f.body.holdings[g.field.object()] == nil {
				borrowed = append(borrowed, g.field) // It's first given something after the closure's first use.
			}
		}
	}
	for _, field := range borrowed {
		f.loans = append(f.loans, c.loansOf(field, outside)...)
	}
	f.loans = append(f.loans, c.loansIn(in)...)
	for _, l := range f.loans {
		if v := c.variables[l.field.Variable]; c.owners[v] == nil && !bindsWhole(f.captured, Object{Variable: l.field.Variable}) {
			f.captured = append(f.captured, Binding{Inner: Object{Variable: l.field.Variable}, Outer: *c.objectNamed(v)})
		}
		f.bindings, f.captured = l.putIn(f.bindings), l.putIn(f.captured)
	}
}

// loansIn lists the loans of each wrapper in a scope, from the outermost.
func (c *collector) loansIn(in view) (loans []loan) {
	if len(in.scope) == 0 {
		return nil
	}
	wrapper, outer := in.scope[0], in.scope[1:]
	loans = c.loansIn(view{outer, wrapper.calledAt})
	for _, l := range wrapper.loans { // It's work itself.
		for _, field := range c.fieldsIn(outer, l.field) {
			seen := loan{field: field}
			for _, b := range l.bindings {
				seen.bindings = append(seen.bindings, c.bindingsIn(outer, b)...)
			}
			loans = append(loans, seen)
		}
	}
	for _, lent := range wrapper.body.lentFields {
		if in.body == wrapper.body && in.body.holdingAt(lent.object(), in.moment) != nil {
			loans = append(loans, c.loansOf(lent, in)...)
		}
	}
	return loans
}

// loansOf returns what a field has at a moment of some scope, by the names outside that.
func (c *collector) loansOf(f field, in view) (loans []loan) {
	object := c.holdingAt(f.object(), in.moment).object
	if object == nil {
		return nil
	}
	for _, field := range c.fieldsIn(in.scope, f.object()) {
		loans = append(loans, loan{field, c.withParts(Binding{Inner: Object{Variable: noVariable}, Outer: *object, IsImplied: true}, in)})
	}
	return loans
}

// fieldsIn is like objectsIn, but gives the field itself and not what it holds.
func (c *collector) fieldsIn(in scope, f Object) (fields []Object) {
	holder := holderOf(f)
	for _, outer := range c.objectsIn(view{scope: in}, holder, Methods{}) {
		fields = append(fields, field{outer, f.Path[len(holder.Path):]}.object())
	}
	return fields
}

// putIn returns some bindings, with the loan's in place of any that they had for its field.
func (l loan) putIn(bindings []Binding) []Binding {
	all := slices.Clone(bindings)
	for _, b := range bindings {
		rest, isInside := cutPath(l.field.Path, b.Outer.Path)
		if !isInside || rest == "" || b.Outer.Variable != l.field.Variable {
			continue
		}
		path := b.Inner.Path + rest
		all = slices.DeleteFunc(all, func(old Binding) bool {
			_, isUnder := cutPath(old.Inner.Path, path)
			return isUnder && old.Inner.Variable == b.Inner.Variable
		})
		for _, lent := range l.bindings {
			lent.Inner = Object{Variable: b.Inner.Variable, Path: path + lent.Inner.Path}
			all = append(all, lent)
		}
	}
	return all
}
