package calls

import (
	"go/ast"
	"go/types"
	"slices"
)

// noteIndex records a constant index into a list whose elements' type depends on a type parameter.
func (c *collector) noteIndex(expr *ast.IndexExpr) {
	index, t := c.Info.Types[expr.Index].Value, c.Info.TypeOf(expr)
	if index == nil || t == nil || !isGeneric(t) {
		return
	}
	if step := "[" + index.ExactString() + "]"; !slices.Contains(c.genericIndexes, step) {
		c.genericIndexes = append(c.genericIndexes, step)
	}
}

// isGeneric reports whether a type is a type parameter, or is a list or an instance that's built on one.
func isGeneric(t types.Type) bool {
	switch t := types.Unalias(t).(type) {
	case *types.TypeParam:
		return true
	case *types.Named:
		for i := range t.TypeArgs().Len() {
			if isGeneric(t.TypeArgs().At(i)) {
				return true
			}
		}
	case *types.Struct:
		for i := range t.NumFields() {
			if isGeneric(t.Field(i).Type()) {
				return true
			}
		}
	case interface{ Elem() types.Type }:
		return isGeneric(t.Elem())
	}
	return false
}

// slotsIn lists the paths inside a helper's input that have a type parameter for their type, from the nearest. It
// doesn't go round a type that holds itself.
func (c *collector) slotsIn(input Object) (slots []string) {
	type visit struct {
		path  string
		trail []types.Type
	}
	whole := c.declaredType(input)
	if whole == nil || !isGeneric(whole) {
		return nil
	}
	if known, ok := c.slots[input]; ok {
		return known
	}
	helper := c.owners[c.variables[input.Variable]]
	pending := []visit{{"", []types.Type{whole}}}
	for i := 0; i < len(pending) && helper.mayHave(i); i++ {
		trail := pending[i].trail
		holder := trail[len(trail)-1]
		if _, isSlot := pointee(holder).(*types.TypeParam); isSlot && i > 0 {
			slots = append(slots, pending[i].path)
		}
		for _, step := range c.stepsInto(holder) {
			t, path := typeInside(holder, step), pending[i].path+step
			isRepeated := slices.ContainsFunc(trail, func(outer types.Type) bool { return types.Identical(t, outer) })
			if t != nil && isGeneric(t) && !isRepeated && !isTooDeep(path) {
				pending = append(pending, visit{path, append(slices.Clip(trail), t)})
			}
		}
	}
	c.slots[input] = slots
	return slots
}

func (c *collector) stepsInto(t types.Type) (steps []string) {
	fields, isStruct := shapeOf(t).(*types.Struct)
	if !isStruct {
		return append([]string{"[]"}, c.genericIndexes...)
	}
	for i := range fields.NumFields() {
		steps = append(steps, "."+fields.Field(i).Name())
	}
	return steps
}

// bindSlots binds what's in a generic list or struct, so that it keeps the type that the caller has for it.
func (c *collector) bindSlots(b Binding, in view) (bindings []Binding) {
	for _, path := range c.slotsIn(b.Inner) {
		if t := typeAt(c.declaredType(b.Outer), path); t != nil && len(c.methodsOf(t)) > 0 {
			inner := Object{Variable: b.Inner.Variable, Path: b.Inner.Path + path}
			outer := c.followTo(b.Outer, path, t, in.moment)
			bindings = append(bindings, c.bindingsAt(in, Binding{Inner: inner, Outer: *outer, IsImplied: true})...)
		}
	}
	return bindings
}
