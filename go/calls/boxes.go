package calls

import (
	"cmp"
	"go/ast"
	"go/token"
	"go/types"
	"slices"
	"strings"
)

// An interface that holds a named object is a second name for it. Any other has one more part, at this path, which
// is a marker for the type that it holds. That's followed through constructors and setters as the other parts are.
const markerPath = ".(type)"

func isMarker(p part) bool { return strings.HasSuffix(p.path, markerPath) }

// markerFor returns the part for a value of some type that's put in a slot, or nothing unless that's an interface.
func (c *collector) markerFor(t, slot types.Type) []part {
	if !isAbstract(slot) || isError(slot) || !isConcrete(t) || len(c.methodsOf(t)) == 0 {
		return nil
	}
	if t = pointee(t); c.markers[t] == nil {
		c.markers[t] = &Object{Variable: c.variableID(types.NewVar(token.NoPos, nil, "", t))}
		c.markedTypes[c.markers[t].Variable] = t
	}
	return []part{{markerPath, c.markers[t]}}
}

// partsBoxed is like partsBuilt, for a value that's put in a slot of some type.
func (c *collector) partsBoxed(v value, slot types.Type) []part {
	return append(c.partsBuilt(v), c.markerFor(c.typeOf(v), slot)...)
}

// typeOf returns the type that a value has before it's converted to an interface, or nil.
func (c *collector) typeOf(v value) types.Type {
	if all := typesIn(c.Info.TypeOf(c.unboxed(v.expr))); v.index < len(all) && !v.isElement {
		return all[v.index]
	}
	return nil
}

// typeGiven is the same, but looks behind an interface that's a second name.
func (c *collector) typeGiven(v value) types.Type {
	if object := c.objectIn(v, nil); object != nil && !isConcrete(c.typeOf(v)) {
		return c.declaredType(*object)
	}
	return c.typeOf(v)
}

// heldType returns the type that an interface is marked as holding at a moment, or nil.
func (c *collector) heldType(object Object, now moment) types.Type {
	marker := c.holdingAt(field{object, markerPath}.object(), now).object
	if marker == nil {
		return nil
	}
	return c.markedTypes[marker.Variable]
}

// An input is what a call passes for one of a helper's variables, or for an element of it.
type input struct {
	inner  Object
	expr   ast.Expr // This is nil for a receiver.
	object *Object
	parts  []part // if it's a temporary
}

// withTemporaries makes up an object for each input that has none, if that would tell the helper what an interface
// holds. Its caller isn't judged for that object.
func (c *collector) withTemporaries(inputs []input, argsOwner, receiverOwner *body) []input {
	made := map[ast.Expr]*Object{}
	for i, in := range inputs {
		if in.object != nil || !slices.ContainsFunc(in.parts, isMarker) && c.slotsIn(in.inner) == nil {
			continue
		}
		owner := argsOwner
		if in.expr == nil {
			owner = receiverOwner
		}
		if made[in.expr] == nil {
			made[in.expr] = c.makeUpTemporary(c.typeOf(value{expr: in.expr}), c.declaredType(in.inner), in.parts, owner)
		}
		inputs[i].object, inputs[i].parts = made[in.expr], nil
	}
	return inputs
}

// makeUpTemporary is for a value that's put in a slot. Its own type t may be nil.
func (c *collector) makeUpTemporary(t, slot types.Type, parts []part, owner *body) *Object {
	v := types.NewVar(token.NoPos, nil, "", cmp.Or(t, slot))
	c.owners[v] = owner
	id := c.variableID(v)
	c.Variables[id].IsTemporary = true
	c.build(id, parts)
	return &Object{Variable: id, TypeName: typeName(slot)}
}
