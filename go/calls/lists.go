package calls

import (
	"cmp"
	"go/ast"
	"go/constant"
	"go/token"
	"go/types"
	"slices"
)

// A list is a literal of a slice, an array or a map. Once it's joined, its elements are the objects that it's given.
type list struct {
	literal  *ast.CompositeLit
	owner    *body
	elements []part // each under its own index, and under "[]"
}

// noteList passes over a list of structs, since its elements are copies.
func (c *collector) noteList(literal *ast.CompositeLit, owner *body) {
	t := c.Info.TypeOf(literal)
	if t == nil || is[*types.Pointer](t) { // It's a struct whose & is left out.
		return
	}
	kind, isList := t.Underlying().(interface{ Elem() types.Type })
	if isList && mayHaveHabits(kind.Elem()) && !is[*types.Struct](kind.Elem()) {
		c.lists = append(c.lists, &list{literal: literal, owner: owner})
	}
}

// joinLists makes up a variable for each list that's given only objects, and gives that its elements.
func (c *collector) joinLists() {
	names := map[ast.Expr]string{}
	for _, a := range c.assignedInOrder {
		if name := c.nameIn(a.target); name != nil && !a.value.isElement {
			names[ast.Unparen(a.value.expr)] = name.Name
		}
	}
	lists := slices.DeleteFunc(c.lists, func(l *list) bool { return c.elementsOf(l) == nil })
	for _, l := range lists {
		holder := types.NewVar(l.literal.Pos(), nil, cmp.Or(names[l.literal], "list"), c.Info.TypeOf(l.literal))
		c.owners[holder] = l.owner
		c.listHolders[l.literal] = &Object{Variable: c.variableID(holder), TypeName: typeName(holder.Type())}
		c.listsByVariable[c.variableID(holder)] = l
	}
	c.forgetAnswers()
	c.dropUnsettledLists(lists)
	c.forgetAnswers()
	for _, l := range lists {
		if c.listHolders[l.literal] != nil {
			l.elements = c.elementsOf(l)
			c.nameElements(l, names[l.literal])
		}
	}
}

// dropUnsettledLists leaves a list as it was if an element is assigned, or if it's given an element of itself or
// of a later list. So it does if the list is returned, since its function's callers know only the list.
func (c *collector) dropUnsettledLists(lists []*list) {
	var dropped []*list
	for _, a := range c.assignedInOrder {
		if element, ok := a.target.(*ast.IndexExpr); ok {
			dropped = append(dropped, c.listOf(c.objectOf(element.X)))
		}
	}
	for _, l := range lists {
		holdsLater := slices.ContainsFunc(c.elementsOf(l), func(p part) bool {
			inner := c.listOf(p.object)
			return inner != nil && inner.literal.End() >= l.literal.End()
		})
		if holdsLater || c.returns(l.owner, c.listHolders[l.literal].Variable) {
			dropped = append(dropped, l)
		}
	}
	for _, l := range dropped {
		if l != nil {
			delete(c.listHolders, l.literal)
		}
	}
}

// isInList reports whether a variable is a list that may be joined, or goes through one's elements.
func (c *collector) isInList(v *types.Var) bool {
	literal, ok := c.definitionOf(c.onlyValue(v).expr).(*ast.CompositeLit)
	return ok && !is[*types.Struct](c.Info.TypeOf(literal)) && c.elementsOf(&list{literal: literal, owner: c.bodyAt(literal.Pos())}) != nil
}

// listOf returns the list that an object is, or is inside, or else nil.
func (c *collector) listOf(object *Object) *list {
	if object == nil {
		return nil
	}
	return c.listsByVariable[object.Variable]
}

// elementsOf returns nil unless each of a literal's elements is an object.
func (c *collector) elementsOf(l *list) (elements []part) {
	isSeen := map[Object]bool{}
	next := constant.MakeInt64(0)
	for _, element := range l.literal.Elts {
		index := next
		if keyed, ok := element.(*ast.KeyValueExpr); ok {
			index, element = c.Info.Types[keyed.Key].Value, keyed.Value
		}
		object := c.objectOf(element)
		if object == nil {
			object = c.benchIn(l, element)
		}
		if object == nil || index == nil {
			return nil
		}
		elements = append(elements, part{"[" + index.ExactString() + "]", object})
		if !isSeen[*object] {
			elements, isSeen[*object] = append(elements, part{"[]", object}), true
		}
		if index.Kind() == constant.Int {
			next = constant.BinaryOp(index, token.ADD, constant.MakeInt64(1))
		}
	}
	return elements
}

// nameElements has a helper's result go by its place in a list's variable, if it has no other name.
func (c *collector) nameElements(l *list, name string) {
	for _, p := range l.elements {
		if object := c.underName(*p.object); name != "" && p.path != "[]" && object.Path == "" && c.isMadeUp(object) {
			c.Variables[object.Variable].Name = name + p.path
		}
	}
}

// throughList takes a binding to a joined list, or to something in one, and returns those to its elements.
// The binding stands as well, unless they take its place.
func (c *collector) throughList(b Binding, now moment) (bindings []Binding, isReplaced bool) {
	l := c.listOf(&b.Outer)
	if l == nil {
		return nil, false
	}
	for _, p := range l.elements {
		next := b.to(*p.object)
		if b.Outer.Path == "" {
			next.Inner.Path += p.path
		} else if rest, ok := cutPath(b.Outer.Path, p.path); !ok {
			continue
		} else if rest != "" {
			next.Outer = c.follow(*p.object, rest, now)
			next.Outer.TypeName = b.Outer.TypeName
		}
		bindings = append(bindings, next)
	}
	return bindings, b.Outer.Path != "" && bindings != nil
}
