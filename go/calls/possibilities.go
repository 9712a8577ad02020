package calls

import (
	"go/ast"
	"go/types"
	"slices"
)

type Possibility struct {
	Object       Object
	HasOtherName bool
}

// A choice is the types that an interface may be given, in any branch and at any time.
type choice struct {
	types        []types.Type
	hasOtherName bool // Some of its values aren't new.
}

func (c choice) or(other choice) choice {
	all := slices.Clip(c.types)
	for _, t := range other.types {
		if !slices.Contains(all, t) {
			all = append(all, t)
		}
	}
	return choice{all, c.hasOtherName || other.hasOtherName}
}

// A chooser follows the values that aren't joined with an interface, or with the elements of a list of them.
type chooser struct {
	*collector
	stored  map[*types.Var][]value // in a list's elements
	choices map[*types.Var]choice  // for variables and results
}

func (c *collector) possibilities() (all []Possibility) {
	ch := chooser{c, map[*types.Var][]value{}, map[*types.Var]choice{}}
	for _, a := range c.assignedInOrder {
		if element, ok := a.target.(*ast.IndexExpr); ok {
			v, _ := c.Info.Uses[c.nameIn(element.X)].(*types.Var)
			ch.stored[v] = append(ch.stored[v], a.value)
		}
	}
	for id, v := range c.variables {
		object, t := c.underName(Object{Variable: id}), v.Type()
		if !isAbstract(t) {
			object.Path, t = object.Path+"[]", typeInside(t, "[]")
		}
		if !isAbstract(t) || isError(t) {
			continue
		}
		found := ch.among(v, c.assignments[v])
		for _, possible := range found.types {
			object.TypeName = typeName(possible)
			all = append(all, Possibility{object, found.hasOtherName})
		}
	}
	return all
}

func (ch chooser) among(v *types.Var, values []value) choice {
	found, known := ch.choices[v]
	if !known {
		ch.choices[v] = choice{} // One that's given itself ends the search.
		for _, given := range slices.Concat(values, ch.stored[v]) {
			found = found.or(ch.of(given))
		}
		ch.choices[v] = found
	}
	return found
}

// of takes a list for its elements.
func (ch chooser) of(v value) (found choice) {
	v.expr = ch.unboxed(v.expr)
	t := ch.typeOf(value{expr: v.expr, index: v.index})
	if isConcrete(t) && !isAbstract(typeInside(t, "[]")) {
		if v.isElement {
			t = typeInside(t, "[]")
		}
		if t == nil || len(ch.methodsOf(t)) == 0 {
			return choice{}
		}
		return choice{[]types.Type{pointee(t)}, v.isElement || !ch.isNewObject(v)}
	}
	if variable, ok := ch.Info.Uses[ch.nameIn(v.expr)].(*types.Var); ok {
		return ch.among(variable, ch.assignments[variable])
	}
	switch expr := v.expr.(type) {
	case *ast.IndexExpr:
		return ch.of(value{expr: expr.X})
	case *ast.SliceExpr:
		return ch.of(value{expr: expr.X})
	case *ast.CompositeLit:
		return ch.ofAll(expr.Elts)
	case *ast.CallExpr:
		if ch.Info.Types[expr.Fun].IsBuiltin() { // That's append, or else make.
			return ch.ofAll(expr.Args)
		}
		if b := ch.bodyOf(expr.Fun); b != nil && v.index < b.signature.Results().Len() {
			result := b.signature.Results().At(v.index)
			found = ch.among(result, slices.Concat(ch.assignments[result], ch.returned(b, v.index)))
			found.hasOtherName = found.hasOtherName && (!isAbstract(t) || !ch.isNewObject(v))
			return found
		}
	}
	return choice{hasOtherName: true}
}

func (ch chooser) ofAll(exprs []ast.Expr) (found choice) {
	for _, expr := range exprs {
		if keyed, ok := expr.(*ast.KeyValueExpr); ok {
			expr = keyed.Value
		}
		if !ch.Info.Types[expr].IsType() {
			found = found.or(ch.of(value{expr: expr}))
		}
	}
	return found
}
