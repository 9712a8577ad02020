package calls

import (
	"go/ast"
	"go/types"
	"slices"
	"strings"
)

// A part is an object that a struct literal puts in one of its fields, or an assignment that stands for one.
type part struct {
	path   string
	object *Object
}

func (p part) isSameAs(other part) bool {
	return p.path == other.path && isSame(p.object, other.object)
}

// partsOf lists the parts of a struct literal, or of a variable or a call that only ever gives one.
func (c *collector) partsOf(expr ast.Expr) []part { return c.partsIn(value{expr: expr}) }

func (c *collector) partsIn(v value) []part {
	v.expr = c.unboxed(v.expr)
	parts := c.partsBuilt(v)
	if _, isCall := v.expr.(*ast.CallExpr); isCall || c.nameIn(v.expr) != nil {
		if holder := c.objectIn(v, nil); holder != nil {
			return c.afterAssignments(parts, untyped(*holder), v.expr.End())
		}
	}
	return parts
}

func (c *collector) partsBuilt(v value) []part {
	if parts, known := c.parts[v]; known || v.isElement {
		return parts
	}
	c.parts[v] = nil // A literal that's built from its own fields ends the search.
	var parts []part
	switch expr := ast.Unparen(v.expr).(type) {
	case *ast.Ident, *ast.SelectorExpr:
		variable, _ := c.Info.ObjectOf(c.nameIn(expr)).(*types.Var)
		parts = c.partsIn(c.onlyValue(variable))
	case *ast.UnaryExpr:
		parts = c.partsOf(expr.X)
	case *ast.StarExpr:
		parts = c.partsOf(expr.X)
	case *ast.CompositeLit:
		parts = c.partsOfLiteral(expr)
	case *ast.CallExpr:
		parts = c.partsOfResult(expr, v.index)
	}
	c.parts[v] = slices.Clip(parts)
	return c.parts[v]
}

func (c *collector) partsOfLiteral(literal *ast.CompositeLit) []part {
	t := c.Info.TypeOf(literal)
	if t == nil {
		return nil
	}
	fields, ok := t.Underlying().(*types.Struct)
	if !ok {
		return nil
	}
	var parts []part
	for i, element := range literal.Elts {
		var name string
		if keyed, ok := element.(*ast.KeyValueExpr); ok {
			name, element = types.ExprString(keyed.Key), keyed.Value
		} else if i < fields.NumFields() {
			name = fields.Field(i).Name()
		}
		if name != "" && !c.Info.Types[element].IsNil() {
			parts = append(parts, part{"." + name, c.objectOf(element)})
		}
	}
	return parts
}

func (c *collector) partsOfResult(call *ast.CallExpr, index int) []part {
	b := c.bodyOf(call.Fun)
	if b == nil {
		return nil
	}
	var parts []part // those that all its returns agree on
	for i, returned := range slices.DeleteFunc(c.returned(b, index), isEmptyLiteral) {
		given := c.partsReturned(call, result{b, index}, returned)
		if i == 0 {
			parts = given
			continue
		}
		parts = slices.DeleteFunc(parts, func(p part) bool { return !slices.ContainsFunc(given, p.isSameAs) })
	}
	if object := c.alwaysReturned(result{b, index}); object != nil { // One that's handed back keeps its parts.
		for _, input := range c.inputs(c.targetOf(call)) {
			rest, isInside := cutPath(input.Inner.Path, object.Path)
			if input.Inner.Variable == object.Variable && isInside && strings.HasPrefix(rest, ".") {
				parts = append(parts, part{rest, &input.Outer})
			}
		}
	}
	return parts
}

// isEmptyLiteral is for the Bench{} that goes with an error, where a pointer would be nil.
func isEmptyLiteral(v value) bool {
	literal, ok := ast.Unparen(v.expr).(*ast.CompositeLit)
	return ok && len(literal.Elts) == 0
}

// partsReturned lists the parts of what one return statement gives, by the caller's names for them.
func (c *collector) partsReturned(call *ast.CallExpr, r result, returned value) (parts []part) {
	for _, p := range c.partsIn(returned) {
		object := c.knownToCaller(call, r.body, p.object)
		if rest, ok := c.pathWithin(returned, p); ok && object == nil {
			if keeper := c.newResult(call, r.index); keeper != nil {
				object = &Object{keeper.Variable, keeper.Path + rest, p.object.TypeName}
			}
		}
		parts = append(parts, part{p.path, object})
	}
	return parts
}

// pathWithin returns where a part's object is, if that's in the struct itself, as after b.fx = b.spare.
func (c *collector) pathWithin(whole value, p part) (string, bool) {
	holder := c.objectIn(whole, nil)
	if holder == nil || p.object == nil || p.object.Variable != holder.Variable {
		return "", false
	}
	return cutPath(p.object.Path, holder.Path)
}

func (c *collector) partNamed(expr ast.Expr, path string) *Object {
	for _, p := range c.partsOf(expr) {
		if p.path == path {
			return p.object
		}
	}
	return nil
}
