package calls

import (
	"go/ast"
	"go/types"
	"slices"
)

// A part is an object that a struct literal puts in one of its fields.
type part struct {
	path   string
	object *Object
}

// partsOf lists the parts of a struct literal, or of a variable or a call that only ever gives one.
func (c *collector) partsOf(expr ast.Expr) []part {
	expr = c.definitionOf(expr)
	if parts, known := c.parts[expr]; known {
		return parts
	}
	c.parts[expr] = nil // A literal that's built from its own fields ends the search.
	var parts []part
	switch expr := expr.(type) {
	case *ast.UnaryExpr:
		parts = c.partsOf(expr.X)
	case *ast.CompositeLit:
		parts = c.partsOfLiteral(expr)
	case *ast.CallExpr:
		parts = c.partsOfResult(expr)
	}
	c.parts[expr] = slices.Clip(parts)
	return c.parts[expr]
}

func (c *collector) partsOfLiteral(literal *ast.CompositeLit) []part {
	t := c.Info.TypeOf(literal)
	if t == nil {
		return nil
	}
	fields, ok := t.Underlying().(*types.Struct)
	if !ok {
		return nil
	}
	var parts []part
	for i, element := range literal.Elts {
		if keyed, ok := element.(*ast.KeyValueExpr); ok {
			parts = append(parts, part{"." + types.ExprString(keyed.Key), c.objectOf(keyed.Value)})
		} else if i < fields.NumFields() {
			parts = append(parts, part{"." + fields.Field(i).Name(), c.objectOf(element)})
		}
	}
	return parts
}

func (c *collector) partsOfResult(call *ast.CallExpr) []part {
	b := c.bodyOf(call.Fun)
	if b == nil {
		return nil
	}
	returned := c.returned(b, 0)
	if len(returned) != 1 {
		return nil
	}
	var parts []part
	for _, p := range c.partsOf(returned[0].expr) {
		parts = append(parts, part{p.path, c.knownToCaller(call, b, p.object)})
	}
	return parts
}

func (c *collector) partNamed(expr ast.Expr, path string) *Object {
	for _, p := range c.partsOf(expr) {
		if p.path == path {
			return p.object
		}
	}
	return nil
}
