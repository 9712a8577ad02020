package calls

import (
	"go/ast"
	"go/token"
	"go/types"
)

// objectOf returns the object that an expression names, or nil if it's a temporary that no helper gave.
func (c *collector) objectOf(expr ast.Expr) *Object {
	switch expr := ast.Unparen(expr).(type) {
	case *ast.Ident:
		if v, ok := c.Info.ObjectOf(expr).(*types.Var); ok {
			return c.objectNamed(v)
		}
	case *ast.SelectorExpr:
		selection := c.Info.Selections[expr]
		if selection == nil { // It's a name in another package.
			return c.objectOf(expr.Sel)
		}
		if selection.Kind() == types.FieldVal {
			return c.fieldOf(expr.X, selection.Index())
		}
	case *ast.IndexExpr:
		if index := c.Info.Types[expr.Index].Value; index != nil {
			return extend(c.objectOf(expr.X), "["+index.ExactString()+"]", c.Info.TypeOf(expr))
		}
		return extend(c.objectOf(expr.X), "[]", c.Info.TypeOf(expr))
	case *ast.SliceExpr:
		if expr.Low == nil && expr.High == nil {
			return extend(c.objectOf(expr.X), "", c.Info.TypeOf(expr))
		}
	case *ast.CompositeLit:
		return c.listHolders[expr]
	case *ast.StarExpr:
		return c.objectOf(expr.X)
	case *ast.UnaryExpr:
		if expr.Op == token.AND {
			return c.objectOf(expr.X)
		}
	case *ast.CallExpr:
		return c.objectIn(value{expr: expr}, nil)
	case *ast.TypeAssertExpr:
		return extend(c.objectOf(expr.X), "", c.Info.TypeOf(expr.Type))
	}
	return nil
}

// objectNamed returns the variable's own object, unless it's only ever another name for one.
func (c *collector) objectNamed(v *types.Var) *Object {
	if c.named[v] == nil {
		// This is stored first, so that a variable that's defined by itself ends the search.
		c.named[v] = &Object{Variable: c.variableID(v), TypeName: typeName(v.Type())}
		if other := c.objectIn(c.onlyValue(v), v.Type()); other != nil {
			c.named[v] = other
		}
	}
	return c.named[v]
}

// objectIn is like objectOf, for a value. If that's an element, t is its type.
func (c *collector) objectIn(v value, t types.Type) *Object {
	if v.isElement {
		return extend(c.objectOf(v.expr), "[]", t)
	}
	if call, ok := c.unboxed(v.expr).(*ast.CallExpr); ok {
		if object := c.resultOf(call, v.index); object != nil && c.copiedBy(v) == nil {
			return object
		}
		return c.newResult(call, v.index)
	}
	if v.index > 0 || c.copiedBy(v) != nil {
		return nil
	}
	return c.objectOf(c.unboxed(v.expr))
}

// fieldOf follows a path of field numbers, which includes the embedded fields that code leaves out.
func (c *collector) fieldOf(expr ast.Expr, indexes []int) *Object {
	path, t := spellFields(c.Info.TypeOf(expr), indexes)
	if t == nil {
		return nil
	}
	starts := []part{{"", c.objectOf(expr)}}
	if starts[0].object == nil {
		starts = c.partsBuilt(value{expr: expr})
	}
	for _, p := range starts {
		if rest, ok := cutPath(path, p.path); ok && p.object != nil {
			return c.followTo(*p.object, rest, t, c.momentAfter(expr))
		}
	}
	return nil
}

// spellFields returns the path that some field numbers take through a type, and the last one's type if it has one.
func spellFields(t types.Type, indexes []int) (path string, _ types.Type) {
	for _, index := range indexes {
		if t == nil {
			break
		}
		fields, ok := pointee(t).Underlying().(*types.Struct)
		if !ok || index >= fields.NumFields() {
			return "", nil
		}
		path, t = path+"."+fields.Field(index).Name(), fields.Field(index).Type()
	}
	return path, t
}

func extend(object *Object, path string, t types.Type) *Object {
	if object == nil || t == nil {
		return nil
	}
	return &Object{object.Variable, object.Path + path, typeName(t)}
}

func pointee(t types.Type) types.Type {
	if pointer, ok := t.Underlying().(*types.Pointer); ok {
		t = pointer.Elem()
	}
	return types.Unalias(t)
}

// typeName gives T, *T and every instance of a generic T the same name, since they share habits.
func typeName(t types.Type) string {
	switch t := pointee(t).(type) {
	case *types.TypeParam:
		return types.TypeString(t.Constraint(), nil)
	case *types.Named:
		if pkg := t.Obj().Pkg(); pkg != nil && pkg.Path() != "." {
			return pkg.Path() + "." + t.Obj().Name()
		}
		return t.Obj().Name()
	default:
		return types.TypeString(t, nil)
	}
}
