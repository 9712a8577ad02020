package calls

import (
	"go/ast"
	"go/types"
	"slices"
	"strings"
)

// A part is an object that a struct holds, with the path of fields that leads to it. Its object is nil if it has
// no name but that path.
type part struct {
	path   string
	object *Object
}

func (p part) isSameAs(other part) bool {
	return p.path == other.path && isSame(p.object, other.object)
}

// partsBuilt lists the parts that a literal or a constructor gives a struct. It goes on into the structs that have no
// name of their own, while the others keep their parts themselves.
func (c *collector) partsBuilt(v value) []part {
	v.expr = c.unboxed(v.expr)
	if parts, known := c.parts[v]; known || v.isElement {
		return parts
	}
	c.parts[v] = nil // A literal that's built from its own fields ends the search.
	var parts []part
	switch expr := v.expr.(type) {
	case *ast.UnaryExpr:
		parts = c.partsBuilt(value{expr: expr.X})
	case *ast.StarExpr:
		parts = c.partsBuilt(value{expr: expr.X})
	case *ast.SelectorExpr:
		if selection := c.Info.Selections[expr]; selection != nil && selection.Kind() == types.FieldVal {
			parts = c.partsInField(expr.X, selection.Index())
		}
	case *ast.CompositeLit:
		parts = c.partsOfLiteral(expr)
	case *ast.CallExpr:
		parts = c.partsOfResult(expr, v.index)
	}
	if source := c.copiedBy(v); source != nil {
		parts = c.partsCopied(*source, c.Info.TypeOf(v.expr), c.momentAfter(v.expr))
	}
	c.parts[v] = slices.Clip(parts)
	return c.parts[v]
}

// partsOfTemporary is like partsBoxed, but gives nothing for a struct that's an object.
func (c *collector) partsOfTemporary(expr ast.Expr, slot types.Type) []part {
	if c.objectIn(value{expr: expr}, nil) != nil {
		return nil
	}
	return c.partsBoxed(value{expr: expr}, slot)
}

// partsInField lists the parts of what some field numbers lead to, in a struct that isn't an object.
func (c *collector) partsInField(expr ast.Expr, indexes []int) (parts []part) {
	path, _ := spellFields(c.Info.TypeOf(expr), indexes)
	for _, p := range c.partsOfTemporary(expr, c.Info.TypeOf(expr)) {
		if rest, ok := cutPath(p.path, path); ok && rest != "" {
			parts = append(parts, part{rest, p.object})
		}
	}
	return parts
}

func (c *collector) partsOfLiteral(literal *ast.CompositeLit) []part {
	t := c.Info.TypeOf(literal)
	if t == nil {
		return nil
	}
	fields, ok := t.Underlying().(*types.Struct)
	if !ok {
		return nil
	}
	var parts []part
	for i, element := range literal.Elts {
		var name string
		if keyed, ok := element.(*ast.KeyValueExpr); ok {
			name, element = types.ExprString(keyed.Key), keyed.Value
		} else if i < fields.NumFields() {
			name = fields.Field(i).Name()
		}
		if name != "" && !c.Info.Types[element].IsNil() {
			parts = append(parts, part{"." + name, c.objectIn(value{expr: element}, nil)})
			parts = append(parts, partsAt("."+name, c.partsOfTemporary(element, typeInside(t, "."+name)))...)
		}
	}
	return parts
}

func (c *collector) partsOfResult(call *ast.CallExpr, index int) []part {
	b := c.bodyOf(call.Fun)
	if b == nil || index >= b.signature.Results().Len() {
		return nil
	}
	values := c.returned(b, index)
	if !isAbstract(b.signature.Results().At(index).Type()) { // An interface would be nil.
		values = slices.DeleteFunc(values, isEmptyLiteral)
	}
	var parts []part // those that all its returns agree on
	for i, returned := range values {
		given := c.partsReturned(call, result{b, index}, returned)
		if i == 0 {
			parts = given
			continue
		}
		parts = slices.DeleteFunc(parts, func(p part) bool { return !slices.ContainsFunc(given, p.isSameAs) })
	}
	return parts
}

// isEmptyLiteral is for the Bench{} that goes with an error, where a pointer would be nil.
func isEmptyLiteral(v value) bool {
	literal, ok := ast.Unparen(v.expr).(*ast.CompositeLit)
	return ok && len(literal.Elts) == 0
}

// partsReturned lists the parts of what one return statement gives, by the caller's names for them. An object that
// the helper made goes by one path in the result, however many lead to it.
func (c *collector) partsReturned(call *ast.CallExpr, r result, returned value) (parts []part) {
	all := c.wholeAndParts(returned)
	homes := homesOf(all)
	keeper := c.newResult(call, r.index)
	isNamed := map[string]bool{}
	whole := r.body.signature.Results().At(r.index).Type()
	parts = c.markerFor(c.typeGiven(returned), whole)
	for _, p := range all[1:] {
		if slices.ContainsFunc(pathsTo(p.path), func(path string) bool { return isNamed[path] }) {
			continue
		}
		object := c.knownToCaller(call, r.body, p.object)
		if object == nil && p.object != nil && keeper != nil {
			if path, _ := homes.pathOf(*p.object); path != p.path {
				object = &Object{keeper.Variable, keeper.Path + path, p.object.TypeName}
			}
		}
		parts, isNamed[p.path] = append(parts, part{p.path, object}), object != nil
		if object == nil && p.object != nil {
			parts = append(parts, partsAt(p.path, c.markerFor(c.declaredType(*p.object), typeAt(whole, p.path)))...)
		}
	}

	// A temporary that the helper is passed keeps its parts.
	for _, input := range c.arguments(c.targetOf(call)) {
		isPart := strings.Contains(input.Inner.Path, ".") && !hasAnyIndex(input.Inner)
		if home, isInside := homes.pathOf(input.Inner); isInside && isPart && !isNamed[home] {
			parts = append(parts, part{home, &input.Outer})
		}
	}
	return parts
}

// partsAt returns a part's own parts as those of its struct.
func partsAt(path string, inner []part) (parts []part) {
	for _, p := range inner {
		parts = append(parts, part{path + p.path, p.object})
	}
	return parts
}

// homes has the first path that leads to each of a struct's parts.
type homes map[Object]string

func homesOf(parts []part) homes {
	h := homes{}
	for _, p := range slices.Backward(parts) {
		if p.object != nil {
			h[untyped(*p.object)] = p.path
		}
	}
	return h
}

// pathOf goes by way of the outermost part that an object is inside, as b.spare is inside b.
func (h homes) pathOf(object Object) (_ string, isInside bool) {
	for _, path := range append(pathsTo(object.Path), object.Path) {
		if home, ok := h[Object{Variable: object.Variable, Path: path}]; ok {
			return home + object.Path[len(path):], true
		}
	}
	return "", false
}

// pathsTo lists the paths that a path leads through, from the empty one. It leaves out the path itself.
func pathsTo(path string) (paths []string) {
	for at := range len(path) {
		if path[at] == '.' || path[at] == '[' {
			paths = append(paths, path[:at])
		}
	}
	return paths
}
