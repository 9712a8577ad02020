package calls

import (
	"cmp"
	"go/ast"
	"go/types"
	"strings"
)

// returned lists what a function's return statements give for one of its results, apart from nil.
func (c *collector) returned(b *body, index int) []value {
	var values []value
	for _, statement := range b.returns {
		exprs := statement.Results
		if len(exprs) == 0 {
			exprs = b.resultNames
		}
		if v := valueAt(exprs, index); !c.Info.Types[v.expr].IsNil() {
			values = append(values, v)
		}
	}
	return values
}

type result struct {
	body  *body
	index int
}

// alwaysReturned returns the object that a function gives as a result, if there's only one.
func (c *collector) alwaysReturned(r result) *Object {
	if object, known := c.results[r]; known {
		return object
	}
	c.results[r] = nil // A recursive call ends the search.
	var only *Object
	for _, v := range c.returned(r.body, r.index) {
		object := c.objectIn(v, nil)
		if object == nil || only != nil && *only != *object {
			return nil
		}
		only = object
	}
	c.results[r] = only
	return only
}

// resultOf returns the caller's object that a call hands back, as a getter or a chained method does.
func (c *collector) resultOf(call *ast.CallExpr, index int) *Object {
	key := value{expr: call, index: index}
	object, known := c.handedBack[key]
	if !known {
		object = c.findResult(call, index)
		c.handedBack[key] = object
	}
	return object
}

func (c *collector) findResult(call *ast.CallExpr, index int) *Object {
	b := c.bodyOf(call.Fun)
	if b == nil {
		return nil
	}
	object := c.knownToCaller(call, b, c.alwaysReturned(result{b, index}))
	declared, given := b.signature.Results(), typesIn(c.Info.TypeOf(call))
	if index < min(declared.Len(), len(given)) {
		if _, isGeneric := pointee(declared.At(index).Type()).(*types.TypeParam); isGeneric {
			return extend(object, "", given[index]) // Only the caller knows its real type.
		}
	}
	return object
}

// knownToCaller returns the caller's name for one of a helper's objects, or nil if it has none.
func (c *collector) knownToCaller(call *ast.CallExpr, b *body, object *Object) *Object {
	if object == nil {
		return nil
	}
	if owner := c.owners[c.variables[object.Variable]]; owner != nil && owner != b {
		return object
	}
	if content := c.receipts[call].nameFor(*object); content != nil && c.isContent[object.Variable] {
		return content
	}
	return c.outside(b, *object, c.arguments(c.targetOf(call)), c.bodyAt(call.Pos()).momentOf(call))
}

// outside is the same, for a call with these arguments that runs at some moment.
func (c *collector) outside(b *body, object Object, arguments []Binding, now moment) *Object {
	if c.owners[c.variables[object.Variable]] != b {
		if b.outer == nil { // A closure has looked at the fields for itself.
			outer := c.follow(Object{Variable: object.Variable}, object.Path, now)
			object.Variable, object.Path = outer.Variable, outer.Path
		}
		return &object
	}
	var known *Object
	longest := -1 // A binding for a field wins over one for its struct.
	for _, input := range arguments {
		path := input.Inner.Path
		if input.Inner.Variable != object.Variable || strings.HasPrefix(path, "[]") { // That may be any of several.
			continue
		}
		if rest, ok := cutPath(object.Path, path); ok && len(path) > longest {
			outer := c.follow(input.Outer, rest, now)
			known, longest = &Object{outer.Variable, outer.Path, object.TypeName}, len(path)
		}
	}
	return known
}

// outputs pairs the objects that a helper makes and returns with the names that its caller gives them.
func (c *collector) outputs(call *ast.CallExpr, b *body) []Binding {
	var bindings []Binding
	type pairing struct {
		inner, outer Object
		isImplied    bool
	}
	isBound := map[pairing]bool{}
	for index := range b.signature.Results().Len() {
		if c.resultOf(call, index) != nil {
			continue // It's one of the inputs.
		}
		outer := c.objectIn(value{expr: call, index: index}, nil)
		if outer == nil {
			continue
		}
		for _, v := range c.returned(b, index) {
			parts := []part{{"", c.objectIn(v, nil)}}
			for _, p := range c.partsIn(v) {
				// Otherwise it's one of the inputs, or goes by another path.
				if c.follow(*outer, p.path, c.momentAfter(call)) == (Object{Variable: outer.Variable, Path: outer.Path + p.path}) {
					parts = append(parts, p)
				}
			}
			for _, p := range parts {
				if p.object == nil {
					continue
				}
				for _, named := range c.namesIn(*p.object) {
					binding := Binding{Inner: *named.object, Outer: *outer, IsImplied: len(pathsTo(p.path)) > 1}
					if path := p.path + named.path; path != "" {
						binding.Outer = Object{outer.Variable, outer.Path + path, named.object.TypeName}
					}
					if key := (pairing{binding.Inner, binding.Outer, binding.IsImplied}); !isBound[key] {
						bindings, isBound[key] = append(bindings, binding), true
					}
				}
			}
		}
	}
	return bindings
}

// newResult returns the object that keeps a call's result, or nil if nothing does.
func (c *collector) newResult(call *ast.CallExpr, index int) *Object {
	keepers := c.keepers[call]
	if index >= len(keepers) {
		return nil
	}
	return c.keeperOf(keepers[index])
}

func (c *collector) keeperOf(target ast.Expr) *Object {
	return cmp.Or(c.standIns[target], c.targetObject(target))
}

// targetObject returns the object that an assignment's target is, whatever it's given.
func (c *collector) targetObject(target ast.Expr) *Object {
	if name, ok := target.(*ast.Ident); ok {
		if v, ok := c.Info.ObjectOf(name).(*types.Var); ok && name.Name != "_" {
			return &Object{Variable: c.variableID(v), TypeName: typeName(v.Type())}
		}
		return nil
	}
	if f, ok := c.fieldAt(target); ok && f.name != "" {
		return extend(&f.holder, f.name, c.Info.TypeOf(target))
	}
	return c.objectOf(target)
}
