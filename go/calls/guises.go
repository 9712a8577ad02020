package calls

import (
	"go/ast"
	"go/types"
	"maps"
	"slices"
	"strconv"
	"strings"
)

type Type struct {
	Name        string
	IsInterface bool
	Methods     []int
}

// noteGuise records that an object has a type, whether or not any call sees it as that.
func (c *collector) noteGuise(object Object, t types.Type) {
	if t == nil || len(c.methodsOf(t)) == 0 {
		return
	}
	if object.TypeName = typeName(t); !c.isGuise[object] {
		c.isGuise[object], c.Guises = true, append(c.Guises, object)
	}
}

// noteDeclaredTypes is for the objects that some steps see as another type than their own.
func (c *collector) noteDeclaredTypes(steps []Step) {
	note := func(object Object) {
		if t := c.declaredType(object); t != nil && typeName(t) != object.TypeName {
			c.noteGuise(object, t)
		}
	}
	for _, s := range steps {
		if s.Call != nil {
			note(s.Call.Object)
		}
		if s.Helper != nil {
			for _, b := range slices.Concat(s.Helper.Bindings, s.Helper.Captured) {
				note(b.Outer)
			}
		}
	}
}

func (c *collector) noteAssertedTypes() {
	for _, assertion := range c.assertions {
		if object := c.objectOf(assertion); object != nil {
			if t := c.Info.TypeOf(assertion.Type); isAbstract(t) || !isConcrete(c.declaredType(*object)) {
				c.noteGuise(c.underName(*object), t)
			}
		}
	}
}

func (c *collector) noteAssertion(assertion *ast.TypeAssertExpr) {
	if assertion.Type != nil { // Otherwise it's a type switch.
		c.assertions = append(c.assertions, assertion)
	}
}

// isAbstract is true of an interface and a type parameter. An unknown type is neither that nor concrete.
func isAbstract(t types.Type) bool { return t != nil && is[*types.Interface](pointee(t)) }
func isConcrete(t types.Type) bool { return t != nil && !isAbstract(t) }

// declaredType follows an object's path through its variable's type. It's nil past an assertion or a getter.
func (c *collector) declaredType(object Object) types.Type {
	t := c.variables[object.Variable].Type()
	if c.isContent[object.Variable] {
		t = c.typeCalled(t.(*types.Named).Obj().Name())
	}
	return typeAt(t, object.Path)
}

func typeAt(t types.Type, path string) types.Type {
	for path != "" && t != nil {
		end := strings.IndexAny(path[1:]+".", ".[") + 1
		if key, err := strconv.QuotedPrefix(path[1:]); err == nil {
			end = len(key) + len("[]")
		}
		t, path = typeInside(t, path[:end]), path[end:]
	}
	return t
}

// typeInside takes one step of a path.
func typeInside(t types.Type, step string) types.Type {
	switch shape := shapeOf(t).(type) {
	case *types.Struct:
		for i := range shape.NumFields() {
			if step[0] == '.' && shape.Field(i).Name() == step[1:] {
				return shape.Field(i).Type()
			}
		}
	case *types.Pointer: // It's behind two of them.
	case interface{ Elem() types.Type }:
		if step[0] == '[' {
			return shape.Elem()
		}
	}
	return nil
}

// shapeOf looks behind a pointer and a name, and into a constraint such as ~[]T.
func shapeOf(t types.Type) types.Type {
	shape := pointee(t).Underlying()
	if constraint, ok := shape.(*types.Interface); ok && constraint.NumEmbeddeds() == 1 {
		if union, ok := constraint.EmbeddedType(0).(*types.Union); ok && union.Len() == 1 {
			return union.Term(0).Type().Underlying()
		}
	}
	return shape
}

// methodsOf lists the methods that a variable of some type has, including those of what it embeds.
func (c *collector) methodsOf(t types.Type) []*types.Selection {
	t = pointee(t)
	methods, known := c.methodSets[t]
	if !known {
		set := types.NewMethodSet(t)
		if !isAbstract(t) {
			set = types.NewMethodSet(types.NewPointer(t))
		}
		for i := range set.Len() {
			methods = append(methods, set.At(i))
		}
		c.methodSets[t] = methods
	}
	return methods
}

// findTypes lists by name the types that the code uses and that have methods, and those that they embed.
func (c *collector) findTypes() {
	isSeen := map[types.Type]bool{}
	var note func(types.Type)
	note = func(t types.Type) {
		t = pointee(t)
		if named, ok := t.(*types.Named); ok {
			t = named.Origin()
		}
		if isSeen[t] {
			return
		}
		if isSeen[t] = true; len(c.methodsOf(t)) > 0 || isAbstract(t) {
			c.typesByName[typeName(t)] = append(c.typesByName[typeName(t)], t)
		}
		if fields, ok := t.Underlying().(*types.Struct); ok {
			for i := range fields.NumFields() {
				if fields.Field(i).Embedded() {
					note(fields.Field(i).Type())
				}
			}
		}
	}
	for _, typed := range c.Info.Types {
		if typed.Type != nil {
			note(typed.Type)
		}
	}
}

// typeCalled returns nil if two functions each declare a struct of that name.
func (c *collector) typeCalled(name string) types.Type {
	t, known := c.onlyTypes[name]
	if all := c.typesByName[name]; !known && len(all) > 0 {
		if !slices.ContainsFunc(all, func(t types.Type) bool { return !c.isSameKind(t, all[0]) }) {
			t = all[0]
		}
		c.onlyTypes[name] = t
	}
	return t
}

func (c *collector) isSameKind(a, b types.Type) bool {
	return types.Identical(a, b) || isAbstract(a) && isAbstract(b) && slices.Equal(c.methodNames(a), c.methodNames(b))
}

func (c *collector) methodNames(t types.Type) (names []string) {
	for _, method := range c.methodsOf(t) {
		names = append(names, method.Obj().Name())
	}
	return names
}

// exportedTypes comes last, since it numbers the methods that nothing calls.
func (c *collector) exportedTypes() (all []Type) {
	names := slices.Sorted(maps.Keys(c.typesByName))
	for _, name := range names {
		var methods []string
		for _, t := range c.typesByName[name] {
			methods = append(methods, c.methodNames(t)...)
		}
		exported := Type{Name: name, IsInterface: !slices.ContainsFunc(c.typesByName[name], isConcrete)}
		slices.Sort(methods)
		for _, method := range slices.Compact(methods) {
			exported.Methods = append(exported.Methods, c.methodID(method))
		}
		all = append(all, exported)
	}
	return all
}
