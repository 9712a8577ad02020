package calls

import (
	"go/ast"
	"go/types"
	"strconv"
)

// bodyOf returns the function of the codebase that fun stands for, or nil.
func (c *collector) bodyOf(fun ast.Expr) *body {
	fun = c.definitionOf(fun)
	if literal, ok := fun.(*ast.FuncLit); ok {
		signature, _ := c.Info.TypeOf(literal).(*types.Signature)
		return c.bodyBySignature[signature]
	}
	return c.bodyNamed(fun)
}

func (c *collector) bodyNamed(fun ast.Expr) *body {
	switch fun := fun.(type) {
	case *ast.Ident:
		if function, ok := c.Info.Uses[fun].(*types.Func); ok {
			return c.bodyBySignature[function.Origin().Signature()]
		}
	case *ast.SelectorExpr:
		return c.bodyNamed(fun.Sel)
	case *ast.IndexExpr:
		return c.bodyNamed(fun.X)
	case *ast.IndexListExpr:
		return c.bodyNamed(fun.X)
	}
	return nil
}

// inputs pairs a helper's receiver and parameters with the objects that a call passes for them.
func (c *collector) inputs(t target) []Binding {
	var bindings []Binding
	bind := func(v *types.Var, path string, outer *Object) {
		if outer != nil {
			inner := Object{Variable: c.variableID(v), Path: path}
			bindings = append(bindings, Binding{Inner: inner, Outer: *outer})
		}
	}
	signature := t.body.signature
	bind(signature.Recv(), "", t.receiver)
	for _, p := range t.receiverParts {
		bind(signature.Recv(), p.path, p.object)
	}
	last := signature.Params().Len() - 1
	for i, arg := range t.args {
		if i > last && !signature.Variadic() {
			break // The type checker has reported this call.
		}
		parameter, path := signature.Params().At(min(i, last)), ""
		if i >= last && signature.Variadic() && !t.isSpread {
			path = "[]"
			bind(parameter, "["+strconv.Itoa(i-last)+"]", c.objectOf(arg))
		}
		bind(parameter, path, c.objectAs(arg, parameter.Type()))
		for _, p := range c.partsOf(arg) {
			bind(parameter, path+p.path, p.object)
		}
	}
	return bindings
}

// objectAs returns the object that gets the calls when arg is passed as type t. For an interface,
// that may be an object that's embedded in arg.
func (c *collector) objectAs(arg ast.Expr, t types.Type) *Object {
	object := c.objectOf(arg)
	methods, ok := t.Underlying().(*types.Interface)
	if !ok || object == nil || c.Info.TypeOf(arg) == nil {
		return object
	}
	provider := object
	for i := range methods.NumMethods() {
		method := methods.Method(i)
		found, path, _ := types.LookupFieldOrMethod(c.Info.TypeOf(arg), true, method.Pkg(), method.Name())
		if found == nil {
			return object
		}
		embedded := c.fieldOf(arg, path[:len(path)-1])
		if embedded == nil || i > 0 && *embedded != *provider {
			return object
		}
		provider = embedded
	}
	return provider
}
