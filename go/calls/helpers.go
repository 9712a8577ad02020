package calls

import (
	"go/ast"
	"go/types"
	"strconv"
)

// bodyOf returns the function of the codebase that fun stands for, or nil.
func (c *collector) bodyOf(fun ast.Expr) *body {
	fun = c.definitionOf(fun)
	if literal, ok := fun.(*ast.FuncLit); ok {
		signature, _ := c.Info.TypeOf(literal).(*types.Signature)
		return c.bodyBySignature[signature]
	}
	return c.bodyNamed(fun)
}

func (c *collector) bodyNamed(fun ast.Expr) *body {
	switch fun := fun.(type) {
	case *ast.Ident:
		if function, ok := c.Info.Uses[fun].(*types.Func); ok {
			return c.bodyBySignature[function.Origin().Signature()]
		}
	case *ast.SelectorExpr:
		return c.bodyNamed(fun.Sel)
	case *ast.IndexExpr:
		return c.bodyNamed(fun.X)
	case *ast.IndexListExpr:
		return c.bodyNamed(fun.X)
	}
	return nil
}

// arguments pairs a helper's receiver and parameters with the objects that a call passes for them.
func (c *collector) arguments(t target) []Binding { return bindInputs(c.inputsOf(t)) }

func (c *collector) inputsOf(t target) (inputs []input) {
	signature := t.body.signature
	if receiver := signature.Recv(); t.receiver != nil || t.receiverParts != nil {
		inputs = append(inputs, input{inner: Object{Variable: c.variableID(receiver)}, object: t.receiver, parts: t.receiverParts})
	}
	last := signature.Params().Len() - 1
	for i, arg := range t.args {
		if i > last && !signature.Variadic() {
			break // The type checker has reported this call.
		}
		add := func(v *types.Var, path string) {
			object, parts := c.objectOf(arg), c.partsOfTemporary(arg, typeAt(v.Type(), path))
			if object != nil || parts != nil || isGeneric(v.Type()) {
				inputs = append(inputs, input{Object{Variable: c.variableID(v), Path: path}, arg, object, parts})
			}
		}
		parameter, path := signature.Params().At(min(i, last)), ""
		if i >= last && signature.Variadic() && !t.isSpread {
			path = "[]"
			add(parameter, "["+strconv.Itoa(i-last)+"]")
		}
		for _, name := range c.namesFor(parameter, arg) {
			add(name, path)
		}
	}
	return inputs
}

func bindInputs(inputs []input) (bindings []Binding) {
	for _, in := range inputs {
		for _, p := range append([]part{{"", in.object}}, in.parts...) {
			if p.object != nil {
				bindings = append(bindings, Binding{Inner: Object{Variable: in.inner.Variable, Path: in.inner.Path + p.path}, Outer: *p.object})
			}
		}
	}
	return bindings
}

// A target is what a call runs, and on what.
type target struct {
	body          *body
	method        string
	receiver      *Object
	receiverParts []part // if the receiver is a temporary
	args          []ast.Expr
	isSpread      bool
	isCleanup     bool // It's t.Cleanup.
}

// argsOf returns a call's arguments. Those of f(g()) are the variables that keep each of g's results.
func (c *collector) argsOf(call *ast.CallExpr) []ast.Expr {
	if len(call.Args) == 1 {
		if keepers := c.keepers[ast.Unparen(call.Args[0])]; len(keepers) > 1 {
			return keepers
		}
	}
	return call.Args
}

func (c *collector) isCleanup(call *ast.CallExpr) bool {
	selector, _ := c.definitionOf(call.Fun).(*ast.SelectorExpr)
	selection := c.Info.Selections[selector]
	return selection != nil && selector.Sel.Name == "Cleanup" && selection.Obj().Pkg().Path() == "testing"
}

func (c *collector) targetOf(call *ast.CallExpr) target {
	args := c.argsOf(call)
	t := target{body: c.bodyOf(call.Fun), args: args, isSpread: call.Ellipsis.IsValid()}
	selector, _ := c.definitionOf(call.Fun).(*ast.SelectorExpr)
	selection := c.Info.Selections[selector]
	if selection == nil || selection.Kind() == types.FieldVal {
		return t
	}
	t.method = selector.Sel.Name
	t.isCleanup = c.isCleanup(call)
	embedded := selection.Index()[:len(selection.Index())-1]
	receiver := selector.X
	if selection.Kind() == types.MethodExpr { // It's written as Type.Method(receiver, ...).
		if len(args) == 0 {
			return t
		}
		receiver, t.args = args[0], args[1:]
	}
	t.receiver = c.fieldOf(receiver, embedded)
	if t.receiver == nil {
		t.receiverParts = c.partsInField(receiver, embedded)
	}
	return t
}
