package calls

import (
	"go/ast"
	"go/types"
	"slices"
)

// traceFunctionValues records the literals that variables name, and the functions that are passed for
// each parameter.
func (c *collector) traceFunctionValues() {
	for v := range c.assignments {
		if literal, ok := ast.Unparen(c.onlyValue(v).expr).(*ast.FuncLit); ok {
			c.isNamedLiteral[literal] = true
		}
	}
	for _, call := range c.calls {
		if c.bodyOf(call.Fun) == nil {
			continue
		}
		t := c.targetOf(call)
		for i := range min(len(t.args), t.body.signature.Params().Len()) {
			parameter, callback := t.body.signature.Params().At(i), c.bodyOf(t.args[i])
			if callback != nil && !slices.Contains(c.callbacks[parameter], callback) {
				c.callbacks[parameter] = append(c.callbacks[parameter], callback)
			}
		}
	}
}

// invokeCallbacks treats a call of a parameter as a call of each function that's passed for it. So a
// callback isn't blamed for what a helper like withFixture does before it hands over the object.
func (r *runner) invokeCallbacks(call *ast.CallExpr) {
	name, _ := ast.Unparen(call.Fun).(*ast.Ident)
	parameter, _ := r.Info.Uses[name].(*types.Var)
	for _, callback := range r.callbacks[parameter] {
		bindings := r.inputs(target{body: callback, args: call.Args, isSpread: call.Ellipsis.IsValid()})
		if len(bindings) > 0 {
			f := &frame{body: callback, caller: r.body, bindings: bindings, isCallback: true}
			r.add(step{frame: f, parts: &callback.ownParts})
		}
	}
}
