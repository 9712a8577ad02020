package calls

import (
	"go/ast"
	"go/types"
	"slices"
)

// traceFunctionValues records the literals that variables name, and the functions that are passed for
// each parameter.
func (c *collector) traceFunctionValues() {
	for v := range c.assignments {
		if literal, ok := ast.Unparen(c.onlyValue(v).expr).(*ast.FuncLit); ok {
			c.isNamedLiteral[literal] = true
		}
	}
	for _, call := range c.calls {
		if c.bodyOf(call.Fun) == nil {
			continue
		}
		t := c.targetOf(call)
		for i := range min(len(t.args), t.body.signature.Params().Len()) {
			parameter, callback := t.body.signature.Params().At(i), c.bodyOf(t.args[i])
			if callback != nil && !slices.Contains(c.callbacks[parameter], callback) {
				c.callbacks[parameter] = append(c.callbacks[parameter], callback)
			}
		}
	}
}

// invokeCallbacks treats a call of a parameter as a call of each function that's passed for it. So a
// callback isn't blamed for what a helper like withFixture does before it hands over the object.
func (c *collector) invokeCallbacks(call *ast.CallExpr) []Step {
	name, _ := ast.Unparen(call.Fun).(*ast.Ident)
	parameter, _ := c.Info.Uses[name].(*types.Var)
	var steps []Step
	for _, callback := range c.callbacks[parameter] {
		bindings := c.inputs(target{body: callback, args: call.Args, isSpread: call.Ellipsis.IsValid()})
		if len(bindings) > 0 {
			helper := &HelperCall{Function: callback.id, Bindings: bindings, IsCallback: true}
			steps = append(steps, Step{Line: c.lineOf(call), Helper: helper})
		}
	}
	return steps
}
