package calls

import (
	"go/ast"
	"go/types"
	"slices"
)

// A walker lists one function's steps.
type walker struct {
	*collector
	steps    []Step
	deferred [][]Step
}

func (c *collector) stepsOf(b *body) []Step {
	w := &walker{collector: c}
	w.walk(b.block)
	slices.Reverse(w.deferred)
	return append(w.steps, slices.Concat(w.deferred...)...)
}

func (w *walker) walk(root ast.Node) {
	ast.Inspect(root, func(node ast.Node) bool {
		switch node := node.(type) {
		case *ast.DeferStmt:
			w.call(node.Call, true)
		case *ast.CallExpr:
			w.call(node, false)
		case *ast.FuncLit:
		default:
			return true
		}
		return false
	})
}

func (w *walker) call(call *ast.CallExpr, isDeferred bool) {
	w.walk(call.Fun)
	for _, arg := range call.Args {
		w.walk(arg)
	}
	steps := w.invoke(call)
	if isDeferred {
		w.deferred = append(w.deferred, steps)
	} else {
		w.steps = append(w.steps, steps...)
	}
}

// invoke returns the step for a call, or nothing if it can't affect an object.
func (w *walker) invoke(call *ast.CallExpr) []Step {
	target := w.targetOf(call)
	if target.receiver == nil && target.body == nil {
		return nil
	}
	step := Step{Line: w.Positions.PositionFor(call.Lparen, false).Line}
	if target.receiver != nil {
		step.Call = &MethodCall{*target.receiver, w.methodID(target.method)}
	}
	if target.body != nil {
		step.Helper = &HelperCall{target.body.id, append(w.inputs(target), w.outputs(call, target.body)...)}
	}
	return []Step{step}
}

// A target is what a call runs, and on what.
type target struct {
	body          *body
	method        string
	receiver      *Object
	receiverParts []part
	args          []ast.Expr
	isSpread      bool
}

func (c *collector) targetOf(call *ast.CallExpr) target {
	fun, args := call.Fun, call.Args
	t := target{body: c.bodyOf(fun), args: args, isSpread: call.Ellipsis.IsValid()}
	selector, _ := ast.Unparen(fun).(*ast.SelectorExpr)
	selection := c.Info.Selections[selector]
	if selection == nil || selection.Kind() == types.FieldVal {
		return t
	}
	t.method = selector.Sel.Name
	embedded := selection.Index()[:len(selection.Index())-1]
	if selection.Kind() == types.MethodVal {
		t.receiver = c.fieldOf(selector.X, embedded)
		if len(embedded) == 0 {
			t.receiverParts = c.partsOf(selector.X)
		}
	} else if len(args) > 0 { // It's written as Type.Method(receiver, ...).
		t.receiver, t.args = c.fieldOf(args[0], embedded), args[1:]
	}
	return t
}
