package calls

import (
	"go/ast"
	"go/types"
	"slices"
)

// A walker lists one function's steps.
type walker struct {
	*collector
	steps    []Step
	deferred [][]Step
}

func (c *collector) stepsOf(b *body) []Step {
	w := &walker{collector: c}
	w.walk(b.block)
	slices.Reverse(w.deferred)
	return append(w.steps, slices.Concat(w.deferred...)...)
}

func (w *walker) walk(root ast.Node) {
	ast.Inspect(root, func(node ast.Node) bool {
		switch node := node.(type) {
		case *ast.DeferStmt:
			w.call(node.Call, true)
		case *ast.CallExpr:
			w.call(node, w.isTestCleanup(node))
		case *ast.FuncLit:
			// We can't see where a literal that's stored or returned runs, so it counts where it's written.
			if !w.isNamedLiteral[node] {
				w.steps = append(w.steps, w.mention(node)...)
			}
		default:
			return true
		}
		return false
	})
}

func (w *walker) call(call *ast.CallExpr, isDeferred bool) {
	w.walkOperand(call.Fun)
	var callbacks []Step
	for _, arg := range call.Args {
		w.walkOperand(arg)
		callbacks = append(callbacks, w.mention(arg)...)
	}
	steps := append(w.invoke(call), w.invokeCallbacks(call)...)
	if len(callbacks) > 0 {
		// We don't know when a function runs its callbacks, so its own calls count on both sides.
		steps = slices.Concat(steps, callbacks, steps)
	}
	if isDeferred {
		w.deferred = append(w.deferred, steps)
	} else {
		w.steps = append(w.steps, steps...)
	}
}

func (w *walker) walkOperand(expr ast.Expr) {
	if _, isLiteral := ast.Unparen(expr).(*ast.FuncLit); !isLiteral {
		w.walk(expr)
	}
}

// mention returns the step for running a function value, or nothing if expr isn't one that we know.
func (w *walker) mention(expr ast.Expr) []Step {
	return w.invoke(&ast.CallExpr{Fun: expr, Lparen: expr.Pos()})
}

// isTestCleanup recognizes t.Cleanup, which is a test's defer.
func (w *walker) isTestCleanup(call *ast.CallExpr) bool {
	selector, _ := call.Fun.(*ast.SelectorExpr)
	selection := w.Info.Selections[selector]
	return selection != nil && selector.Sel.Name == "Cleanup" && selection.Obj().Pkg().Path() == "testing"
}

// invoke returns the step for a call, or nothing if it can't affect an object.
func (w *walker) invoke(call *ast.CallExpr) []Step {
	target := w.targetOf(call)
	if target.receiver == nil && target.body == nil {
		return nil
	}
	step := Step{Line: w.lineOf(call)}
	if target.receiver != nil {
		step.Call = &MethodCall{*target.receiver, w.methodID(target.method)}
	}
	if target.body != nil {
		bindings := append(w.inputs(target), w.outputs(call, target.body)...)
		step.Helper = &HelperCall{Function: target.body.id, Bindings: bindings}
	}
	return []Step{step}
}

func (c *collector) lineOf(call *ast.CallExpr) int {
	return c.Positions.PositionFor(call.Lparen, false).Line
}

// A target is what a call runs, and on what.
type target struct {
	body          *body
	method        string
	receiver      *Object
	receiverParts []part
	args          []ast.Expr
	isSpread      bool
}

func (c *collector) targetOf(call *ast.CallExpr) target {
	args := call.Args
	t := target{body: c.bodyOf(call.Fun), args: args, isSpread: call.Ellipsis.IsValid()}
	selector, _ := c.definitionOf(call.Fun).(*ast.SelectorExpr)
	selection := c.Info.Selections[selector]
	if selection == nil || selection.Kind() == types.FieldVal {
		return t
	}
	t.method = selector.Sel.Name
	embedded := selection.Index()[:len(selection.Index())-1]
	if selection.Kind() == types.MethodVal {
		t.receiver = c.fieldOf(selector.X, embedded)
		if len(embedded) == 0 {
			t.receiverParts = c.partsOf(selector.X)
		}
	} else if len(args) > 0 { // It's written as Type.Method(receiver, ...).
		t.receiver, t.args = c.fieldOf(args[0], embedded), args[1:]
	}
	return t
}
