package calls

import (
	"go/ast"
	"go/types"
	"slices"
)

// A flow finds the helpers that each variable, parameter and result may hold, on any path and for any
// caller. It's rougher than the cells of a walk, but is known before any object is.
type flow struct {
	*collector
	held     map[*types.Var][]*body
	hasGrown bool
}

func (c *collector) findFlow() *flow {
	f := &flow{collector: c, held: map[*types.Var][]*body{}, hasGrown: true}
	for f.hasGrown {
		f.hasGrown = false
		for _, a := range c.assignedInOrder {
			name, _ := a.target.(*ast.Ident)
			if v, ok := c.Info.ObjectOf(name).(*types.Var); ok {
				f.give(v, a.value)
			}
		}
		for _, b := range c.bodies {
			for i := range b.signature.Results().Len() {
				for _, returned := range c.returned(b, i) {
					f.give(b.signature.Results().At(i), returned)
				}
			}
		}
		for _, made := range c.calls {
			f.pass(made.call)
		}
	}
	return f
}

func (f *flow) pass(call *ast.CallExpr) {
	for _, b := range f.helpersIn(value{expr: call.Fun}) {
		parameters, args := b.signature.Params(), call.Args
		if b.signature.Recv() != nil && !b.signature.Variadic() && len(args) > parameters.Len() {
			args = args[1:] // The first is the receiver.
		}
		for i := 0; parameters.Len() > 0 && i < max(len(args), parameters.Len()); i++ {
			f.give(parameters.At(min(i, parameters.Len()-1)), valueAt(args, i))
		}
	}
}

func (f *flow) give(v *types.Var, given value) {
	for _, b := range f.helpersIn(given) {
		if !slices.Contains(f.held[v], b) {
			f.held[v], f.hasGrown = append(f.held[v], b), true
		}
	}
}

// helpersIn returns the helpers that a value may be. A variadic parameter stands for its elements.
func (f *flow) helpersIn(v value) (helpers []*body) {
	expr := ast.Unparen(v.expr)
	if call, ok := expr.(*ast.CallExpr); ok {
		if f.Info.Types[call.Fun].IsType() {
			return f.helpersIn(valueAt(call.Args, v.index))
		}
		for _, b := range f.helpersIn(value{expr: call.Fun}) {
			if v.index < b.signature.Results().Len() {
				helpers = append(helpers, f.held[b.signature.Results().At(v.index)]...)
			}
		}
		return helpers
	}
	if v.index > 0 {
		return nil
	}
	if b := f.bodyOf(expr); b != nil {
		return []*body{b}
	}
	switch expr := expr.(type) {
	case *ast.Ident:
		variable, _ := f.Info.ObjectOf(expr).(*types.Var)
		return f.held[variable]
	case *ast.IndexExpr:
		return f.helpersIn(value{expr: expr.X})
	}
	return nil
}
