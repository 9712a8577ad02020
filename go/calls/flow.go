package calls

import (
	"go/ast"
	"go/types"
	"slices"
)

// A flow finds the helpers that each variable, parameter and result may hold, on any path and for any
// caller. It's rougher than the cells of a walk, but is known before any object is.
type flow struct {
	*collector
	held     map[*types.Var][]*body
	hasGrown bool
}

func (c *collector) findFlow() *flow {
	passing := slices.DeleteFunc(slices.Clone(c.calls), func(made ownedCall) bool {
		return !slices.ContainsFunc(made.call.Args, c.hasFunctions)
	})
	f := &flow{collector: c, held: map[*types.Var][]*body{}, hasGrown: true}
	given := c.functionsGiven()
	for f.hasGrown {
		f.hasGrown = false
		for v, values := range given {
			for _, value := range values {
				f.give(v, value)
			}
		}
		for _, made := range passing {
			f.pass(made.call)
		}
	}
	for _, helpers := range f.held { // A map's order changes from run to run.
		slices.SortFunc(helpers, func(a, b *body) int { return a.id - b.id })
	}
	return f
}

func (c *collector) hasFunctions(expr ast.Expr) bool {
	return slices.ContainsFunc(typesIn(c.Info.TypeOf(expr)), holdsFunctions)
}

func holdsFunctions(t types.Type) bool {
	if list, ok := t.(*types.Slice); ok {
		t = list.Elem()
	}
	return is[*types.Signature](t)
}

// functionsGiven lists what's assigned to each variable, or returned as each result, that holds functions.
func (c *collector) functionsGiven() map[*types.Var][]value {
	given := map[*types.Var][]value{}
	for v, values := range c.assignments {
		if holdsFunctions(v.Type()) {
			given[v] = values
		}
	}
	for _, b := range c.bodies {
		for i := range b.signature.Results().Len() {
			if v := b.signature.Results().At(i); holdsFunctions(v.Type()) {
				given[v] = slices.Concat(given[v], c.returned(b, i))
			}
		}
	}
	return given
}

func (f *flow) pass(call *ast.CallExpr) {
	for _, b := range f.helpersIn(value{expr: call.Fun}) {
		parameters, args := b.signature.Params(), call.Args
		if b.signature.Recv() != nil && !b.signature.Variadic() && len(args) > parameters.Len() {
			args = args[1:] // The first is the receiver.
		}
		for i := 0; parameters.Len() > 0 && i < max(len(args), parameters.Len()); i++ {
			f.give(parameters.At(min(i, parameters.Len()-1)), valueAt(args, i))
		}
	}
}

func (f *flow) give(v *types.Var, given value) {
	for _, b := range f.helpersIn(given) {
		if !slices.Contains(f.held[v], b) {
			f.held[v], f.hasGrown = append(f.held[v], b), true
		}
	}
}

// helpersIn returns the helpers that a value may be. A variadic parameter stands for its elements.
func (f *flow) helpersIn(v value) (helpers []*body) {
	expr := ast.Unparen(v.expr)
	if call, ok := expr.(*ast.CallExpr); ok {
		if f.Info.Types[call.Fun].IsType() {
			return f.helpersIn(valueAt(call.Args, v.index))
		}
		for _, b := range f.helpersIn(value{expr: call.Fun}) {
			if v.index < b.signature.Results().Len() {
				helpers = append(helpers, f.held[b.signature.Results().At(v.index)]...)
			}
		}
		return helpers
	}
	if v.index > 0 {
		return nil
	}
	if b := f.bodyOf(expr); b != nil {
		return []*body{b}
	}
	switch expr := expr.(type) {
	case *ast.Ident:
		variable, _ := f.Info.ObjectOf(expr).(*types.Var)
		return f.held[variable]
	case *ast.IndexExpr:
		return f.helpersIn(value{expr: expr.X})
	}
	return nil
}
