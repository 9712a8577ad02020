package calls

import (
	"go/ast"
	"slices"
)

// A function is a function value: the one that expr names, or else whichever ones a cell holds.
type function struct {
	expr  ast.Expr
	cell  *cell
	scope scope
}

func (f function) isSameAs(other function) bool {
	return f.expr == other.expr && f.cell == other.cell && slices.Equal(f.scope, other.scope)
}

// A cell holds function values, as a variable does. Each run of its owner has its own.
type cell struct {
	owner      *body
	functions  []function
	isSupplied bool // It's filled by the owner's caller, as a parameter is, or a pause's result.
	isUsed     bool
}

// heldIn returns the functions that each cell holds. Some cells may be nil.
func heldIn(cells []*cell) [][]function {
	held := make([][]function, len(cells))
	for i, c := range cells {
		if c != nil {
			held[i] = []function{{cell: c}}
		}
	}
	return held
}

// A scope lists the runs of helpers that something has come out of, from the innermost.
type scope []*frame

// seenThrough returns a helper's functions as they are for a caller.
func seenThrough(functions []function, outer scope) []function {
	functions = slices.Clone(functions)
	for i := range functions {
		functions[i].scope = slices.Concat(functions[i].scope, outer)
	}
	return functions
}

// resolve looks into the cells. Those that are left are the ones that only a caller can fill.
func (r *runner) resolve(functions []function) []function {
	var found []function
	for _, f := range functions {
		switch {
		case f.cell == nil:
			found = append(found, f)
		case !r.spend():
		case len(f.scope) > 0:
			found = append(found, r.resolve(f.contents())...)
		case f.cell.owner == r.body && !f.cell.isSupplied:
			found = append(found, r.resolve(f.cell.functions)...)
		case len(r.body.users) > 0:
			found = append(found, f)
		}
	}
	return found
}

// contents returns what a cell holds in the innermost run of its scope.
func (f function) contents() []function {
	inner, outer := f.scope[0], f.scope[1:]
	switch {
	case slices.Contains(outer, inner): // A recursion has come round again.
		return nil
	case f.cell.owner != inner.body: // A closure has captured it.
		return seenThrough([]function{{cell: f.cell, scope: inner.origin}}, outer)
	case f.cell.isSupplied:
		return seenThrough(inner.supplied[f.cell], outer)
	}
	return seenThrough(f.cell.functions, f.scope)
}
