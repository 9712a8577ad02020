package calls

import (
	"go/ast"
	"go/token"
	"go/types"
	"slices"
)

// failedCalls returns the calls that have failed where a condition holds. The statements are those that run just
// before it, in order.
func (c *collector) failedCalls(condition ast.Expr, earlier []ast.Stmt) []ast.Expr {
	test, ok := ast.Unparen(condition).(*ast.BinaryExpr)
	if ok && test.Op == token.LAND {
		return append(c.failedCalls(test.X, earlier), c.failedCalls(test.Y, earlier)...)
	}
	return c.comparedCalls(condition, token.NEQ, earlier)
}

// comparedCalls returns the call, if any, whose error the whole condition compares with nil by this operator.
func (c *collector) comparedCalls(condition ast.Expr, operator token.Token, earlier []ast.Stmt) []ast.Expr {
	test, ok := ast.Unparen(condition).(*ast.BinaryExpr)
	if !ok || test.Op != operator {
		return nil
	}
	tested, other := ast.Unparen(test.X), ast.Unparen(test.Y)
	if c.Info.Types[tested].IsNil() {
		tested, other = other, tested
	}
	if !c.Info.Types[other].IsNil() || !implementsError(c.Info.TypeOf(tested)) {
		return nil
	}
	if _, isCall := tested.(*ast.CallExpr); isCall {
		return []ast.Expr{tested}
	}
	for _, statement := range slices.Backward(earlier) {
		if given, isAssigned := valueGiven(statement, tested); isAssigned {
			return []ast.Expr{ast.Unparen(given.expr)}
		}
	}
	return nil
}

func implementsError(t types.Type) bool {
	return t != nil && types.Implements(t, types.Universe.Lookup("error").Type().Underlying().(*types.Interface))
}

// valueGiven returns what a statement assigns to a target that's written like this one.
func valueGiven(statement ast.Stmt, target ast.Expr) (given value, isAssigned bool) {
	note := func(assigned ast.Expr, v value) {
		if types.ExprString(assigned) == types.ExprString(target) {
			given, isAssigned = v, true
		}
	}
	switch s := statement.(type) {
	case *ast.AssignStmt:
		for i, assigned := range s.Lhs {
			note(assigned, valueAt(s.Rhs, i))
		}
	case *ast.DeclStmt:
		for _, spec := range s.Decl.(*ast.GenDecl).Specs {
			if variables, ok := spec.(*ast.ValueSpec); ok {
				for i, name := range variables.Names {
					note(name, valueAt(variables.Values, i))
				}
			}
		}
	}
	return given, isAssigned
}

// fail goes back to a call that the paths have just passed, and comes here again by way of its failure. There's no
// fork in between.
func (t *pathfinder) fail(call ast.Expr) {
	var since []Node
	for at := t.here; at != nowhere && t.Nodes[at].Site != nil; at = t.Nodes[at].From[0] {
		node := t.Nodes[at]
		if t.sites[*node.Site].call != call {
			since = append(since, node)
			continue
		}
		node.HasFailed = true
		t.here = t.add(node)
		for _, later := range slices.Backward(since) {
			later.From = []int{t.here}
			t.here = t.add(later)
		}
		return
	}
}
