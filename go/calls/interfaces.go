package calls

import (
	"go/ast"
	"go/types"
)

// unboxed returns what an expression converts to an interface, or else the expression.
func (c *collector) unboxed(expr ast.Expr) ast.Expr {
	expr = ast.Unparen(expr)
	if call, ok := expr.(*ast.CallExpr); ok && len(call.Args) == 1 {
		if to := c.Info.Types[call.Fun]; to.IsType() && types.IsInterface(to.Type) {
			return c.unboxed(call.Args[0])
		}
	}
	return expr
}

// noteTypeSwitch records a type switch on a variable, if it gives each clause a variable of its own.
func (c *collector) noteTypeSwitch(statement *ast.TypeSwitchStmt) {
	guard, ok := statement.Assign.(*ast.AssignStmt)
	if !ok || len(guard.Rhs) != 1 {
		return
	}
	if assertion, ok := guard.Rhs[0].(*ast.TypeAssertExpr); ok {
		name, _ := c.unboxed(assertion.X).(*ast.Ident)
		if v, ok := c.Info.Uses[name].(*types.Var); ok {
			c.typeSwitches[v] = append(c.typeSwitches[v], statement)
		}
	}
}

// namesFor returns a parameter, and the variable of each type switch on it that an argument is known to go to.
// The clauses aren't simply joined with the parameter, since their calls are made on objects of different types.
func (c *collector) namesFor(parameter *types.Var, arg ast.Expr) []*types.Var {
	names := []*types.Var{parameter}
	for _, statement := range c.typeSwitches[parameter] {
		clause := c.clauseFor(c.Info.TypeOf(c.unboxed(c.definitionOf(c.unboxed(arg)))), statement)
		if v, ok := c.Info.Implicits[clause].(*types.Var); ok && c.owners[v] == c.owners[parameter] {
			names = append(names, v)
		}
	}
	return names
}

// clauseFor returns the clause that a value of some type takes, or nil if the type doesn't say.
func (c *collector) clauseFor(t types.Type, statement *ast.TypeSwitchStmt) (fallback *ast.CaseClause) {
	if t == nil {
		return nil
	}
	for _, item := range statement.Body.List {
		clause := item.(*ast.CaseClause)
		if clause.List == nil && !types.IsInterface(t) {
			fallback = clause
		}
		for _, listed := range clause.List {
			wanted := c.Info.TypeOf(listed)
			if wanted != nil && (types.Identical(t, wanted) || types.IsInterface(wanted) && types.AssignableTo(t, wanted)) {
				return clause
			}
		}
	}
	return fallback
}
