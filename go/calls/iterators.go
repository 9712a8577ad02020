package calls

import (
	"go/ast"
	"go/token"
	"go/types"
	"slices"
)

// rewriteLoops turns each loop over a helper's iterator into what Go makes of it, a call that hands the
// iterator the loop's body as a closure.
func (c *collector) rewriteLoops() {
	for _, b := range c.bodies {
		for _, loop := range b.rangeLoops {
			isOverHelper := is[*types.Signature](c.Info.TypeOf(loop.X)) && c.flow.helpersIn(value{expr: loop.X}) != nil
			if isOverHelper && loop.Tok != token.ASSIGN && worksAsClosure(loop.Body, b) {
				c.rewriteLoop(loop)
			}
		}
	}
}

// worksAsClosure is false if a loop's body defers a call or may return an object, since that's its function's doing.
func worksAsClosure(block *ast.BlockStmt, owner *body) bool {
	returnsObjects := owner.signature.Results().Len() > 0 && slices.ContainsFunc(typesIn(owner.signature.Results()), mayHaveHabits)
	works := true
	ast.Inspect(block, func(node ast.Node) bool {
		switch node.(type) {
		case *ast.FuncLit:
			return false
		case *ast.DeferStmt:
			works = false
		case *ast.ReturnStmt:
			works = works && !returnsObjects
		}
		return works
	})
	return works
}

// rewriteLoop leaves an empty loop over the call. The closure has no func keyword, which is how it's known.
func (c *collector) rewriteLoop(loop *ast.RangeStmt) {
	fields := &ast.FieldList{Opening: loop.For}
	var parameters []*types.Var
	for _, expr := range []ast.Expr{loop.Key, loop.Value} {
		name, _ := expr.(*ast.Ident)
		if v, ok := c.Info.Defs[name].(*types.Var); ok {
			fields.List = append(fields.List, &ast.Field{Names: []*ast.Ident{name}, Type: ast.NewIdent(v.Type().String())})
			parameters = append(parameters, v)
		}
	}
	closure := &ast.FuncLit{Type: &ast.FuncType{Params: fields}, Body: loop.Body}
	c.Info.Types[closure] = types.TypeAndValue{Type: types.NewSignatureType(nil, nil, nil, types.NewTuple(parameters...), nil, false)}

	end := loop.Body.Rbrace
	loop.X = &ast.CallExpr{Fun: loop.X, Lparen: loop.For, Args: []ast.Expr{closure}, Rparen: end}
	loop.Key, loop.Value, loop.Body = nil, nil, &ast.BlockStmt{Lbrace: end, Rbrace: end}
}

func isLoopBody(closure *ast.FuncLit) bool { return !closure.Type.Func.IsValid() }

// writtenBody returns a loop's body as the source has it, even if the loop has been rewritten.
func writtenBody(loop *ast.RangeStmt) *ast.BlockStmt {
	if call, ok := loop.X.(*ast.CallExpr); ok && len(call.Args) == 1 {
		if closure, ok := call.Args[0].(*ast.FuncLit); ok && isLoopBody(closure) {
			return closure.Body
		}
	}
	return loop.Body
}
