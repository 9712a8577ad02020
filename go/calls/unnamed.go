package calls

import (
	"go/ast"
	"go/types"
	"strings"
)

// An ownedCall is a call, and the function that it's written in.
type ownedCall struct {
	call  *ast.CallExpr
	owner *body
}

// keepResults makes up variables for what helpers return, wherever that's used and nothing keeps it.
// From here on, it's just as if the source had those variables.
func (c *collector) keepResults() {
	for _, made := range c.calls {
		if _, isSettled := c.keepers[made.call]; isSettled {
			continue
		}
		if name := c.helperName(made.call.Fun); name != "" {
			c.keepAs(name+"()", made)
		} else if c.isHandedOn[made.call] {
			c.keepAs("result", made)
		}
	}
}

func (c *collector) keepAs(name string, made ownedCall) {
	t := c.Info.TypeOf(made.call.Fun)
	if !is[*types.Signature](t) || c.Info.Types[made.call.Fun].IsType() {
		return
	}
	results := t.Underlying().(*types.Signature).Results()
	for i := range results.Len() {
		keeper := ast.NewIdent(name)
		v := types.NewVar(made.call.Pos(), nil, name, results.At(i).Type())
		c.Info.Defs[keeper], c.Info.Uses[keeper] = v, v
		c.assign(keeper, value{expr: made.call, index: i}, made.owner)
	}
}

// helperName returns the bare name of the helper that fun stands for, or "" if it isn't one. A closure
// goes by its variable's name.
func (c *collector) helperName(fun ast.Expr) string {
	if b := c.bodyNamed(c.definitionOf(fun)); b != nil {
		return b.name[strings.LastIndex(b.name, ".")+1:]
	}
	if c.bodyOf(fun) == nil {
		return ""
	}
	if name, ok := ast.Unparen(fun).(*ast.Ident); ok {
		return name.Name
	}
	return "func"
}
