package calls

import (
	"go/ast"
	"go/token"
	"go/types"
	"slices"
	"strings"
)

// An ownedCall is a call, and the function that it's written in.
type ownedCall struct {
	call  *ast.CallExpr
	owner *body
}

type assignment struct {
	target ast.Expr
	value  value
	end    token.Pos // of its statement, which is when it takes effect
}

// keepResults makes up variables for what helpers return, wherever that's used and nothing keeps it.
// From here on, it's just as if the source had those variables.
func (c *collector) keepResults() {
	written := c.assignedInOrder
	var others []ownedCall
	for _, made := range c.calls {
		if _, isSettled := c.keepers[made.call]; isSettled {
			continue
		}
		if c.bodyOf(made.call.Fun) != nil {
			c.keepAs(c.helperName(made.call.Fun), made)
		} else {
			others = append(others, made)
		}
	}
	for _, made := range others {
		// What a getter hands back through a function value can't be told, and isn't a new object.
		if c.flow.mayMake(made.call.Fun) {
			c.keepAs(c.helperName(made.call.Fun), made)
		} else if _, isPlain := c.Info.TypeOf(made.call.Fun).(*types.Signature); isPlain && c.isHandedOn[made.call] {
			c.keepAs("result", made)
		}
	}
	c.forgetAnswers()
	c.readFields()
	c.forgetAnswers()
	for _, a := range written {
		if !c.isJoined[a.target] {
			c.nameResult(a)
		}
	}
	c.nameContents()
}

// forgetAnswers drops those that were worked out before all the variables and parts were there.
func (c *collector) forgetAnswers() {
	clear(c.named)
	clear(c.results)
	clear(c.handedBack)
	clear(c.parts)
	clear(c.built)
	clear(c.origins)
	clear(c.fetches)
}

// mayMake reports whether a function value may be a helper whose first result is a new object.
func (f *flow) mayMake(fun ast.Expr) bool {
	return slices.ContainsFunc(f.helpersIn(value{expr: fun}), func(b *body) bool {
		return f.originOf(result{b, 0}).isNew()
	})
}

func (c *collector) keepAs(name string, made ownedCall) {
	t := c.Info.TypeOf(made.call.Fun)
	if !is[*types.Signature](t) || c.Info.Types[made.call.Fun].IsType() {
		return
	}
	results := t.Underlying().(*types.Signature).Results()
	for i := range results.Len() {
		c.keepers[made.call] = append(c.keepers[made.call], c.makeUp(name, results.At(i).Type(), made, i))
	}
}

// makeUp returns a new variable that's assigned one of a call's results.
func (c *collector) makeUp(name string, t types.Type, made ownedCall, index int) *ast.Ident {
	keeper := ast.NewIdent(name)
	v := types.NewVar(made.call.Pos(), nil, name, t)
	c.Info.Defs[keeper], c.Info.Uses[keeper] = v, v
	c.madeUpResults[v], c.owners[v] = nil, made.owner
	c.assignments[v] = []value{{expr: made.call, index: index}}
	return keeper
}

// isMadeUpIn reports whether a variable is made up for one of the calls in an expression.
func (c *collector) isMadeUpIn(v *types.Var, expr ast.Expr) bool {
	_, isMadeUp := c.madeUpResults[v]
	return isMadeUp && expr.Pos() <= v.Pos() && v.Pos() < expr.End()
}

// helperName spells a call of a helper by its bare name. A function value goes by its variable's name.
func (c *collector) helperName(fun ast.Expr) string {
	if b := c.bodyNamed(c.definitionOf(fun)); b != nil {
		return b.name[strings.LastIndex(b.name, ".")+1:] + "()"
	}
	if name, ok := ast.Unparen(fun).(*ast.Ident); ok {
		return name.Name + "()"
	}
	return "func()"
}

// nameResult has an assignment's target keep the result that reaches it, as in f := settled(cold(t)) or
// s.fx = bench(t).fx. Otherwise the made-up variable would hide its name, or be a second object.
func (c *collector) nameResult(a assignment) {
	object := c.objectIn(a.value, c.Info.TypeOf(a.target))
	if object == nil {
		return
	}
	v := c.variables[object.Variable]
	if !c.isMadeUpIn(v, a.value.expr) || c.underKeeper(*object) != *object {
		return
	}
	if keeper := c.keeperOf(a.target); keeper != nil && keeper.Variable != object.Variable { // A part has no name of its own.
		named := c.underKeeper(*keeper)
		named.TypeName = object.TypeName
		c.madeUpResults[v] = append(c.madeUpResults[v], part{object.Path, &named})
	}
}

// underKeeper returns the name that the source gives an object, if it's in a made-up variable and has one.
func (c *collector) underKeeper(object Object) Object {
	for _, p := range c.madeUpResults[c.variables[object.Variable]] {
		if rest, ok := cutPath(object.Path, p.path); ok {
			return Object{p.object.Variable, p.object.Path + rest, object.TypeName}
		}
	}
	return object
}

// keepersIn returns that, followed by any of the object's fields that have names of their own.
func (c *collector) keepersIn(object Object) []part {
	whole := c.underKeeper(object)
	names := []part{{"", &whole}}
	for _, p := range c.madeUpResults[c.variables[object.Variable]] {
		if rest, ok := cutPath(p.path, object.Path); ok && rest != "" {
			names = append(names, part{rest, p.object})
		}
	}
	return names
}

// underName and namesIn are the same, but go on to what a getter fetched. They give the names that steps use.
func (c *collector) underName(object Object) Object { return c.joined(c.underKeeper(object)) }

func (c *collector) namesIn(object Object) []part {
	names := c.keepersIn(object)
	for i, name := range names {
		fetched := c.joined(*name.object)
		names[i].object = &fetched
	}
	return names
}
