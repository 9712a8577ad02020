package calls

import (
	"go/ast"
	"go/token"
	"go/types"
	"slices"
)

// A gift puts an object in a field, by an assignment or by a helper's.
type gift struct {
	field
	object    *Object // This is nil if it has no name but the field's.
	certainty certainty
	done      moment
	isByWork  bool // A closure makes it, while the helper that was handed the closure is under way.
}

type certainty int

const (
	sure     certainty = iota
	perhaps            // It's in a branch that may not be taken.
	ifNeeded           // It's made only after a look at the struct, as a default or a first-time setup is.
)

// give has a field hold its new object for the rest of the branch. Past that, and where a helper may not have made
// the gift, the field keeps any object that it's known to have, and otherwise takes this one.
func (c *collector) give(g gift) {
	b, at := g.done.body, g.done.at
	branch, isMade := b.branchAt(at), g.certainty == sure
	had := c.holdingAt(g.field.object(), g.done)
	isFirst := c.startsEmpty(g.field, b) && b.lastGift[g.field.object()] == nil
	g.certainty = c.certaintyOf(g)
	c.record(g)

	switch {
	case g.object == nil:
	case isFirst: // No earlier call can have gone to another object.
		c.hold(g.field.object(), holding{g.object, g.certainty, b.start(), stretchOf(b.block)})
	case had.object != nil && had.certainty != sure && g.certainty != sure: // It may be either.
		c.hold(g.field.object(), holding{nil, g.certainty, g.done, b.reachOf(at)})
	case had.object != nil:
	case c.isMadeOnlyFor(g):
		c.sameAs[c.variables[g.object.Variable]] = g.field.object()
		b.lastGift[g.field.object()].object = nil
		return
	case g.certainty != ifNeeded || !c.isDefault(*g.object):
		c.hold(g.field.object(), holding{g.object, g.certainty, g.done, b.reachOf(at)})
	}
	if isMade {
		c.hold(g.field.object(), holding{g.object, g.certainty, g.done, branch})
	}
}

// isDefault reports whether an object comes from a field or a package's variable.
func (c *collector) isDefault(object Object) bool {
	return object.Path != "" || c.owners[c.variables[object.Variable]] == nil && c.markedTypes[object.Variable] == nil
}

func (c *collector) record(g gift) {
	b, v := g.done.body, c.variables[g.holder.Variable]
	b.gifts, b.lastGift[g.field.object()] = append(b.gifts, &g), &g
	c.lend(g.field, b)
	if c.owners[v] == nil && !slices.Contains(b.givenGlobals, v) {
		b.givenGlobals = append(b.givenGlobals, v)
	}
}

func (g gift) isForSameField(other gift) bool { return g.field.object() == other.field.object() }

// certaintyOf returns how sure a gift is to be made when its function runs. An early return usually means that
// there was nothing to give, so it casts no doubt on a named object.
func (c *collector) certaintyOf(g gift) certainty {
	b, at := g.done.body, g.done.at
	if c.guardOf(g) != nil {
		return ifNeeded
	}
	if b.branchAt(at) != stretchOf(b.block) || g.object == nil && len(b.returns) > 0 && b.returns[0].End() < at {
		return max(g.certainty, perhaps)
	}
	return g.certainty
}

// guardOf returns the first if that looks at a gift's struct, and may then go on without the gift.
func (c *collector) guardOf(g gift) *ast.IfStmt {
	b, at := g.done.body, g.done.at
	for _, statement := range b.ifs {
		guarded := stretch{statement.Body.Pos(), statement.End()}
		skips := func(r *ast.ReturnStmt) bool { return guarded.has(r.Pos()) && !c.isFailure(r) }
		if guarded.from < at && (guarded.has(at) || slices.ContainsFunc(b.returns, skips)) && c.looksAt(statement.Cond, g.holder) {
			return statement
		}
	}
	return nil
}

func (c *collector) isFailure(statement *ast.ReturnStmt) bool {
	n := len(statement.Results)
	return n > 0 && isError(c.Info.TypeOf(statement.Results[n-1]))
}

func isError(t types.Type) bool {
	return t != nil && pointee(t) == types.Universe.Lookup("error").Type()
}

// looksAt reports whether a condition reads a struct's variable, or a package's, which may say if it's set up.
func (c *collector) looksAt(condition ast.Expr, holder Object) (found bool) {
	ast.Inspect(condition, func(node ast.Node) bool {
		switch expr := node.(type) {
		case *ast.Ident, *ast.SelectorExpr:
			v, _ := c.Info.Uses[c.nameIn(expr.(ast.Expr))].(*types.Var)
			if v != nil && v.IsField() {
				break
			}
			object := c.objectOf(expr.(ast.Expr))
			found = found || object != nil && object.Variable == holder.Variable || v != nil && c.owners[v] == nil && !isError(v.Type())
		}
		return !found
	})
	return found
}

// isMadeOnlyFor reports whether a gift's variable exists only once its guard has found a need. That's then a second
// name for whatever the field has, so that a first-time setup doesn't give a new object at every call.
func (c *collector) isMadeOnlyFor(g gift) bool {
	guard := c.guardOf(g)
	return guard != nil && c.variables[g.object.Variable].Pos() > guard.Body.Pos() && c.isLocal(*g.object, g.done.body) &&
		g.object.Path == "" && c.joined(g.field.object()).Variable != g.object.Variable
}

// isLocal reports whether an object is one that a function's callers can have no name for.
func (c *collector) isLocal(object Object, b *body) bool {
	v := c.variables[object.Variable]
	return c.owners[v] == b && !b.takes(v)
}

// startsEmpty reports whether a function makes or declares a field's struct, with nothing in that field.
func (c *collector) startsEmpty(f field, b *body) bool {
	v := c.variables[f.holder.Variable]
	if f.holder.Path != "" || c.owners[v] != b {
		return false
	}
	if len(c.assignments[v]) == 0 {
		return c.isDeclaredZero[v] && is[*types.Struct](v.Type())
	}
	start := c.onlyValue(v)
	if call, ok := ast.Unparen(start.expr).(*ast.CallExpr); ok && !c.Info.Types[valueAt(call.Args, 0).expr].IsType() {
		return false // new(other) makes a copy.
	}
	_, isGiven := c.builtInto(f.holder.Variable)[f.name]
	return !start.isElement && isBuilt(start.expr) && !isGiven
}

// makeUpContent returns a variable for an object that a function knows only as what a field holds.
func (c *collector) makeUpContent(f field, typeName string, b *body) *Object {
	t := types.NewNamed(types.NewTypeName(token.NoPos, nil, typeName, nil), types.NewStruct(nil, nil), nil)
	v := types.NewVar(token.NoPos, nil, c.Variables[f.holder.Variable].Name+f.object().Path, t)
	c.owners[v] = b
	object := Object{Variable: c.variableID(v), TypeName: typeName}
	c.contents = append(c.contents, content{object.Variable, f.object()})
	c.isContent[object.Variable], b.isImplied[untyped(object)] = true, true
	return &object
}

// A content is a made-up variable that's shown by the name of the field that it's put in.
type content struct {
	variable int
	field    Object
}

// nameContents waits until the structs have their own names.
func (c *collector) nameContents() {
	for _, named := range c.contents {
		field := c.underKeeper(named.field)
		c.Variables[named.variable].Name = c.Variables[field.Variable].Name + field.Path
	}
}
