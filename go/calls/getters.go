package calls

import (
	"fmt"
	"go/ast"
	"go/printer"
	"go/types"
	"slices"
	"strings"
)

// A fetch is the caller's object that a call gives. It has none if that's taken to be a new one.
type fetch struct {
	object *Object

	// If the source doesn't settle it, we go by how it's used. Someone who writes s.fx().On() and then
	// s.fx().Off() takes them for one object, and someone who keeps each in a variable takes them for two.
	isSettled bool

	isKeyed bool // Which object it is depends on arguments that vary.
}

// joinResults finds the calls of getters that don't always return the same expression, and makes the
// variables that keep their results into names for the objects that they fetch.
func (c *collector) joinResults() {
	var found []keptFetch
	for _, made := range c.calls {
		b := c.bodyOf(made.call.Fun)
		for index := 0; b != nil && index < b.signature.Results().Len(); index++ {
			keeper := c.newResult(made.call, index)
			if keeper == nil || c.resultOf(made.call, index) != nil || !mayHaveHabits(b.signature.Results().At(index).Type()) {
				continue
			}
			if f := c.fetchedBy(made, index); f.object != nil {
				found = append(found, keptFetch{f, *keeper, made.owner})
			} else {
				c.joinFields(*keeper, made, result{b, index})
			}
		}
	}
	c.settleByUse(found)
	for _, k := range found {
		c.joinKeeper(k.keeper, k.fetch, k.caller)
	}
}

type keptFetch struct {
	fetch
	keeper Object
	caller *body
}

// settleByUse has a function's only variable for a result be one object with those that it uses at once.
func (c *collector) settleByUse(found []keptFetch) {
	type use struct {
		caller *body
		object Object
	}
	all, kept := map[use]int{}, map[use]int{}
	for _, k := range found {
		all[use{k.caller, *k.object}]++
		if !c.isMadeUp(c.underKeeper(k.keeper)) {
			kept[use{k.caller, *k.object}]++
		}
	}
	for i, k := range found {
		if u := (use{k.caller, *k.object}); kept[u] == 1 && all[u] > 1 {
			found[i].isSettled = true
		}
	}
}

func (c *collector) isMadeUp(object Object) bool {
	_, isMadeUp := c.madeUpResults[c.variables[object.Variable]]
	return isMadeUp
}

// joinFields is for a new struct that's used at once, if a helper fills it with what it fetches.
func (c *collector) joinFields(keeper Object, made ownedCall, r result) {
	if !c.isMadeUp(keeper) {
		return
	}
	for _, returned := range c.returned(r.body, r.index) {
		for _, p := range c.partsIn(returned) {
			field := Object{Variable: keeper.Variable, Path: keeper.Path + p.path}
			if p.object == nil || c.underKeeper(field) != field || c.knownToCaller(made.call, r.body, p.object) != nil {
				continue // It has a name already.
			}
			t := c.newTracer(r.body)
			if t.traceObject(*p.object, ""); !t.isNew() && !c.returns(made.owner, keeper.Variable) {
				whole := c.underKeeper(*c.nameByCall(made, r).object)
				v := c.variables[keeper.Variable]
				c.madeUpResults[v] = append(c.madeUpResults[v], part{p.path, &Object{whole.Variable, whole.Path + p.path, p.object.TypeName}})
			}
		}
	}
}

func mayHaveHabits(t types.Type) bool { return !isPlain(t) && !isError(t) }

func isPlain(t types.Type) bool {
	_, isBasic := t.(*types.Basic)
	return isBasic
}

func (c *collector) fetchedBy(made ownedCall, index int) fetch {
	key := value{expr: made.call, index: index}
	f, known := c.fetches[key]
	if !known {
		c.fetches[key] = fetch{} // Getters that return each other's results end the search.
		f = c.findFetch(made, result{c.bodyOf(made.call.Fun), index})
		c.fetches[key] = f
	}
	return f
}

func (c *collector) findFetch(made ownedCall, r result) fetch {
	o := c.originAt(made.call, r)
	if o.isNew() {
		return fetch{}
	}
	// An index that varies would join the objects of all a cache's keys.
	if o.isSettled() && len(o.held) == 1 && !slices.ContainsFunc(c.originOf(r).held, hasAnyIndex) {
		return fetch{object: &o.held[0], isSettled: true}
	}
	if object := c.passedOn(made.call, r); object != nil {
		return fetch{object: object, isSettled: o.isSettled()}
	}
	f := c.nameByCall(made, r)
	f.isSettled = o.isSettled() && !f.isKeyed
	return f
}

func hasAnyIndex(object Object) bool { return strings.Contains(object.Path, "[]") }

// passedOn returns the caller's name for a helper's result, if that's always what one other getter fetches.
func (c *collector) passedOn(call *ast.CallExpr, r result) *Object {
	returned := c.alwaysReturned(r)
	if returned == nil {
		return nil
	}
	given := c.onlyValue(c.variables[returned.Variable])
	inner, _ := ast.Unparen(given.expr).(*ast.CallExpr)
	if inner == nil || given.isElement || c.bodyOf(inner.Fun) == nil {
		return nil
	}
	f := c.fetchedBy(ownedCall{inner, r.body}, given.index)
	if f.object == nil || f.isKeyed {
		return nil
	}
	return c.knownToCaller(call, r.body, &Object{Variable: f.object.Variable, Path: f.object.Path + returned.Path})
}

// nameByCall gives the same object to calls that are written alike. It's taken for a field of the receiver, or
// else of an argument, so that it's followed through helpers as that is. src/go_source.stet describes its path.
func (c *collector) nameByCall(made ownedCall, r result) fetch {
	t := c.targetOf(made.call)
	holder, args := t.receiver, t.args
	if r.body.signature.Recv() == nil {
		holder, args = c.holderAmong(made.call.Fun, args)
	} else if holder == nil {
		args = append([]ast.Expr{made.call.Fun}, args...)
	}
	var f fetch
	key := fmt.Sprint(r.body.id, r.index)
	for _, arg := range args {
		if constant := c.Info.Types[arg].Value; constant != nil {
			key += "," + constant.ExactString()
		} else if !c.isAmbient(arg) {
			key, f.isKeyed = key+","+c.spell(arg), true
		}
	}
	if holder == nil && f.isKeyed {
		holder = c.spareHolder(made.owner)
	} else if holder == nil {
		holder = c.spareHolder(nil)
	}
	if c.callIDs[key] == 0 {
		c.callIDs[key] = len(c.callIDs) + 1
	}
	path := fmt.Sprintf("%s.%d\t%s", holder.Path, c.callIDs[key], c.helperName(made.call.Fun))
	f.object = &Object{Variable: holder.Variable, Path: path}
	return f
}

// holderAmong takes out the last argument that's an object. A closure that's given none is its own holder.
func (c *collector) holderAmong(fun ast.Expr, args []ast.Expr) (holder *Object, others []ast.Expr) {
	for i, arg := range slices.Backward(args) {
		if object := c.objectOf(arg); object != nil && !is[*types.Basic](c.Info.TypeOf(arg)) {
			return object, slices.Concat(args[:i], args[i+1:])
		}
	}
	return c.objectOf(fun), args
}

// spareHolder returns a variable that's made up for one function, or with nil for all of them.
func (c *collector) spareHolder(owner *body) *Object {
	if c.spareHolders[owner] == nil {
		v := types.NewVar(0, nil, "", types.NewStruct(nil, nil))
		c.spareHolders[owner], c.owners[v] = v, owner
	}
	return &Object{Variable: c.variableID(c.spareHolders[owner])}
}

// isAmbient reports whether an argument doesn't choose among objects: it's nil, a test or a context.
func (c *collector) isAmbient(arg ast.Expr) bool {
	t := c.Info.TypeOf(arg)
	return t == nil || c.Info.Types[arg].IsNil() || strings.HasPrefix(typeName(t), "testing.") || typeName(t) == "context.Context"
}

// spell writes an argument out. Two objects differ even if their names don't, while a key is known by its name.
func (c *collector) spell(arg ast.Expr) string {
	var text strings.Builder
	_ = printer.Fprint(&text, c.Positions, arg) // A Builder takes anything.
	ast.Inspect(arg, func(node ast.Node) bool {
		name, _ := node.(*ast.Ident)
		if v, ok := c.Info.Uses[name].(*types.Var); ok && !v.IsField() && !is[*types.Basic](v.Type()) {
			fmt.Fprint(&text, " ", v.Pos())
		}
		return true
	})
	return text.String()
}

// joinKeeper is for a result's variable, and for any that keep its fields.
func (c *collector) joinKeeper(keeper Object, f fetch, caller *body) {
	for _, name := range c.keepersIn(keeper) {
		v, isMadeUp := c.variables[name.object.Variable], c.isMadeUp(*name.object)
		if !isMadeUp && !f.isSettled || name.object.Path != "" || c.onlyValue(v).expr == nil {
			continue // It may hold another object.
		}
		object := c.underName(Object{Variable: f.object.Variable, Path: f.object.Path + name.path})

		// The caller's own callers couldn't keep calls that went to a package's variable.
		isLost := c.owners[c.variables[object.Variable]] != caller && c.returns(caller, name.object.Variable)
		if object.Variable != name.object.Variable && !isLost {
			c.sameAs[v] = object
			if !isMadeUp && caller != nil {
				caller.joined = append(caller.joined, name.object.Variable)
			}
		}
	}
}

// returns reports whether a function returns a variable's object, by itself or in a struct.
func (c *collector) returns(b *body, variable int) bool {
	for index := 0; b != nil && index < b.signature.Results().Len(); index++ {
		for _, v := range c.returned(b, index) {
			for _, p := range c.wholeAndParts(v) {
				if p.object != nil && c.underKeeper(*p.object).Variable == variable {
					return true
				}
			}
		}
	}
	return false
}

// joined returns the object that a getter fetched, in place of the variable that keeps it.
func (c *collector) joined(object Object) Object {
	if other, isJoined := c.sameAs[c.variables[object.Variable]]; isJoined {
		return c.joined(Object{other.Variable, other.Path + object.Path, object.TypeName})
	}
	return object
}

// nicknames lists a function's variables for objects that otherwise go by a getter's name.
func (c *collector) nicknames(b *body) (names []Nickname) {
	for _, id := range b.joined {
		if object := c.joined(Object{Variable: id}); strings.Contains(object.Path, "\t") {
			names = append(names, Nickname{object, c.Variables[id].Name})
		}
	}
	return names
}
