package calls

import (
	"go/ast"
	"strings"
)

// joinResults finds the calls of getters that don't always return the same expression, and makes the
// variables that keep their results into names for the objects that they fetch.
func (c *collector) joinResults() {
	for _, made := range c.calls {
		b := c.bodyOf(made.call.Fun)
		for index := 0; b != nil && index < b.signature.Results().Len(); index++ {
			keeper := c.newResult(made.call, index)
			if keeper == nil || c.resultOf(made.call, index) != nil {
				continue
			}
			if object := c.fetchedBy(made.call, result{b, index}); object != nil {
				c.joinKeeper(*keeper, *object, made.owner)
			}
		}
	}
}

// fetchedBy returns the caller's object that a call gives, or nil if it's taken to be a new one.
func (c *collector) fetchedBy(call *ast.CallExpr, r result) *Object {
	// An index that varies would join the objects of all a cache's keys.
	if o := c.originOf(r); o.isSettled() && len(o.held) == 1 && !strings.Contains(o.held[0].Path, "[]") {
		return c.knownToCaller(call, r.body, &o.held[0])
	}
	return nil
}

// joinKeeper is for a result's variable, and for any that keep its fields.
func (c *collector) joinKeeper(keeper, fetched Object, caller *body) {
	for _, name := range c.keepersIn(keeper) {
		v := c.variables[name.object.Variable]
		if name.object.Path != "" || c.onlyValue(v).expr == nil {
			continue // It holds other objects too.
		}
		object := c.underName(Object{Variable: fetched.Variable, Path: fetched.Path + name.path})

		// The caller's own callers couldn't keep calls that went to a package's variable.
		isLost := c.owners[c.variables[object.Variable]] != caller && c.returns(caller, name.object.Variable)
		if object.Variable != name.object.Variable && !isLost {
			c.sameAs[v] = object
		}
	}
}

// returns reports whether a function returns a variable's object, by itself or in a struct.
func (c *collector) returns(b *body, variable int) bool {
	for index := 0; b != nil && index < b.signature.Results().Len(); index++ {
		for _, v := range c.returned(b, index) {
			for _, p := range append(c.partsIn(v), part{"", c.objectIn(v, nil)}) {
				if p.object != nil && c.underKeeper(*p.object).Variable == variable {
					return true
				}
			}
		}
	}
	return false
}

// joined returns the object that a getter fetched, in place of the variable that keeps it.
func (c *collector) joined(object Object) Object {
	if other, isJoined := c.sameAs[c.variables[object.Variable]]; isJoined {
		return c.joined(Object{other.Variable, other.Path + object.Path, object.TypeName})
	}
	return object
}
