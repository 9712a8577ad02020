package calls

import (
	"cmp"
	"go/types"
	"slices"
	"strings"
)

// A struct's parts are followed this many fields down, as a helper's objects are in src/places.stet.
const maxFields = 8

func isTooDeep(path string) bool { return strings.Count(path, ".") > maxFields }

// follow returns the object that a path inside a struct leads to at a moment. It has no type name, unless it's a part.
func (c *collector) follow(object Object, path string, now moment) Object {
	for path != "" {
		end := strings.IndexAny(path[1:]+".", ".[") + 1
		object, path = Object{Variable: object.Variable, Path: object.Path + path[:end]}, path[end:]
		if held := c.holdingAt(object, now).object; held != nil {
			object = *held
		}
	}
	return object
}

// followTo is the same, for a path to a field of type t.
func (c *collector) followTo(holder Object, path string, t types.Type, now moment) *Object {
	object := c.follow(holder, path, now)
	object.TypeName = cmp.Or(object.TypeName, typeName(t))
	return &object
}

func (c *collector) contentOf(f field, now moment) Object {
	return untyped(c.follow(f.holder, f.name, now))
}

// A holding is what a field has from some moment on, for the code in one stretch of a function.
type holding struct {
	object    *Object // This is nil if it has no name but the field's.
	certainty certainty
	since     moment
	within    stretch
}

func (c *collector) hold(field Object, h holding) {
	holdings := h.since.body.holdings
	holdings[field] = append(holdings[field], h)
	c.noteField(field)
}

// holdingAt returns what a field has at a moment. A closure starts with what the function around it has when it runs.
func (c *collector) holdingAt(field Object, now moment) holding {
	for ; now.body != nil; now = now.body.runsAt {
		if h := now.body.holdingAt(field, now); h != nil && isSame(h.object, &field) {
			return holding{} // It has its own object back.
		} else if h != nil {
			return *h
		}
	}
	return holding{object: c.builtInto(field.Variable)[field.Path]}
}

// holdingAt returns nil if the function itself hasn't changed the field. One whose struct is lost is lost with it.
func (b *body) holdingAt(field Object, now moment) *holding {
	if len(b.holdings) == 0 {
		return nil
	}
	found := lastAt(b.holdings[field], now)
	for _, path := range pathsTo(field.Path) {
		outer := lastAt(b.holdings[Object{Variable: field.Variable, Path: path}], now)
		if outer != nil && outer.object == nil && (found == nil || outer.since.compare(found.since) > 0) {
			found = outer
		}
	}
	return found
}

func lastAt(holdings []holding, now moment) *holding {
	for i := len(holdings) - 1; i >= 0; i-- {
		if h := &holdings[i]; h.within.has(now.at) && h.since.compare(now) <= 0 {
			return h
		}
	}
	return nil
}

// builtInto returns, by their paths, the parts that a variable gets along with its only value.
func (c *collector) builtInto(variable int) map[string]*Object {
	if parts, known := c.built[variable]; known {
		return parts
	}
	c.built[variable] = nil // A literal that's built from its own fields ends the search.
	v := c.variables[variable]
	return c.build(variable, c.partsBoxed(c.onlyValue(v), v.Type()))
}

func (c *collector) build(variable int, given []part) map[string]*Object {
	parts := map[string]*Object{}
	for _, p := range given {
		if _, isGiven := parts[p.path]; !isGiven {
			parts[p.path] = p.object
			c.noteField(Object{Variable: variable, Path: p.path})
		}
	}
	c.built[variable] = parts
	return parts
}

// noteField records that a field may hold a part, so that it's looked at along with its struct.
func (c *collector) noteField(field Object) {
	for _, path := range slices.Backward(pathsTo(field.Path)) {
		holder, name := Object{Variable: field.Variable, Path: path}, field.Path[len(path):]
		if slices.Contains(c.fieldNames[holder], name) {
			return
		}
		c.fieldNames[holder], field = append(c.fieldNames[holder], name), holder
	}
}

// partsIn lists the parts that a value has where it's written, and theirs.
func (c *collector) partsIn(v value) []part {
	if v.expr == nil {
		return nil
	}
	if holder := c.objectIn(v, nil); holder != nil {
		return c.partsUnder([]part{{"", holder}}, c.momentAfter(v.expr))
	}
	built := c.partsBuilt(v)
	return append(built, c.partsUnder(built, c.momentAfter(v.expr))...)
}

func (c *collector) wholeAndParts(v value) []part {
	return append([]part{{"", c.objectIn(v, nil)}}, c.partsIn(v)...)
}

// ownParts is like partsUnder, but doesn't go on into the parts.
func (c *collector) ownParts(holder Object, now moment) (parts []part) {
	c.builtInto(holder.Variable)
	for _, name := range c.fieldNames[holder] {
		next := field{holder, name}.object()
		if held := c.holdingAt(next, now).object; held != nil {
			parts = append(parts, part{name, held})
			continue
		}
		for _, p := range c.ownParts(next, now) {
			parts = append(parts, part{name + p.path, p.object})
		}
	}
	return parts
}

// partsUnder lists what some parts hold at a moment, from the nearest. It doesn't go round a cycle of structs.
func (c *collector) partsUnder(starts []part, now moment) (parts []part) {
	type visit struct {
		path  string
		trail []Object // from the start
	}
	var pending []visit
	for _, p := range starts {
		if p.object != nil {
			pending = append(pending, visit{p.path, []Object{untyped(*p.object)}})
		}
	}
	for ; len(pending) > 0 && now.body.mayHave(len(parts)); pending = pending[1:] {
		trail := pending[0].trail
		holder := trail[len(trail)-1]
		c.builtInto(holder.Variable)
		for _, name := range c.fieldNames[holder] {
			path, next := pending[0].path+name, Object{Variable: holder.Variable, Path: holder.Path + name}
			if isTooDeep(path) {
				continue
			}
			if held := c.holdingAt(next, now).object; held != nil {
				parts, next = append(parts, part{path, held}), untyped(*held)
			}
			if !slices.Contains(trail, next) {
				pending = append(pending, visit{path, append(slices.Clip(trail), next)})
			}
		}
	}
	return parts
}
