package calls

import (
	"go/token"
	"slices"
	"strings"
)

// A struct's parts are followed this many fields down, as a helper's objects are in src/places.stet.
const maxFields = 8

func isTooDeep(path string) bool { return strings.Count(path, ".") > maxFields }

// follow returns the object that a path inside a struct leads to at a position. It has no type name, unless it's a part.
func (c *collector) follow(object Object, path string, at token.Pos) Object {
	for path != "" {
		end := strings.IndexAny(path[1:]+".", ".[") + 1
		object, path = Object{Variable: object.Variable, Path: object.Path + path[:end]}, path[end:]
		if held := c.heldAt(object, at); held != nil {
			object = *held
		}
	}
	return object
}

// heldAt returns the object that a field has at a position, or nil if that has no name but the field's.
func (c *collector) heldAt(field Object, at token.Pos) *Object {
	if c.isReplaced(field, at) {
		return nil
	}
	if object, isBuilt := c.builtInto(field.Variable)[field.Path]; isBuilt {
		return object
	}
	return c.assignedParts[field]
}

// builtInto returns, by their paths, the parts that a variable gets along with its only value.
func (c *collector) builtInto(variable int) map[string]*Object {
	if parts, known := c.built[variable]; known {
		return parts
	}
	c.built[variable] = nil // A literal that's built from its own fields ends the search.
	parts := map[string]*Object{}
	for _, p := range c.partsBuilt(c.onlyValue(c.variables[variable])) {
		if _, isGiven := parts[p.path]; !isGiven {
			parts[p.path] = p.object
			c.noteField(Object{Variable: variable, Path: p.path})
		}
	}
	c.built[variable] = parts
	return parts
}

// noteField records that a field may hold a part, so that it's looked at along with its struct.
func (c *collector) noteField(field Object) {
	for _, path := range slices.Backward(pathsTo(field.Path)) {
		holder, name := Object{Variable: field.Variable, Path: path}, field.Path[len(path):]
		if slices.Contains(c.fieldNames[holder], name) {
			return
		}
		c.fieldNames[holder], field = append(c.fieldNames[holder], name), holder
	}
}

// partsIn lists the parts that a value has where it's written, and theirs.
func (c *collector) partsIn(v value) []part {
	if v.expr == nil {
		return nil
	}
	if holder := c.objectIn(v, nil); holder != nil {
		return c.partsUnder([]part{{"", holder}}, v.expr.End())
	}
	built := c.partsBuilt(v)
	return append(built, c.partsUnder(built, v.expr.End())...)
}

// partsUnder lists what some parts hold at a position, from the nearest. It doesn't go round a cycle of structs.
func (c *collector) partsUnder(starts []part, at token.Pos) (parts []part) {
	type visit struct {
		path  string
		trail []Object // from the start
	}
	var pending []visit
	for _, p := range starts {
		if p.object != nil {
			pending = append(pending, visit{p.path, []Object{untyped(*p.object)}})
		}
	}
	for ; len(pending) > 0; pending = pending[1:] {
		trail := pending[0].trail
		holder := trail[len(trail)-1]
		c.builtInto(holder.Variable)
		for _, name := range c.fieldNames[holder] {
			path, next := pending[0].path+name, Object{Variable: holder.Variable, Path: holder.Path + name}
			if isTooDeep(path) {
				continue
			}
			if held := c.heldAt(next, at); held != nil {
				parts, next = append(parts, part{path, held}), untyped(*held)
			}
			if !slices.Contains(trail, next) {
				pending = append(pending, visit{path, append(slices.Clip(trail), next)})
			}
		}
	}
	return parts
}
