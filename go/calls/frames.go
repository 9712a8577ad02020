package calls

import (
	"cmp"
	"go/types"
	"slices"
	"strings"
)

// A frame is one run of a helper, as its caller sees it.
type frame struct {
	body, caller *body
	bindings     []Binding
	isCallback   bool
	madeUp       []int  // the caller's variables for objects that only the helper names
	span         *Range // the caller's steps, from the helper's first to its last
}

func (f *frame) cover(step int) {
	if f.span == nil {
		f.span = &Range{First: step}
	}
	f.span.Last = step
}

// translate takes a binding to one of a helper's objects, and returns the bindings to its caller's.
func (c *collector) translate(b Binding, f *frame) []Binding {
	v := c.variables[b.Outer.Variable]
	if c.owners[v] != f.body {
		return []Binding{b}
	}
	var whole, fields []Binding
	longest := 0
	for _, link := range f.bindings {
		if link.Inner.Variable != b.Outer.Variable || b.Method != nil && link.Method != nil && *b.Method != *link.Method {
			continue
		}
		next := Binding{b.Inner, link.Outer, cmp.Or(b.Method, link.Method)}
		if rest, ok := cutPath(b.Outer.Path, link.Inner.Path); ok && len(link.Inner.Path) >= longest {
			if len(link.Inner.Path) > longest { // A binding for a field wins over one for its struct.
				whole, longest = nil, len(link.Inner.Path)
			}
			if rest != "" {
				next.Outer.Path, next.Outer.TypeName = link.Outer.Path+rest, b.Outer.TypeName
			}
			whole = append(whole, next)
		} else if rest, ok := cutPath(link.Inner.Path, b.Outer.Path); ok && rest != "" {
			next.Inner.Path += rest
			fields = append(fields, next)
		}
	}
	if whole == nil {
		c.makeUpVariable(v, f)
		return c.translate(b, f)
	}
	return append(whole, fields...)
}

// makeUpVariable gives the caller a name for one of the helper's variables. Each run has its own.
func (c *collector) makeUpVariable(inner *types.Var, f *frame) {
	outer := types.NewVar(inner.Pos(), inner.Pkg(), inner.Name(), inner.Type())
	c.owners[outer] = f.caller
	object := Object{Variable: c.variableID(outer), TypeName: typeName(outer.Type())}
	f.madeUp = append(f.madeUp, object.Variable)
	f.bindings = append(f.bindings, Binding{Inner: Object{Variable: c.variableID(inner)}, Outer: object})
}

func (f *frame) isMadeUp(object *Object) bool { return slices.Contains(f.madeUp, object.Variable) }

// cutPath returns the rest of a path, if it leads through prefix.
func cutPath(path, prefix string) (rest string, ok bool) {
	rest, ok = strings.CutPrefix(path, prefix)
	return rest, ok && (rest == "" || rest[0] == '.' || rest[0] == '[')
}
