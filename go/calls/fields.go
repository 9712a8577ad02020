package calls

import (
	"go/ast"
	"go/token"
	"go/types"
)

// A field is one field of an object, or with no path all of them, as *b = other gives.
type field struct {
	holder Object // with no type name
	path   string
}

// fieldGivenBy returns the field that an assignment gives a value, if it does. Nil only clears one.
func (c *collector) fieldGivenBy(a assignment) (field, bool) {
	var holder *Object
	var path string
	switch target := a.target.(type) {
	case *ast.StarExpr:
		holder = c.objectOf(target.X)
	case *ast.SelectorExpr:
		if selection := c.Info.Selections[target]; selection != nil {
			embedded := selection.Index()[:len(selection.Index())-1]
			holder, path = c.fieldOf(target.X, embedded), "."+target.Sel.Name
		}
	}
	if holder == nil || c.Info.Types[a.value.expr].IsNil() {
		return field{}, false
	}
	return field{untyped(*holder), path}, true
}

func (f field) object() Object {
	return Object{Variable: f.holder.Variable, Path: f.holder.Path + f.path}
}

func untyped(object Object) Object { return Object{Variable: object.Variable, Path: object.Path} }

// A fieldReader finds the assignments that give a struct a part, as its literal would, and those that replace one.
type fieldReader struct {
	*collector
	timesGiven map[field]int
	isRead     map[*body]bool
	settings   map[*body][]setting
}

func (c *collector) readFields() {
	r := fieldReader{c, map[field]int{}, map[*body]bool{}, map[*body][]setting{}}
	for _, b := range c.bodies {
		for _, a := range b.changes {
			if given, ok := c.fieldGivenBy(a); ok {
				r.timesGiven[given]++
			}
		}
	}
	c.forgetAnswers()
	for _, b := range c.bodies {
		r.read(b)
	}
}

// read goes in source order, and reads each helper first, since a value may depend on earlier ones.
func (r fieldReader) read(b *body) {
	if b == nil || r.isRead[b] {
		return
	}
	r.isRead[b] = true
	calls := b.calls
	var lasting []assignment
	for _, a := range b.changes {
		for ; len(calls) > 0 && calls[0].Pos() < a.end(); calls = calls[1:] {
			r.replaceByHelper(calls[0], b)
		}
		if !r.join(a, b) {
			r.replaceByAssignment(a, b)
			lasting = append(lasting, a)
		}
	}
	b.changes = lasting
	for _, call := range calls {
		r.replaceByHelper(call, b)
	}
}

func (a assignment) end() token.Pos {
	if a.value.expr == nil {
		return a.target.End()
	}
	return a.value.expr.End()
}

// join makes a named object a part of a struct that its function makes, if that's all the field is given.
func (r fieldReader) join(a assignment, b *body) bool {
	given, ok := r.fieldGivenBy(a)
	if !ok || given.path == "" || r.timesGiven[given] != 1 || r.timesGiven[field{holder: given.holder}] > 0 || !r.startsEmpty(given, b) {
		return false
	}
	object := r.namedIn(a, b)
	if object != nil {
		r.assignedParts[given.object()] = object
		r.noteField(given.object())
		for i, s := range r.replaced[given.object()] { // What a helper gave it first lasts until here.
			r.replaced[given.object()][i].to = min(s.to, a.target.Pos())
		}
	}
	return object != nil
}

// startsEmpty reports whether a function makes or declares a field's struct, with nothing in that field.
func (c *collector) startsEmpty(f field, b *body) bool {
	v := c.variables[f.holder.Variable]
	if f.holder.Path != "" || c.owners[v] != b {
		return false
	}
	if len(c.assignments[v]) == 0 {
		return c.isDeclaredZero[v] && is[*types.Struct](v.Type())
	}
	start := c.onlyValue(v)
	if call, ok := ast.Unparen(start.expr).(*ast.CallExpr); ok && !c.Info.Types[valueAt(call.Args, 0).expr].IsType() {
		return false // new(other) makes a copy.
	}
	_, isGiven := c.builtInto(f.holder.Variable)[f.path]
	return !start.isElement && isBuilt(start.expr) && !isGiven
}

// namedIn returns an assignment's object, unless that's a result that has no name but the target's.
func (c *collector) namedIn(a assignment, b *body) *Object {
	object := c.objectIn(a.value, c.Info.TypeOf(a.target))
	if object == nil {
		return nil
	}
	if v := c.variables[object.Variable]; c.isMadeUpIn(v, a.value.expr) {
		if !c.isSettledFetch(c.onlyValue(v), b) {
			return nil
		}
		return object
	}
	if target := c.objectOf(a.target); target == nil || *target != *object {
		return object
	}
	if !c.isSettledFetch(a.value, b) {
		return nil
	}

	// Only a variable can be joined with what a getter fetches, so one takes the field's place.
	call := ast.Unparen(a.value.expr).(*ast.CallExpr)
	c.keepers[call][a.value.index] = c.makeUp(c.helperName(call.Fun), c.Info.TypeOf(a.target), ownedCall{call, b}, a.value.index)
	return c.objectIn(a.value, nil)
}

func (c *collector) isSettledFetch(v value, b *body) bool {
	call, ok := ast.Unparen(v.expr).(*ast.CallExpr)
	return ok && !v.isElement && c.bodyOf(call.Fun) != nil && c.fetchedBy(ownedCall{call, b}, v.index).isSettled
}
