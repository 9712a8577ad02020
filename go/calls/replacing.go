package calls

import (
	"go/ast"
	"go/token"
	"go/types"
	"slices"
)

// A stretch is a piece of the source. Both ends are included.
type stretch struct{ from, to token.Pos }

func (s stretch) has(at token.Pos) bool { return s.from <= at && at <= s.to }

// isReplaced reports whether a field has lost its object, or any field on the way to it has.
func (c *collector) isReplaced(field Object, at token.Pos) bool {
	return slices.ContainsFunc(append(pathsTo(field.Path), field.Path), func(path string) bool {
		replaced := c.replaced[Object{Variable: field.Variable, Path: path}]
		return slices.ContainsFunc(replaced, func(s stretch) bool { return s.has(at) })
	})
}

// A setting is a field of a function's input that it always gives another object, which may have no name.
type setting struct {
	field
	object *Object
}

// replaceByAssignment is for an assignment that isn't joined. A list may be the same one, grown or cut.
func (r fieldReader) replaceByAssignment(a assignment, b *body) {
	given, ok := r.fieldGivenBy(a)
	if !ok || given.path == "" || is[*types.Slice](r.Info.TypeOf(a.target)) {
		return
	}
	object := r.objectIn(a.value, r.Info.TypeOf(a.target))
	if call, ok := ast.Unparen(a.value.expr).(*ast.CallExpr); ok && r.resultOf(call, a.value.index) == nil {
		object = nil // It's new, and the field would only be its keeper.
	}
	if !isSame(object, r.objectOf(a.target)) {
		r.replaced[given.object()] = append(r.replaced[given.object()], stretch{a.target.Pos(), a.target.End()})
		r.replace(setting{given, object}, a.end(), b)
	}
}

// replaceByHelper reads a call's helper, and then takes over that one's settings.
func (r fieldReader) replaceByHelper(call *ast.CallExpr, b *body) {
	helper := r.bodyOf(call.Fun)
	r.read(helper)
	for _, s := range r.settings[helper] {
		holder, object := r.knownToCaller(call, helper, &s.holder), r.knownToCaller(call, helper, s.object)
		had := r.knownToCaller(call, helper, &Object{Variable: s.holder.Variable, Path: s.path})
		if holder != nil && !isSame(object, had) {
			r.replace(setting{field{untyped(*holder), s.path}, object}, call.End(), b)
		}
	}
}

func isSame(a, b *Object) bool { return a != nil && b != nil && untyped(*a) == untyped(*b) }

// replace notes a setting that's done at a position, for the rest of its branch and for the callers.
func (r fieldReader) replace(s setting, at token.Pos, b *body) {
	end := b.endOfBranch(at)
	r.replaced[s.field.object()] = append(r.replaced[s.field.object()], stretch{at, end})

	v := r.variables[s.holder.Variable]
	isCallers := s.holder.Path == "" && b.takes(v) && is[*types.Pointer](v.Type()) && len(r.assignments[v]) == 1
	isAlways := end == b.block.End() && (len(b.returns) == 0 || b.returns[0].End() >= at)
	if isCallers && isAlways && !slices.ContainsFunc(r.settings[b], func(other setting) bool { return other.field == s.field }) {
		r.settings[b] = append(r.settings[b], s)
	}
}

// noteBranches records the pieces of a node that the code after them can run without.
func (b *body) noteBranches(node ast.Node) {
	switch node := node.(type) {
	case *ast.IfStmt:
		b.branches = append(b.branches, stretch{node.Body.Pos(), node.End()}, stretch{node.Body.Pos(), node.Body.End()})
	case *ast.ForStmt, *ast.RangeStmt, *ast.CaseClause, *ast.CommClause, *ast.BinaryExpr, *ast.DeferStmt, *ast.GoStmt:
		b.branches = append(b.branches, stretch{node.Pos(), node.End()})
	}
}

// endOfBranch returns the end of the code that can only run after what ends at a position has.
func (b *body) endOfBranch(at token.Pos) token.Pos {
	for _, branch := range slices.Backward(b.branches) { // The inner ones come later.
		if branch.has(at) {
			return branch.to
		}
	}
	return b.block.End()
}
