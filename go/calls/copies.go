package calls

import (
	"go/ast"
	"go/token"
	"go/types"
)

// noteOwnChanges finds the types of struct in which a function assigns a field.
func (c *collector) noteOwnChanges(b *body) {
	for _, a := range b.assignments {
		if target, ok := a.target.(*ast.SelectorExpr); ok && c.Info.Selections[target] != nil && c.mayGiveObject(a) {
			indexes := c.Info.Selections[target].Index()
			if _, t := spellFields(c.Info.TypeOf(target.X), indexes[:len(indexes)-1]); t != nil {
				b.noteChanged(typeName(t), a.end)
			}
		}
	}
}

// noteHelpersChanges does the same for its declared helpers' assignments.
func (r fieldReader) noteHelpersChanges(b *body) {
	for _, call := range b.calls {
		if helper := r.bodyOf(call.Fun); helper != nil && helper.outer == nil {
			r.read(helper)
			for _, s := range helper.settings {
				b.noteChanged(s.holder.TypeName, call.End())
			}
		}
	}
}

func (b *body) noteChanged(typeName string, at token.Pos) {
	b.lastChanges[typeName] = max(b.lastChanges[typeName], at)
}

// changes reports whether a function may give something, after a position, to a field in a struct of some type.
func (b *body) changes(t types.Type, after token.Pos) bool {
	if b == nil || !is[*types.Struct](t) {
		return false
	}
	fields := t.Underlying().(*types.Struct)
	for i := range fields.NumFields() {
		if b.changes(fields.Field(i).Type(), after) {
			return true
		}
	}
	for ; b != nil; b = b.outer {
		if b.lastChanges[typeName(t)] > after {
			return true
		}
	}
	return false
}

// copiedBy returns the struct that a value is a copy of, if the two may come to differ. Any other copy is only a
// second name.
func (c *collector) copiedBy(v value) *Object {
	expr := ast.Unparen(v.expr)
	t := c.Info.Types[expr].Type
	if v.isElement || !is[*types.Struct](t) {
		return nil
	}
	var source *Object
	if call, isCall := expr.(*ast.CallExpr); isCall {
		source = c.resultOf(call, v.index)
	} else {
		source = c.objectOf(expr)
	}
	b, after := c.bodyAt(expr.Pos()), expr.End()
	if source == nil || b == nil {
		return nil
	}
	if input := c.variables[source.Variable]; b.takes(input) && isInsideValue(input.Type(), source.Path) && c.isHandedOn[expr] {
		after = token.NoPos // It's a copy of the caller's already.
	}
	if !b.changes(t, after) {
		return nil
	}
	return source
}

// partsCopied lists what each field of a struct holds at the moment that it's copied.
func (c *collector) partsCopied(source Object, t types.Type, now moment) (parts []part) {
	fields := t.Underlying().(*types.Struct)
	for i := range fields.NumFields() {
		name, inner := "."+fields.Field(i).Name(), fields.Field(i).Type()
		object := c.followTo(source, name, inner, now)
		if now.body.changes(inner, token.NoPos) {
			for _, p := range c.partsCopied(*object, inner, now) {
				parts = append(parts, part{name + p.path, p.object})
			}
		} else if !isPlain(inner) {
			parts = append(parts, part{name, object})
		}
	}
	return parts
}
