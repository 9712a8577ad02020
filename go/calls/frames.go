package calls

import (
	"cmp"
	"go/ast"
	"go/types"
	"slices"
	"strings"
)

// A frame is one run of a helper, as its caller sees it.
type frame struct {
	body, caller *body
	bindings     []Binding
	supplied     map[*cell][]function
	origin       scope     // where the helper was made, if it's a closure that another helper handed over
	captured     []Binding // for the variables that a closure captures
	madeUp       []int     // the caller's variables for objects that only the helper names
	calledAt     moment    // in the caller: when it, or else the helper that made it, is called
	loans        []loan    // those of the wrappers that run it
	isState      bool      // A machine has run it, so it's over before the state that it returns begins.
	span         *Range    // the caller's steps, from the helper's first to the last of its work
}

func (f *frame) cover(step int) {
	if f.span == nil {
		f.span = &Range{First: step}
	}
	f.span.Last = step
}

// A view is the scope in which a call's arguments or its receiver are written, and the moment there at which it runs.
type view struct {
	scope
	moment
}

// bind pairs a helper's objects with its caller's.
func (c *collector) bind(f *frame, t target, call *ast.CallExpr, args, receiver view) {
	for _, same := range byVariable(bindInputs(c.withTemporaries(c.inputsOf(t), args.body, receiver.body))) {
		in, v := args, c.variables[same[0].Inner.Variable]
		if v == f.body.signature.Recv() {
			in = receiver
		}
		for _, b := range same {
			f.bindings = append(f.bindings, c.bindingsAt(in, b)...)
			f.bindings = append(f.bindings, c.bindSlots(b, in)...)
		}
		parts := c.bindParts(same, in)
		if in.phase != inOrder && is[*types.Struct](v.Type()) { // A deferred call copies its own fields at once.
			isCopied := func(b Binding) bool { return isInsideValue(v.Type(), holderOf(b.Inner).Path) }
			in.phase = inOrder
			early := slices.DeleteFunc(c.bindParts(same, in), func(b Binding) bool { return !isCopied(b) })
			parts = append(slices.DeleteFunc(parts, isCopied), early...)
		}
		f.bindings = append(f.bindings, parts...)
	}
	for _, b := range c.outputs(call, f.body) {
		if c.variables[b.Inner.Variable] == f.body.signature.Recv() {
			f.bindings = append(f.bindings, c.bindingsIn(receiver.scope, b)...)
		} else {
			f.bindings = append(f.bindings, c.bindingsIn(args.scope, b)...)
		}
	}
	c.bindSettings(f, call, args.scope)
	for _, id := range f.body.captured {
		outer := Object{Variable: id, TypeName: typeName(c.variables[id].Type())}
		f.captured = append(f.captured, c.bindingsIn(f.origin, Binding{Inner: Object{Variable: id}, Outer: outer})...)
	}
}

func byVariable(bindings []Binding) (groups [][]Binding) {
	for _, b := range bindings {
		at := slices.IndexFunc(groups, func(group []Binding) bool { return group[0].Inner.Variable == b.Inner.Variable })
		if at < 0 {
			at, groups = len(groups), append(groups, nil)
		}
		groups[at] = append(groups[at], b)
	}
	return groups
}

// withParts is like bindingsIn, and adds the bindings for what the object holds.
func (c *collector) withParts(b Binding, in view) []Binding {
	return append(c.bindingsAt(in, b), c.bindParts([]Binding{b}, in)...)
}

// bindParts binds what some bound objects hold. Where several have one inner name, as a list's elements do, a field
// that's bound for one has to be bound for all.
func (c *collector) bindParts(bindings []Binding, in view) (all []Binding) {
	var inners []Object
	outers := map[Object][]Object{}
	for pending := slices.Clone(bindings); len(pending) > 0; pending = pending[1:] {
		b := pending[0]
		elements, isReplaced := c.throughList(b, in.moment)
		if pending = append(pending, elements...); !isReplaced {
			if outers[b.Inner] == nil {
				inners = append(inners, b.Inner)
			}
			outers[b.Inner] = append(outers[b.Inner], b.Outer)
		}
	}
	for _, inner := range inners {
		isBound := map[string]bool{inner.Path: true}
		for _, holder := range outers[inner] {
			for _, p := range c.partsUnder([]part{{inner.Path, &holder}}, in.moment) {
				path, isBox := strings.CutSuffix(p.path, markerPath) // An interface is bound in place of its marker.
				for _, sibling := range outers[inner] {
					if !isBound[path] {
						object := c.follow(sibling, path[len(inner.Path):], in.moment)
						if isBox && object.TypeName == "" {
							object.TypeName = typeName(cmp.Or(c.declaredType(object), c.markedTypes[p.object.Variable]))
						}
						object.TypeName = cmp.Or(object.TypeName, p.object.TypeName)
						b := Binding{Inner: Object{Variable: inner.Variable, Path: path}, Outer: object, IsImplied: isBox || in.body.implies(object)}
						all = append(all, c.bindingsAt(in, b)...)
					}
				}
				isBound[path] = true
			}
		}
	}
	return all
}

// implies reports whether a function has an object only because a helper put it in a field.
func (b *body) implies(object Object) bool {
	return b != nil && (b.isImplied[untyped(object)] || b.outer.implies(object))
}

// bindGlobals shows a declared helper what its caller has put in the fields of packages' variables.
func (c *collector) bindGlobals(f *frame, now moment) {
	for b := now.body; b != nil && f.body.outer == nil; b = b.outer {
		for _, v := range b.givenGlobals {
			if whole := c.objectNamed(v); !bindsWhole(f.captured, *whole) {
				f.captured = append(f.captured, c.withParts(Binding{Inner: untyped(*whole), Outer: *whole}, view{nil, now})...)
			}
		}
	}
}

func bindsWhole(bindings []Binding, inner Object) bool {
	return slices.ContainsFunc(bindings, func(b Binding) bool { return untyped(b.Inner) == untyped(inner) })
}

// withLaterGifts is for what a helper leaves to run later, or runs after its work. That sees the objects that fields
// have got since the helper's call, unless they had another, which it may have read by then.
func (c *collector) withLaterGifts(bindings []Binding, s *step) []Binding {
	if s.now == s.frame.calledAt && s.parts.First == 0 {
		return bindings
	}
	all, returned := slices.Clip(bindings), s.frame.calledAt.next()
	for _, g := range s.now.body.gifts {
		since, now := returned, s.now
		if g.isByWork && g.done == returned && s.parts.First > 0 {
			since, now = s.frame.calledAt, slices.MaxFunc([]moment{now, returned}, moment.compare)
		}
		if g.done.compare(since) <= 0 || g.done.compare(now) > 0 || c.holdingAt(g.field.object(), since).object != nil {
			continue
		}
		object, field := c.holdingAt(g.field.object(), now).object, c.underName(g.field.object())
		for _, b := range bindings {
			rest, isInside := cutPath(field.Path, b.Outer.Path)
			inner := Object{Variable: b.Inner.Variable, Path: b.Inner.Path + rest}
			if object != nil && isInside && b.Outer.Variable == field.Variable && !bindsWhole(all, inner) {
				all = append(all, c.withParts(Binding{Inner: inner, Outer: *object, IsImplied: true}, view{nil, now})...)
			}
		}
	}
	return all
}

// supply fills a helper's parameters, and returns the functions that are passed as some other type.
func (f *frame) supply(args [][]function, in scope) (others []function) {
	f.supplied = map[*cell][]function{}
	for i, arg := range args {
		parameters := f.body.parameters
		if len(parameters) > 0 && parameters[min(i, len(parameters)-1)] != nil {
			parameter := parameters[min(i, len(parameters)-1)]
			f.supplied[parameter] = append(f.supplied[parameter], seenThrough(arg, in)...)
		} else {
			others = append(others, seenThrough(arg, in)...)
		}
	}
	return others
}

// findCaptured lists the variables of enclosing functions that a closure's steps use.
func (c *collector) findCaptured(b *body) {
	note := func(object Object) {
		owner := c.owners[c.variables[object.Variable]]
		if owner != nil && owner != b && !slices.Contains(b.captured, object.Variable) {
			b.captured = append(b.captured, object.Variable)
		}
	}
	for _, s := range b.steps {
		if s.call != nil {
			note(s.call.Object)
		}
		if s.frame != nil {
			for _, binding := range slices.Concat(s.bindings, s.captured) {
				note(binding.Outer)
			}
		}
	}
}

// bindingsAt is like bindingsIn, but looks into lists and interfaces as they are at a moment.
func (c *collector) bindingsAt(in view, b Binding) (bindings []Binding) {
	elements, isReplaced := c.throughList(b, in.moment)
	if elements == nil {
		for _, provided := range c.dispatched(b, in.moment) {
			bindings = append(bindings, c.bindingsIn(in.scope, provided)...)
		}
	} else if !isReplaced {
		bindings = c.bindingsOutside(in.scope, b)
	}
	for _, element := range elements {
		bindings = append(bindings, c.bindingsAt(in, element)...)
	}
	return bindings
}

// noVariable is for the inner side of a binding that's only used to look something up.
const noVariable = -1

// objectsIn returns the objects that one of a scope stands for, or with only one method, those that get its calls.
func (c *collector) objectsIn(in view, object Object, methods Methods) []Object {
	var objects []Object
	for _, b := range c.bindingsAt(in, Binding{Inner: Object{Variable: noVariable}, Outer: object, Methods: methods}) {
		if b.Inner.Path == "" && b.Methods.IsOnly == methods.IsOnly {
			objects = append(objects, b.Outer)
		}
	}
	return objects
}

func (b Binding) to(outer Object) Binding {
	b.Outer = outer
	return b
}

// bindingsIn takes a binding to an object of a scope, and returns the bindings to those outside it.
func (c *collector) bindingsIn(in scope, b Binding) []Binding {
	var bindings []Binding
	for _, name := range c.namesIn(b.Outer) {
		named := b.to(*name.object)
		if name.path != "" && b.Methods.IsOnly {
			continue
		} else if name.path != "" {
			named.Inner.Path, named.Methods = b.Inner.Path+name.path, Methods{}
		}
		elements, isReplaced := c.throughList(named, moment{})
		if !isReplaced {
			bindings = append(bindings, c.bindingsOutside(in, named)...)
		}
		for _, element := range elements {
			bindings = append(bindings, c.bindingsIn(in, element)...)
		}
	}
	return bindings
}

// bindingsOutside is the same, for an object that has no other name in the innermost scope.
func (c *collector) bindingsOutside(in scope, b Binding) (bindings []Binding) {
	if len(in) == 0 {
		return []Binding{b}
	}
	for _, outer := range c.translate(b, in[0]) {
		bindings = append(bindings, c.bindingsIn(in[1:], outer)...)
	}
	return bindings
}

// translate takes a binding to one of a helper's objects, and returns the bindings to its caller's.
func (c *collector) translate(b Binding, f *frame) []Binding {
	v := c.variables[b.Outer.Variable]
	if c.owners[v] != f.body {
		return c.bindingsIn(f.origin, b)
	}
	var whole, fields []Binding
	longest := 0
	for _, link := range f.bindings {
		if link.Inner.Variable != b.Outer.Variable {
			continue
		}
		next := Binding{b.Inner, link.Outer, b.Methods, b.IsImplied || link.IsImplied}
		if rest, ok := cutPath(b.Outer.Path, link.Inner.Path); ok && len(link.Inner.Path) >= longest {
			if rest == "" {
				next.Methods = b.Methods.and(link.Methods)
			} else {
				next.Outer.Path, next.Outer.TypeName = link.Outer.Path+rest, b.Outer.TypeName
			}
			if next.Methods.isEmpty() || rest != "" && link.Methods.IsOnly {
				continue
			}
			if len(link.Inner.Path) > longest { // A binding for a field wins over one for its struct.
				whole, longest = nil, len(link.Inner.Path)
			}
			whole = append(whole, next)
		} else if rest, ok := cutPath(link.Inner.Path, b.Outer.Path); ok && rest != "" && !b.Methods.IsOnly {
			next.Inner.Path, next.Methods = b.Inner.Path+rest, link.Methods
			fields = append(fields, next)
		}
	}
	if whole == nil {
		c.makeUpVariable(v, f)
		return c.translate(b, f)
	}
	for _, next := range whole { // A wrapper's caller is judged for what the wrapper hands to its work.
		if outer := &c.Variables[next.Outer.Variable]; outer.IsTemporary && !c.Variables[b.Outer.Variable].IsTemporary {
			outer.Name, outer.IsTemporary = v.Name()+b.Outer.Path[:longest], false
		}
	}
	return append(whole, fields...)
}

// makeUpVariable gives the caller a name for one of the helper's variables. Each run has its own.
func (c *collector) makeUpVariable(inner *types.Var, f *frame) {
	outer := types.NewVar(inner.Pos(), inner.Pkg(), inner.Name(), inner.Type())
	c.owners[outer] = f.caller
	object := Object{Variable: c.variableID(outer), TypeName: typeName(outer.Type())}
	c.Variables[object.Variable].IsTemporary = c.Variables[c.variableID(inner)].IsTemporary
	f.madeUp = append(f.madeUp, object.Variable)
	f.bindings = append(f.bindings, Binding{Inner: Object{Variable: c.variableID(inner)}, Outer: object})
}

func (f *frame) isMadeUp(object *Object) bool { return slices.Contains(f.madeUp, object.Variable) }

// cutPath returns the rest of a path, if it leads through prefix.
func cutPath(path, prefix string) (rest string, ok bool) {
	rest, ok = strings.CutPrefix(path, prefix)
	return rest, ok && (rest == "" || rest[0] == '.' || rest[0] == '[')
}
