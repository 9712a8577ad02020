package calls

import (
	"go/ast"
	"go/types"
	"slices"
)

// Methods picks some of an object's methods. Its zero value has them all.
type Methods struct {
	Listed []int
	IsOnly bool // Otherwise it has all but those.
}

func only(methods ...int) Methods { return Methods{methods, true} }

func (m Methods) has(method int) bool { return slices.Contains(m.Listed, method) == m.IsOnly }

func (m Methods) isEmpty() bool { return m.IsOnly && len(m.Listed) == 0 }

// and returns the methods that both have.
func (m Methods) and(other Methods) Methods {
	switch {
	case m.IsOnly:
		return only(slices.DeleteFunc(slices.Clone(m.Listed), func(method int) bool { return !other.has(method) })...)
	case other.IsOnly:
		return other.and(m)
	}
	return Methods{Listed: slices.Concat(m.Listed, other.Listed)}
}

// A promotion is some methods that a struct has from the embedded field at a path.
type promotion struct {
	path    string
	t       types.Type
	methods Methods
}

func (c *collector) promotionsOf(t types.Type) []promotion {
	all, known := c.promotions[t]
	if known || t == nil {
		return all
	}
	for _, method := range c.methodsOf(t) {
		path, provider := spellFields(t, method.Index()[:len(method.Index())-1])
		if path == "" {
			continue
		}
		at := slices.IndexFunc(all, func(p promotion) bool { return p.path == path })
		if at < 0 {
			at, all = len(all), append(all, promotion{path, provider, only()})
		}
		all[at].methods.Listed = append(all[at].methods.Listed, c.methodID(method.Obj().Name()))
	}
	c.promotions[t] = all
	return all
}

// realType returns the type that an object has at a moment, even if it's seen as an interface, or else nil.
func (c *collector) realType(object Object, now moment) types.Type {
	if t := c.declaredType(object); isConcrete(t) {
		return t
	}
	if t := c.typeCalled(object.TypeName); isConcrete(t) {
		return t
	}
	t := c.heldType(object, now)
	c.noteGuise(c.underName(object), t)
	return t
}

// dispatched splits a binding for an interface among the objects that provide its methods. The trail has the structs
// that embed this one, in case it embeds one of them.
func (c *collector) dispatched(b Binding, now moment, trail ...Object) (bindings []Binding) {
	whole, t := b.Outer, c.realType(b.Outer, now)
	if t == nil { // A getter may have fetched one that's known.
		whole = c.underName(whole)
		t = c.realType(whole, now)
	}
	promotions := c.promotionsOf(t)
	if promotions == nil || slices.Contains(trail, untyped(whole)) || !c.mayBeInterface(b.Inner) {
		return []Binding{b}
	}
	own, seen := b, c.typeCalled(whole.TypeName)
	isShared := isAbstract(seen)
	for _, p := range promotions {
		provider := c.followTo(whole, p.path, p.t, now)
		if isAbstract(seen) && c.provides(p, seen) {
			isShared = false
			c.noteGuise(c.underName(*provider), seen)
		}
		if methods := b.Methods.and(p.methods); !methods.isEmpty() {
			next := Binding{Inner: b.Inner, Outer: *provider, Methods: methods, IsImplied: b.IsImplied}
			bindings = append(bindings, c.dispatched(next, now, append(trail, untyped(whole))...)...)
		}
		own.Methods = own.Methods.and(Methods{Listed: p.methods.Listed})
	}
	if isShared { // No one object has all of the interface's calls, so it keeps them too, for its own habits.
		own = b
	}
	if own.Methods.isEmpty() {
		return bindings
	}
	return append([]Binding{own}, bindings...)
}

func (c *collector) mayBeInterface(inner Object) bool {
	return inner.Variable == noVariable || !isConcrete(c.declaredType(inner))
}

// provides reports whether one embedded field has all of an interface's methods.
func (c *collector) provides(p promotion, t types.Type) bool {
	return !slices.ContainsFunc(c.methodNames(t), func(name string) bool { return !p.methods.has(c.methodID(name)) })
}

// benchIn makes up an object for a list's element, if that's a temporary whose methods come from a named one.
func (c *collector) benchIn(l *list, element ast.Expr) *Object {
	given := value{expr: element}
	slot, t := typeInside(c.Info.TypeOf(l.literal), "[]"), c.typeOf(given)
	if c.benches[element] == nil && isAbstract(slot) && isConcrete(t) && c.embedsNamed(t, c.partsBuilt(given)) {
		v := types.NewVar(0, nil, "list[]", t)
		c.owners[v], c.assignments[v], c.madeUpResults[v] = l.owner, []value{given}, nil
		c.benches[element] = &Object{Variable: c.variableID(v), TypeName: typeName(slot)}
	}
	return c.benches[element]
}

func (c *collector) embedsNamed(t types.Type, parts []part) bool {
	return slices.ContainsFunc(parts, func(p part) bool {
		return p.object != nil && !isMarker(p) && slices.ContainsFunc(c.methodsOf(t), func(method *types.Selection) bool {
			path, _ := spellFields(t, method.Index()[:len(method.Index())-1])
			_, isOnTheWay := cutPath(path, p.path)
			_, isBoxed := cutPath(p.path, path)
			return path != "" && (isOnTheWay || isBoxed)
		})
	})
}
