package calls

import (
	"fmt"
	"go/ast"
	"go/types"
	"slices"
)

// findMachines marks the sites where a loop calls a variable and gives it the result, as in s = s(f). Whatever else
// the loop gives that variable is another state to start from.
func (w *walker) findMachines() {
	for _, s := range w.sites {
		name, _ := w.definitionOf(s.call.Fun).(*ast.Ident)
		v, _ := w.Info.Uses[name].(*types.Var)
		if v == nil || nextIn(v.Type()) < 0 {
			continue
		}
		var given []function
		for _, a := range w.body.assignments {
			if w.Info.Uses[w.nameIn(a.target)] == v && w.body.repeats(v, s.call, a.target) {
				given = append(given, w.given[a.target]...)
			}
		}
		if next := nextIn(v.Type()); next < len(s.results) && holds(given, s.results[next], map[*cell]bool{}) {
			w.use(given)
			s.callee, s.isMachine = append(slices.Clip(s.callee), given...), true
		}
	}
}

// nextIn returns which of a function's results is the next state, or else -1. That's one whose type returns itself.
func nextIn(t types.Type) int {
	for i, result := range resultsOf(t) {
		if slices.ContainsFunc(resultsOf(result), func(later types.Type) bool { return types.Identical(later, result) }) {
			return i
		}
	}
	return -1
}

func resultsOf(t types.Type) []types.Type {
	if !is[*types.Signature](t) || t.Underlying().(*types.Signature).Results().Len() == 0 {
		return nil
	}
	return typesIn(t.Underlying().(*types.Signature).Results())
}

// repeats reports whether one loop has both nodes, and keeps a variable from each pass to the next.
func (b *body) repeats(v *types.Var, one, other ast.Node) bool {
	return slices.ContainsFunc(b.loops, func(loop stretch) bool {
		return loop.has(one.Pos()) && loop.has(other.Pos()) && !loop.has(v.Pos())
	})
}

func holds(functions []function, wanted *cell, isSeen map[*cell]bool) bool {
	return slices.ContainsFunc(functions, func(f function) bool {
		if f.cell == nil || isSeen[f.cell] {
			return false
		}
		isSeen[f.cell] = true
		return f.cell == wanted || holds(f.cell.functions, wanted, isSeen)
	})
}

// A machine runs each state that some others lead to. That's the only way to learn what a state returns, so their
// events are kept aside until they can be put in order.
type machine struct {
	*runner
	site    *site
	in      scope
	results [][]function // apart from the states

	states   map[string]*state
	hasRun   map[ast.Expr]bool
	trail    []*state // from a start to the one that's being read
	unplaced []*state // those whose groups aren't known yet
	groups   []*group

	isOutermost bool
	spent       int // of the limit on function values, before any one state's own
}

type state struct {
	function
	events            []event
	next              []*state
	reachedAt, lowest int // when it was first reached, and the earliest unplaced state that it leads to
	group             *group
}

// A group is some states that all lead to each other, in the order first reached.
type group struct {
	states   []*state
	waitsFor int // returns that lead here from other groups
}

// runMachine returns the functions in the site's other results.
func (r *runner) runMachine(starts []function, s *site, in scope) [][]function {
	if slices.ContainsFunc(starts, func(f function) bool { return f.cell != nil }) { // Only a caller can tell.
		if len(starts) == 1 {
			return r.pause(starts[0].cell, s, in)
		}
		return r.pause(&cell{owner: r.body, functions: starts}, s, in)
	}
	m := &machine{runner: r, site: s, in: in, results: make([][]function, len(s.results))}
	m.states, m.hasRun = map[string]*state{}, map[ast.Expr]bool{}
	m.isOutermost, m.spent, r.isInMachine = !r.isInMachine, r.followed, true
	for _, f := range starts {
		m.reach(f)
	}
	r.isInMachine = !m.isOutermost
	for _, g := range m.inOrder() {
		for _, one := range g.states {
			r.events = append(r.events, one.events...)
		}
	}
	return m.results
}

// reach reads a state and those that it leads to, and groups them as Tarjan's algorithm does.
func (m *machine) reach(f function) *state {
	key := m.identify(f, map[string]bool{})
	if known := m.states[key]; known != nil {
		return known
	}
	if at := slices.IndexFunc(m.trail, func(earlier *state) bool { return isWrittenAs(f, earlier.function) }); at >= 0 {
		return m.trail[at] // It's a recursion, as along a linked list.
	}
	s := &state{function: f, reachedAt: len(m.states), lowest: len(m.states)}
	first := len(m.unplaced)
	m.states[key], m.trail, m.unplaced = s, append(m.trail, s), append(m.unplaced, s)
	var returned []function
	s.events = m.record(func() { returned = m.read(f) })
	for _, one := range returned {
		next := m.reach(one)
		if s.next = append(s.next, next); next.group == nil {
			s.lowest = min(s.lowest, next.lowest)
		}
	}
	m.trail = m.trail[:len(m.trail)-1]
	if s.lowest == s.reachedAt {
		g := &group{states: slices.Clone(m.unplaced[first:])}
		for _, member := range g.states {
			member.group = g
		}
		m.groups, m.unplaced = append(m.groups, g), m.unplaced[:first]
	}
	return s
}

// read runs one state, and returns those that it may lead to. Each state has the whole limit on function values to
// itself, less one for each time that another has been read again with other objects.
func (m *machine) read(f function) (next []function) {
	if m.hasRun[f.expr] {
		m.spent++
	}
	if m.hasRun[f.expr] = true; m.isOutermost {
		m.followed = m.spent
	}
	if !m.spend() {
		return nil
	}
	at := nextIn(m.Info.TypeOf(f.expr))
	for i, returned := range m.callOne(f, m.site, m.in) {
		switch {
		case i == at:
			for _, one := range returned {
				one.scope[len(one.scope)-1].isState = true
			}
			next = m.resolve(returned)
		case i < len(m.results):
			m.results[i] = append(m.results[i], returned...)
		}
	}
	return next
}

// inOrder takes, each time, the first group to be reached of those that no other still leads to.
func (m *machine) inOrder() (order []*group) {
	for _, g := range m.groups {
		for _, later := range g.exits() {
			later.waitsFor++
		}
	}
	ready := slices.DeleteFunc(m.groups, func(g *group) bool { return g.waitsFor > 0 })
	for len(ready) > 0 {
		first := slices.MinFunc(ready, func(a, b *group) int { return a.states[0].reachedAt - b.states[0].reachedAt })
		order, ready = append(order, first), slices.DeleteFunc(ready, func(g *group) bool { return g == first })
		for _, later := range first.exits() {
			if later.waitsFor--; later.waitsFor == 0 {
				ready = append(ready, later)
			}
		}
	}
	return order
}

func (g *group) exits() (others []*group) {
	for _, s := range g.states {
		for _, next := range s.next {
			if next.group != g {
				others = append(others, next.group)
			}
		}
	}
	return others
}

// isWrittenAs reports whether two states come from the same source, by way of the same calls of helpers that make them.
func isWrittenAs(f, other function) bool {
	makers := func(in scope) scope {
		return slices.DeleteFunc(slices.Clone(in), func(f *frame) bool { return f.isState })
	}
	return f.expr == other.expr && f.cell == other.cell && slices.Equal(makers(f.scope), makers(other.scope))
}

// identify spells out a state: its function, with the objects and the functions that it's bound to.
func (m *machine) identify(f function, isSpelled map[string]bool) string {
	if f.cell != nil {
		return fmt.Sprintf("%p", f.cell)
	}
	t := m.targetOf(&ast.CallExpr{Fun: f.expr})
	key, bound := fmt.Sprintf("%p %s", t.body, t.method), append([]part{{"", t.receiver}}, t.receiverParts...)
	for _, v := range m.capturedBy(t.body) {
		if !is[*types.Signature](v.Type()) {
			bound = append(bound, part{"", m.objectNamed(v)})
		}
		for _, held := range m.resolve(seenThrough(m.everHeld[v], f.scope)) {
			if name := fmt.Sprintf("%p %p %v", held.expr, held.cell, held.scope); !isSpelled[name] {
				isSpelled[name] = true
				key += "(" + m.identify(held, isSpelled) + ")"
			}
		}
	}
	for _, p := range bound {
		if p.object != nil {
			for _, object := range m.objectsIn(view{scope: f.scope}, *p.object, Methods{}) {
				key += fmt.Sprint(untyped(object))
			}
		}
	}
	return key
}

// capturedBy lists the variables that a closure has from the functions around it, apart from numbers and strings.
func (c *collector) capturedBy(closure *body) (captured []*types.Var) {
	if closure == nil || closure.outer == nil {
		return nil
	}
	ast.Inspect(closure.block, func(node ast.Node) bool {
		name, _ := node.(*ast.Ident)
		v, _ := c.Info.Uses[name].(*types.Var)
		for b := closure.outer; v != nil && b != nil; b = b.outer {
			if c.owners[v] == b && !v.IsField() && !is[*types.Basic](v.Type()) && !slices.Contains(captured, v) {
				captured = append(captured, v)
			}
		}
		return true
	})
	return captured
}
