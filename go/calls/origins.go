package calls

import (
	"go/ast"
	"go/token"
	"go/types"
	"regexp"
	"slices"
	"strings"
)

// An origin says where a helper's result may come from, whichever path the helper takes.
type origin struct {
	held      []Object // those that were there before the call, with no type names
	isMade    bool     // It may be new. That doesn't count if the helper keeps it as one of those, as a cache does.
	isUnknown bool     // It may come from code that isn't followed.

	// The helper changes more than its cache, so that it may choose another object the next time.
	movesOn bool
}

func (o origin) isNew() bool { return len(o.held) == 0 && !o.isUnknown }

// isSettled reports whether calls with the same inputs have to give the same object.
func (o origin) isSettled() bool { return len(o.held) > 0 && !o.isMade && !o.isUnknown && !o.movesOn }

// A tracer follows values back through one function's variables and helpers.
type tracer struct {
	*collector
	origin
	body    *body
	visited map[*types.Var]string // each with the path inside it that was wanted
	makers  []*types.Var          // the variables that may be given a new object, with nil for a temporary
}

func (c *collector) newTracer(b *body) *tracer {
	return &tracer{collector: c, body: b, visited: map[*types.Var]string{}}
}

func (c *collector) originOf(r result) origin {
	if o, known := c.origins[r]; known {
		return o
	}
	c.origins[r] = origin{isUnknown: true} // A call that comes back here through another helper ends the search.
	t := c.newTracer(r.body)
	for _, v := range c.returned(r.body, r.index) {
		t.trace(v, nil, "")
	}
	t.weighChanges()
	c.origins[r] = t.origin
	return t.origin
}

// originAt returns the origin of one call's result, with the caller's names for the objects.
func (c *collector) originAt(call *ast.CallExpr, r result) origin {
	t := c.newTracer(&body{}) // No variable is local to this, so none is looked behind.
	t.traceHelper(call, r, nil, "")
	t.isMade = len(t.makers) > 0
	return t.origin
}

// trace follows what's at a path inside a value, which holder is given unless that's nil.
func (t *tracer) trace(v value, holder *types.Var, path string) {
	expr := ast.Unparen(v.expr)
	if v.isElement {
		t.trace(value{expr: expr}, holder, "[]"+path)
		return
	}
	if call, ok := expr.(*ast.CallExpr); ok && t.resultOf(call, v.index) == nil {
		t.traceCall(call, v.index, holder, path)
		return
	}
	if object := t.objectIn(v, nil); object != nil {
		t.traceObject(*object, path)
		return
	}
	if list, ok := expr.(*ast.CompositeLit); ok && strings.HasPrefix(path, "[") {
		t.traceElements(list, holder)
		return
	}
	switch whole := wholeOf(expr); {
	case expr == nil:
		t.isUnknown = true
	case whole != nil && t.objectOf(whole) == nil:
		t.trace(value{expr: whole}, holder, "")
	case !t.Info.Types[expr].IsNil():
		t.makers = append(t.makers, holder)
	}
}

// traceElements is for a getter that looks through a list of its own, which may give any of them.
func (t *tracer) traceElements(list *ast.CompositeLit, holder *types.Var) {
	for _, element := range list.Elts {
		if keyed, ok := element.(*ast.KeyValueExpr); ok {
			element = keyed.Value
		}
		t.trace(value{expr: element}, holder, "")
	}
}

// wholeOf returns the expression that another one looks inside, or nil.
func wholeOf(expr ast.Expr) ast.Expr {
	switch expr := expr.(type) {
	case *ast.SelectorExpr:
		return expr.X
	case *ast.IndexExpr:
		return expr.X
	case *ast.StarExpr:
		return expr.X
	case *ast.TypeAssertExpr:
		return expr.X
	}
	return nil
}

func (t *tracer) traceObject(object Object, path string) {
	v, path := t.variables[object.Variable], object.Path+path
	if !t.isLocal(v) {
		t.hold(Object{Variable: object.Variable, Path: path})
		return
	}
	if earlier, isVisited := t.visited[v]; isVisited {
		t.isUnknown = t.isUnknown || earlier != path // It may go any way along a chain, as n = n.next does.
		return
	}
	t.visited[v] = path
	values := t.assignments[v]
	for _, assigned := range values {
		t.trace(assigned, v, path)
	}
	if len(values) == 0 {
		if isReference(v.Type()) {
			t.isUnknown = true // A type switch sets it, or something that has its address.
		} else {
			t.makers = append(t.makers, v)
		}
	}
}

// Layers of getters can double the choices at each layer. With more than this many, the source is taken
// not to settle the result. That loses no call.
const maxChoices = 32

func (t *tracer) hold(object Object) {
	switch {
	case slices.Contains(t.held, object):
	case len(t.held) < maxChoices:
		t.held = append(t.held, object)
	default:
		t.isUnknown = true
	}
}

func (t *tracer) isLocal(v *types.Var) bool { return t.owners[v] == t.body && !t.body.takes(v) }

func (t *tracer) traceCall(call *ast.CallExpr, index int, holder *types.Var, path string) {
	switch b, fun := t.bodyOf(call.Fun), t.Info.Types[call.Fun]; {
	case fun.IsType():
		t.trace(valueAt(call.Args, 0), holder, path)
	case fun.IsBuiltin(), b == nil && t.seemsToMake(call.Fun):
		t.makers = append(t.makers, holder)
	case b == nil:
		t.isUnknown = true
	case b == t.body: // It can only give what the other paths do, though perhaps from other inputs.
		t.movesOn = true
	default:
		t.traceHelper(call, result{b, index}, holder, path)
	}
}

var makerName = regexp.MustCompile(`^(?i:must)?(?i:new|make|create|build|open|dial|connect|listen|accept|begin|start|clone|copy)($|[^a-z])`)

// seemsToMake is for a call that isn't followed. Only its name can tell os.Open from slog.Default.
func (c *collector) seemsToMake(fun ast.Expr) bool {
	if c.flow.mayMake(fun) {
		return true
	}
	switch fun := ast.Unparen(fun).(type) {
	case *ast.Ident:
		return makerName.MatchString(fun.Name)
	case *ast.SelectorExpr:
		return makerName.MatchString(fun.Sel.Name)
	case *ast.IndexExpr:
		return c.seemsToMake(fun.X)
	case *ast.IndexListExpr:
		return c.seemsToMake(fun.X)
	}
	return false
}

func (t *tracer) traceHelper(call *ast.CallExpr, r result, holder *types.Var, path string) {
	o := t.originOf(r)
	t.isUnknown, t.movesOn = t.isUnknown || o.isUnknown, t.movesOn || o.movesOn
	if o.isMade {
		t.makers = append(t.makers, holder)
	}
	var traced []int // the inputs whose arguments have been followed
	for _, held := range o.held {
		if known := t.knownToCaller(call, r.body, &held); known != nil {
			t.traceObject(*known, path)
		} else if !slices.Contains(traced, held.Variable) {
			traced = append(traced, held.Variable)
			t.trace(t.argumentFor(t.variables[held.Variable], call, r.body), holder, "")
		}
	}
}

// argumentFor returns what a call passes for one of a helper's inputs, if that's a single value.
func (c *collector) argumentFor(input *types.Var, call *ast.CallExpr, b *body) value {
	args := call.Args
	if selector, ok := c.definitionOf(call.Fun).(*ast.SelectorExpr); ok && input == b.signature.Recv() {
		if c.Info.Types[selector.X].IsType() {
			return valueAt(args, 0)
		}
		return value{expr: selector.X}
	}
	parameters := b.signature.Params()
	for i := range parameters.Len() {
		isVariadic := b.signature.Variadic() && i == parameters.Len()-1
		if parameters.At(i) == input && !isVariadic {
			return valueAt(args, i+len(c.argsOf(call))-len(c.targetOf(call).args))
		}
	}
	return value{}
}

// weighChanges tells a cache, which keeps what it makes, from a helper that changes something else.
func (t *tracer) weighChanges() {
	var cached []*types.Var
	for _, a := range t.body.assignments {
		name, _ := a.target.(*ast.Ident)
		if v, _ := t.Info.ObjectOf(name).(*types.Var); t.owners[v] == t.body {
			continue
		}
		target := t.targetObject(a.target)
		if target == nil || t.isLocal(t.variables[target.Variable]) {
			continue
		}
		if stored := t.objectIn(a.value, nil); stored != nil && slices.Contains(t.makers, t.variables[stored.Variable]) {
			if slices.Contains(t.held, Object{Variable: target.Variable, Path: target.Path}) {
				cached = append(cached, t.variables[stored.Variable])
			}
		} else if !isBuilt(a.value.expr) {
			t.movesOn = true
		}
	}
	t.isMade = slices.ContainsFunc(t.makers, func(v *types.Var) bool { return !slices.Contains(cached, v) })
}

// isBuilt reports whether an expression is a literal or a call of new or make, as a cache's start is.
func isBuilt(expr ast.Expr) bool {
	switch expr := ast.Unparen(expr).(type) {
	case *ast.UnaryExpr:
		return expr.Op == token.AND && isBuilt(expr.X)
	case *ast.CallExpr:
		name := types.ExprString(expr.Fun)
		return name == "new" || name == "make"
	case *ast.CompositeLit:
		return true
	}
	return false
}
