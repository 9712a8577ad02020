package calls

import (
	"go/ast"
	"go/token"
	"go/types"
	"slices"
)

// A site is a point at which a function runs another.
type site struct {
	call    *ast.CallExpr
	line    int
	moment  moment
	callee  []function
	args    [][]function
	results []*cell // nil for those that aren't functions

	isMachine bool // It's in a loop that goes on to call what it returns.
	isReturn  bool // It stands for the functions that a return statement gives.
}

// unseen stands for a call that's made by code that we can't see or follow.
var unseen = &ast.CallExpr{}

// A walker lists one function's sites, and follows function values through its variables.
type walker struct {
	*collector
	body            *body
	sites, deferred []*site
	holdings        map[*types.Var]*cell    // what each variable holds at this point
	given           map[ast.Expr][]function // to each assignment's target
}

// sitesOf lists a function's sites in source order, except that the deferred ones come last.
func (c *collector) sitesOf(b *body) []*site {
	w := &walker{collector: c, body: b, holdings: map[*types.Var]*cell{}, given: map[ast.Expr][]function{}}
	b.parameters = make([]*cell, b.signature.Params().Len())
	for i := range b.parameters {
		if takesFunctions(b.signature, i) {
			b.parameters[i] = &cell{owner: b, isSupplied: true}
			w.hold(b.signature.Params().At(i), b.parameters[i])
		}
	}
	b.results = make([][]function, b.signature.Results().Len())
	b.returnedAt = make([][]*site, len(b.results))
	w.walk(b.block)
	w.findMachines()
	slices.Reverse(w.deferred)
	return append(w.sites, w.deferred...)
}

func takesFunctions(signature *types.Signature, parameter int) bool {
	t := signature.Params().At(parameter).Type()
	if list, ok := t.(*types.Slice); ok && signature.Variadic() && parameter == signature.Params().Len()-1 {
		t = list.Elem()
	}
	return is[*types.Signature](t)
}

func is[T types.Type](t types.Type) (ok bool) {
	if t != nil {
		_, ok = t.Underlying().(T)
	}
	return ok
}

func (w *walker) walk(root ast.Node) {
	ast.Inspect(root, func(node ast.Node) bool {
		switch node := node.(type) {
		case *ast.DeferStmt:
			w.call(node.Call, &w.deferred)
		case *ast.GoStmt:
			w.evaluate(node.Call)
		case *ast.ExprStmt:
			w.evaluate(node.X)
		case *ast.ReturnStmt:
			w.returnAll(node)
		case *ast.AssignStmt:
			w.assignAll(node.Lhs, node.Rhs)
		case *ast.ValueSpec:
			var names []ast.Expr
			for _, name := range node.Names {
				names = append(names, name)
			}
			w.assignAll(names, node.Values)
		case *ast.ForStmt:
			for _, piece := range []ast.Node{node.Init, node.Cond, node.Body, node.Post} {
				if piece != nil {
					w.walk(piece)
				}
			}
		case *ast.RangeStmt:
			if node.Value == nil || !is[*types.Slice](w.Info.TypeOf(node.X)) {
				return true
			}
			w.assignAll([]ast.Expr{node.Value}, []ast.Expr{node.X})
			w.walk(node.Body)
		case *ast.BinaryExpr: // Comparing a function with nil doesn't run it.
			w.evaluate(node.X)
			w.evaluate(node.Y)
		case *ast.CallExpr, *ast.FuncLit, *ast.Ident:
			w.store(w.evaluate(node.(ast.Expr)), node)
		default:
			return true
		}
		return false
	})
}

// evaluate lists the sites in an expression, and returns the functions that it may stand for. A
// variadic parameter and its elements stand for all that were passed.
func (w *walker) evaluate(expr ast.Expr) []function {
	var held []function
	switch expr := ast.Unparen(expr).(type) {
	case *ast.FuncLit:
	case *ast.Ident:
		held = w.heldBy(expr)
	case *ast.SelectorExpr:
		w.walk(expr.X)
	case *ast.IndexExpr:
		held = w.evaluate(expr.X)
		w.walk(expr.Index)
	case *ast.CallExpr:
		return w.call(expr, &w.sites)[0]
	default:
		w.walk(expr)
	}
	if t := w.targetOf(&ast.CallExpr{Fun: expr}); t.body != nil || t.method != "" {
		return []function{{expr: expr}}
	}
	return held
}

// evaluateAll is for a list of expressions, or for one call that gives several values.
func (w *walker) evaluateAll(exprs []ast.Expr) [][]function {
	var values [][]function
	for _, expr := range exprs {
		if call, ok := ast.Unparen(expr).(*ast.CallExpr); ok && len(exprs) == 1 {
			return w.call(call, &w.sites)
		}
		values = append(values, w.evaluate(expr))
	}
	return values
}

// call adds a site, and returns the functions in each of its results, of which there's at least one.
func (w *walker) call(call *ast.CallExpr, sites *[]*site) [][]function {
	s := &site{call: call, line: w.lineOf(call.Lparen), moment: w.body.momentOf(call), callee: w.evaluate(call.Fun), args: w.evaluateAll(call.Args)}
	if w.Info.Types[call.Fun].IsType() && len(s.args) == 1 { // A conversion gives the same function.
		return s.args
	}
	if name, ok := call.Fun.(*ast.Ident); ok && w.Info.Uses[name] == types.Universe.Lookup("len") {
		return make([][]function, 1)
	}
	w.use(slices.Concat(s.args...))
	w.use(s.callee)
	*sites = append(*sites, s)

	results := typesIn(w.Info.TypeOf(call))
	s.results = make([]*cell, len(results))
	for i, t := range results {
		if is[*types.Signature](t) {
			s.results[i] = &cell{owner: w.body}
		}
	}
	return heldIn(s.results)
}

func typesIn(t types.Type) []types.Type {
	tuple, _ := t.(*types.Tuple)
	if tuple.Len() == 0 {
		return []types.Type{t}
	}
	all := make([]types.Type, tuple.Len())
	for i := range all {
		all[i] = tuple.At(i).Type()
	}
	return all
}

func (w *walker) returnAll(statement *ast.ReturnStmt) {
	exprs := statement.Results
	if len(exprs) == 0 {
		exprs = w.body.resultNames
	}
	results := w.body.signature.Results()
	s := &site{moment: moment{w.body, inOrder, statement.Pos()}, isReturn: true}
	w.body.returnSites = append(w.body.returnSites, s)
	for i, functions := range w.evaluateAll(exprs) {
		if i < results.Len() && is[*types.Signature](results.At(i).Type()) {
			w.use(functions)
			w.body.results[i] = append(w.body.results[i], functions...)
			w.body.returnedAt[i] = append(w.body.returnedAt[i], slices.Repeat([]*site{s}, len(functions))...)
		} else {
			w.store(functions, statement)
		}
	}
}

// store is for functions that go where we can't follow, as into a field or a list. They count as run
// here. A method value or a declared function that's put straight there doesn't count at all.
func (w *walker) store(functions []function, at ast.Node) {
	for _, f := range functions {
		if _, isLiteral := w.definitionOf(f.expr).(*ast.FuncLit); isLiteral || f.cell != nil {
			w.use([]function{f})
			w.sites = append(w.sites, &site{call: unseen, line: w.lineOf(at.Pos()), moment: moment{w.body, inOrder, at.Pos()}, callee: []function{f}})
		}
	}
}

func (w *walker) assignAll(targets, exprs []ast.Expr) {
	for _, target := range targets {
		if _, isName := target.(*ast.Ident); !isName {
			w.walk(target)
		}
	}
	for i, functions := range w.evaluateAll(exprs) {
		if i < len(targets) {
			w.assignFunctions(targets[i], functions)
		}
	}
}

func (w *walker) assignFunctions(target ast.Expr, functions []function) {
	name, _ := target.(*ast.Ident)
	if name != nil && name.Name == "_" {
		return
	}
	w.given[target] = functions
	v, _ := w.Info.ObjectOf(name).(*types.Var)
	if w.owners[v] != w.body {
		w.store(functions, target)
		return
	}
	if earlier := w.holdings[v]; earlier != nil && v.Parent().Innermost(target.Pos()) != v.Parent() {
		functions = append([]function{{cell: earlier}}, functions...) // This branch may not be taken.
	}
	if functions != nil || w.holdings[v] != nil {
		w.hold(v, &cell{owner: w.body, functions: functions})
	}
}

func (w *walker) hold(v *types.Var, held *cell) {
	w.holdings[v] = held
	w.everHeld[v] = append(w.everHeld[v], function{cell: held})
}

// heldBy returns what a variable holds. For a closure that captures it, that's all it's ever given.
func (w *walker) heldBy(name *ast.Ident) []function {
	v, _ := w.Info.ObjectOf(name).(*types.Var)
	if w.owners[v] != w.body {
		return w.everHeld[v]
	}
	if held := w.holdings[v]; held != nil {
		return []function{{cell: held}}
	}
	return nil
}

// use notes that some functions are run, or handed to code that may run them.
func (w *walker) use(functions []function) {
	for _, f := range functions {
		if f.cell != nil {
			if !f.cell.isUsed {
				f.cell.isUsed = true
				w.use(f.cell.functions)
			}
			continue
		}
		t := w.targetOf(&ast.CallExpr{Fun: f.expr})
		if t.receiver != nil {
			w.methodID(t.method) // A rule lists its methods in the order that the source first has them.
		}
		if t.body != nil && t.body != w.body {
			t.body.users = append(t.body.users, w.body)
		}
		w.body.hasCleanups = w.body.hasCleanups || t.isCleanup
	}
}

func (c *collector) lineOf(position token.Pos) int {
	return c.Positions.PositionFor(position, false).Line
}
