package calls

import (
	"go/ast"
	"slices"
)

// A site is a point at which a function runs another.
type site struct {
	call      *ast.CallExpr
	callbacks []ast.Expr
}

// A walker lists one function's sites.
type walker struct {
	*collector
	body            *body
	sites, deferred []*site
}

// sitesOf lists a function's sites in source order, except that the deferred ones come last.
func (c *collector) sitesOf(b *body) []*site {
	w := &walker{collector: c, body: b}
	w.walk(b.block)
	slices.Reverse(w.deferred)
	return append(w.sites, w.deferred...)
}

func (w *walker) walk(root ast.Node) {
	ast.Inspect(root, func(node ast.Node) bool {
		switch node := node.(type) {
		case *ast.DeferStmt:
			w.call(node.Call, &w.deferred)
		case *ast.CallExpr:
			w.call(node, &w.sites)
		case *ast.FuncLit:
			// We can't see where a literal that's stored or returned runs, so it counts where it's written.
			if !w.isNamedLiteral[node] {
				w.call(mention(node), &w.sites)
			}
		default:
			return true
		}
		return false
	})
}

func (w *walker) call(call *ast.CallExpr, sites *[]*site) {
	s := &site{call: call}
	w.walkOperand(call.Fun)
	for _, arg := range call.Args {
		w.walkOperand(arg)
		if w.use(mention(arg)) {
			s.callbacks = append(s.callbacks, arg)
		}
	}
	w.use(call)
	*sites = append(*sites, s)
}

func (w *walker) walkOperand(expr ast.Expr) {
	if _, isLiteral := ast.Unparen(expr).(*ast.FuncLit); !isLiteral {
		w.walk(expr)
	}
}

// use notes what a call runs, and returns whether that's something we know.
func (w *walker) use(call *ast.CallExpr) bool {
	t := w.targetOf(call)
	if t.receiver != nil {
		w.methodID(t.method) // A rule lists its methods in the order that the source first has them.
	}
	if t.body != nil {
		t.body.users = append(t.body.users, w.body)
	}
	w.body.hasCleanups = w.body.hasCleanups || t.isCleanup
	return t.receiver != nil || t.body != nil
}

// mention makes up a call for a function value whose real call we can't see.
func mention(expr ast.Expr) *ast.CallExpr {
	return &ast.CallExpr{Fun: expr, Lparen: expr.Pos()}
}

func isMention(call *ast.CallExpr) bool { return !call.Rparen.IsValid() }

func (c *collector) lineOf(call *ast.CallExpr) int {
	return c.Positions.PositionFor(call.Lparen, false).Line
}
