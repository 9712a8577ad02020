package calls

import (
	"cmp"
	"go/ast"
	"go/token"
	"go/types"
	"slices"
)

// A moment is a point in the run of a function. Outside any function, it has no body.
type moment struct {
	body  *body
	phase phase
	at    token.Pos // where what's then running is written
}

// The calls of the later phases run from the last one written to the first.
type phase int

const (
	inOrder phase = iota
	amongDeferred
	amongCleanups
)

func (m moment) compare(other moment) int {
	if m.phase == inOrder {
		return cmp.Or(cmp.Compare(m.phase, other.phase), cmp.Compare(m.at, other.at))
	}
	return cmp.Or(cmp.Compare(m.phase, other.phase), cmp.Compare(other.at, m.at))
}

// next takes the moment at which a call runs, and returns the one at which it has returned.
func (m moment) next() moment {
	if m.phase == inOrder {
		return moment{m.body, m.phase, m.at + 1}
	}
	return moment{m.body, m.phase, m.at - 1}
}

func (b *body) start() moment { return moment{b, inOrder, b.block.Pos()} }
func (b *body) exit() moment  { return moment{b, amongDeferred, b.block.Pos()} }

// momentOf returns when one of a function's calls runs.
func (b *body) momentOf(call *ast.CallExpr) moment {
	if b != nil && slices.Contains(b.deferred, call) {
		return moment{b, amongDeferred, call.Rparen}
	}
	return moment{b, inOrder, call.Rparen}
}

// momentAfter returns when an expression has been read. A bare return reads the results' names as they're declared.
func (c *collector) momentAfter(expr ast.Expr) moment {
	name, _ := expr.(*ast.Ident)
	if v, ok := c.Info.Defs[name].(*types.Var); ok && c.owners[v] != nil && slices.Contains(c.owners[v].resultNames, expr) {
		return c.owners[v].exit()
	}
	return moment{c.bodyAt(expr.Pos()), inOrder, expr.End()}
}

// bodyAt returns the innermost function whose block has a position, or nil.
func (c *collector) bodyAt(at token.Pos) *body {
	n, _ := slices.BinarySearchFunc(c.bodiesInOrder, at, func(b *body, at token.Pos) int { return cmp.Compare(b.block.Pos(), at) })
	if n == 0 {
		return nil
	}
	b := c.bodiesInOrder[n-1]
	for b != nil && at >= b.block.End() {
		b = b.outer
	}
	return b
}

// A stretch is a piece of the source. Both ends are included.
type stretch struct{ from, to token.Pos }

func stretchOf(node ast.Node) stretch { return stretch{node.Pos(), node.End()} }

func (s stretch) has(at token.Pos) bool { return s.from <= at && at <= s.to }

// noteBranches records the pieces of a node that the code after them can run without.
func (b *body) noteBranches(node ast.Node) {
	switch node := node.(type) {
	case *ast.IfStmt:
		b.ifs, b.branches = append(b.ifs, node), append(b.branches, stretchOf(node.Body))
		if node.Else != nil {
			b.branches = append(b.branches, stretchOf(node.Else))
		}
	case *ast.BinaryExpr:
		if node.Op == token.LAND || node.Op == token.LOR {
			b.branches = append(b.branches, stretchOf(node.Y))
		}
	case *ast.ForStmt, *ast.RangeStmt, *ast.CaseClause, *ast.CommClause, *ast.GoStmt:
		b.branches = append(b.branches, stretchOf(node))
	}
}

// branchAt returns the innermost branch that has a position, or else the whole function.
func (b *body) branchAt(at token.Pos) stretch {
	for _, branch := range slices.Backward(b.branches) { // The inner ones come later.
		if branch.has(at) {
			return branch
		}
	}
	return stretchOf(b.block)
}

// reachOf returns the code that may run after a position. That's less than all, inside a branch that returns.
func (b *body) reachOf(at token.Pos) stretch {
	for _, statement := range b.returns {
		if branch := b.branchAt(statement.Pos()); statement.End() >= at && branch.has(at) {
			return branch
		}
	}
	return stretchOf(b.block)
}
