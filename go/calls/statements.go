package calls

import (
	"go/ast"
	"go/token"
	"go/types"
	"slices"
	"strings"
)

func (t *pathfinder) followAll(statements []ast.Stmt) {
	for i, statement := range statements {
		if s, ok := statement.(*ast.IfStmt); ok && i > 0 {
			t.followIf(s, statements[i-1])
		} else {
			t.follow(statement, "")
		}
	}
}

// follow takes the paths through a statement.
func (t *pathfinder) follow(statement ast.Stmt, label string) {
	switch s := statement.(type) {
	case *ast.BlockStmt:
		t.followAll(s.List)
	case *ast.LabeledStmt:
		t.follow(s.Stmt, s.Label.Name)
	case *ast.IfStmt:
		t.followIf(s)
	case *ast.ForStmt:
		t.pass(s.Init)
		t.pass(s.Cond)
		t.followLoop(label, s.Body, s.Post, s.Cond == nil)
	case *ast.RangeStmt:
		t.passBetween(s.Pos(), s.X.End())
		t.followLoop(label, writtenBody(s), nil, false)
	case *ast.SwitchStmt:
		t.passBetween(s.Pos(), s.Body.Lbrace)
		t.followSwitch(label, s.Body)
	case *ast.TypeSwitchStmt:
		t.passBetween(s.Pos(), s.Body.Lbrace)
		t.followSwitch(label, s.Body)
	case *ast.SelectStmt:
		t.followSelect(label, s.Body)
	case *ast.BranchStmt:
		t.jump(s)
	default:
		t.pass(s)
		if t.endsPath(s) {
			t.end(s.Pos(), false)
		}
	}
}

// followIf is given the statements that run just before the header.
func (t *pathfinder) followIf(s *ast.IfStmt, earlier ...ast.Stmt) {
	t.passBetween(s.Pos(), s.Body.Lbrace)
	tested := t.here
	earlier = append(earlier, s.Init)
	for _, call := range t.failedCalls(s.Cond, earlier) {
		t.fail(call)
	}
	t.followAll(s.Body.List)
	taken := t.here
	t.here = tested
	for _, call := range t.comparedCalls(s.Cond, token.EQL, earlier) {
		t.fail(call)
	}
	if next, ok := s.Else.(*ast.IfStmt); ok {
		t.followIf(next, earlier...)
	} else {
		t.follow(s.Else, "")
	}
	t.join(taken, t.here)
}

// inside follows the inside of a statement that a break may leave.
func (t *pathfinder) inside(b *breakable, follow func()) {
	t.enclosing = append(t.enclosing, b)
	follow()
	t.enclosing = t.enclosing[:len(t.enclosing)-1]
	t.join(append(b.breaks, t.here)...)
}

func (t *pathfinder) followLoop(label string, block *ast.BlockStmt, post ast.Stmt, isEndless bool) {
	loop := &breakable{label: label, isLoop: true}
	t.inside(loop, func() {
		t.followAll(block.List)
		t.join(append(loop.continues, t.here)...)
		t.pass(post)
		if isEndless {
			t.end(block.Rbrace, true)
		}
	})
}

func (t *pathfinder) followSwitch(label string, block *ast.BlockStmt) {
	matches := map[ast.Stmt]int{}
	for _, clause := range block.List {
		if s := clause.(*ast.CaseClause); s.List != nil {
			t.passBetween(s.Pos(), s.Colon)
			matches[clause] = t.here
		}
	}
	choice, unmatched, fallen := &breakable{label: label}, t.here, nowhere
	t.inside(choice, func() {
		for _, clause := range block.List {
			match, isCase := matches[clause]
			if !isCase {
				match, unmatched = unmatched, nowhere
			}
			t.join(fallen, match)
			statements := clause.(*ast.CaseClause).Body
			t.followAll(statements)
			if fallen = t.here; !fallsThrough(statements) {
				choice.breaks, fallen = append(choice.breaks, t.here), nowhere
			}
		}
		t.join(fallen, unmatched)
	})
}

func fallsThrough(statements []ast.Stmt) bool {
	return slices.ContainsFunc(statements, func(s ast.Stmt) bool {
		jump, ok := s.(*ast.BranchStmt)
		return ok && jump.Tok == token.FALLTHROUGH
	})
}

func (t *pathfinder) followSelect(label string, block *ast.BlockStmt) {
	for _, clause := range block.List {
		t.pass(clause.(*ast.CommClause).Comm)
	}
	if len(block.List) == 0 {
		t.end(block.Rbrace, true)
	}
	choice, waiting := &breakable{label: label}, t.here
	t.inside(choice, func() {
		for _, clause := range block.List {
			t.here = waiting
			t.followAll(clause.(*ast.CommClause).Body)
			choice.breaks = append(choice.breaks, t.here)
		}
	})
}

func (t *pathfinder) jump(s *ast.BranchStmt) {
	if s.Tok == token.FALLTHROUGH {
		return
	}
	for _, b := range slices.Backward(t.enclosing) {
		switch {
		case s.Label != nil && s.Label.Name != b.label:
		case s.Tok == token.BREAK:
			b.breaks, t.here = append(b.breaks, t.here), nowhere
			return
		case b.isLoop:
			b.continues, t.here = append(b.continues, t.here), nowhere
			return
		}
	}
	t.end(s.Pos(), false) // It leaves the body of a loop that's read as a closure.
}

func (c *collector) endsPath(statement ast.Stmt) bool {
	switch s := statement.(type) {
	case *ast.ReturnStmt:
		return true
	case *ast.ExprStmt:
		call, ok := ast.Unparen(s.X).(*ast.CallExpr)
		return ok && c.neverReturns(call)
	}
	return false
}

func (c *collector) neverReturns(call *ast.CallExpr) bool {
	fun := c.definitionOf(call.Fun)
	if selector, ok := fun.(*ast.SelectorExpr); ok {
		fun = selector.Sel
	}
	identifier, _ := fun.(*ast.Ident)
	callee := c.Info.Uses[identifier]
	if callee == nil || callee.Pkg() == nil {
		return callee == types.Universe.Lookup("panic")
	}
	switch name := callee.Name(); callee.Pkg().Path() {
	case "os":
		return name == "Exit"
	case "log":
		return strings.HasPrefix(name, "Fatal")
	case "testing":
		return slices.Contains([]string{"Fatal", "Fatalf", "FailNow", "Skip", "Skipf", "SkipNow"}, name)
	}
	return false
}
