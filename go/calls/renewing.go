package calls

import (
	"go/ast"
	"go/token"
	"go/types"
)

// A splitter makes a variable into another one, of the same name, from where it's surely given a new object.
type splitter struct {
	*collector
	bodyWith map[*ast.BlockStmt]*body
	renewals map[*ast.Ident]bool
	latest   map[*types.Var]*types.Var
	isShared map[*types.Var]bool // A closure or a pointer may reach it later on.
}

// splitVariables finds every renewal before it changes anything, since that upsets the survey.
func (c *collector) splitVariables() {
	s := splitter{c, map[*ast.BlockStmt]*body{}, map[*ast.Ident]bool{}, map[*types.Var]*types.Var{}, map[*types.Var]bool{}}
	for _, b := range c.bodies {
		s.bodyWith[b.block] = b
		s.findRenewals(b)
	}
	for _, file := range c.Files {
		s.rename(file, nil)
	}
}

func (s splitter) findRenewals(b *body) {
	for _, statement := range assignmentsInOrder(b.block) {
		for i, target := range statement.Lhs {
			name, _ := target.(*ast.Ident)
			if v, ok := s.Info.Uses[name].(*types.Var); ok && s.maySplit(v, name.Pos(), b) {
				// What's made from the old object may well be a wrapper of it.
				s.renewals[name] = s.countUses(v, statement) == 1 && s.isNewObject(valueAt(statement.Rhs, i))
			}
		}
	}
}

// assignmentsInOrder lists a function's assignments that run before the rest of their blocks. With a goto, none is sure to.
func assignmentsInOrder(block *ast.BlockStmt) (found []*ast.AssignStmt) {
	hasGoto := false
	posts := map[ast.Stmt]bool{}
	ast.Inspect(block, func(node ast.Node) bool {
		switch node := node.(type) {
		case *ast.FuncLit:
			return false
		case *ast.BranchStmt:
			hasGoto = hasGoto || node.Tok == token.GOTO
		case *ast.ForStmt:
			posts[node.Post] = true
		case *ast.AssignStmt:
			if !posts[node] {
				found = append(found, node)
			}
		}
		return true
	})
	if hasGoto {
		return nil
	}
	return found
}

// maySplit reports whether a position is in the very block that declares a pointer or an interface. A bare return
// doesn't name its results, so those stay whole.
func (s splitter) maySplit(v *types.Var, at token.Pos, b *body) bool {
	return isReference(v.Type()) && mayHaveHabits(v.Type()) && s.owners[v] == b && !tupleHas(b.signature.Results(), v) &&
		v.Parent() != nil && v.Parent().Innermost(at) == v.Parent()
}

func isReference(t types.Type) bool { return is[*types.Pointer](t) || is[*types.Interface](t) }

func (c *collector) countUses(v *types.Var, root ast.Node) (count int) {
	ast.Inspect(root, func(node ast.Node) bool {
		if name, ok := node.(*ast.Ident); ok && c.Info.Uses[name] == v {
			count++
		}
		return true
	})
	return count
}

func (c *collector) isNewObject(v value) bool {
	call, isCall := ast.Unparen(v.expr).(*ast.CallExpr)
	if !isCall || isBuilt(call) {
		return isBuilt(v.expr)
	}
	if b := c.bodyOf(call.Fun); b != nil {
		return c.originAt(call, result{b, v.index}).isNew()
	}
	return c.seemsToMake(call.Fun)
}

// rename has each name below root, which is inside owner, stand for its variable's latest self.
func (s splitter) rename(root ast.Node, owner *body) {
	ast.Inspect(root, func(node ast.Node) bool {
		switch node := node.(type) {
		case *ast.BlockStmt:
			if inner := s.bodyWith[node]; inner != nil && inner != owner {
				s.rename(node, inner)
				return false
			}
		case *ast.UnaryExpr:
			if v, ok := s.Info.Uses[s.nameIn(node.X)].(*types.Var); ok && node.Op == token.AND {
				s.isShared[v] = true
			}
		case *ast.Ident:
			if v, ok := s.Info.Uses[node].(*types.Var); ok {
				s.renameUse(node, v, owner)
			}
		}
		return true
	})
}

func (s splitter) renameUse(name *ast.Ident, v *types.Var, owner *body) {
	if s.owners[v] != owner {
		s.isShared[v] = true
	}
	if s.renewals[name] && !s.isShared[v] {
		renewed := *v
		s.latest[v], s.Info.Defs[name] = &renewed, &renewed
	}
	if latest := s.latest[v]; latest != nil {
		s.Info.Uses[name] = latest
	}
}
