package calls

import (
	"go/ast"
	"go/token"
	"go/types"
	"slices"
)

// A value is something that's assigned or returned. The zero value stands for an unknown one.
type value struct {
	expr      ast.Expr
	index     int  // which of the expression's results
	isElement bool // an element of the expression, as a range loop gives
}

// valueAt returns the value that exprs has for the target at index.
func valueAt(exprs []ast.Expr, index int) value {
	if len(exprs) == 1 {
		return value{expr: exprs[0], index: index}
	}
	if index < len(exprs) {
		return value{expr: exprs[index]}
	}
	return value{}
}

// survey records the functions, variables, calls and assignments below root, which is inside owner.
func (c *collector) survey(root ast.Node, owner *body) {
	ast.Inspect(root, func(node ast.Node) bool {
		if node != root {
			if inner := c.addBody(node, owner); inner != nil {
				c.survey(node, inner)
				return false
			}
		}
		if owner != nil {
			owner.noteBranches(node)
		}
		switch node := node.(type) {
		case *ast.Field: // A result starts as zero, and a parameter with its caller's value.
			for _, name := range node.Names {
				if v, ok := c.Info.Defs[name].(*types.Var); ok && owner != nil && tupleHas(owner.signature.Results(), v) {
					c.isDeclaredZero[v] = true
				} else {
					c.assign(name, value{}, owner)
				}
			}
		case *ast.TypeSwitchStmt:
			c.noteTypeSwitch(node)
		case *ast.TypeAssertExpr:
			c.noteAssertion(node)
		case *ast.IndexExpr:
			c.noteIndex(node)
		case *ast.CaseClause: // Each clause of a type switch has its own variable.
			if v, ok := c.Info.Implicits[node].(*types.Var); ok {
				c.owners[v] = owner
			}
		case *ast.Ident:
			c.declare(node, owner)
		case *ast.ValueSpec:
			for _, name := range node.Names {
				if v, ok := c.Info.Defs[name].(*types.Var); ok && len(node.Values) == 0 {
					c.isDeclaredZero[v] = true
				}
			}
			for i := 0; i < len(node.Names) && len(node.Values) > 0; i++ {
				c.assign(node.Names[i], valueAt(node.Values, i), owner)
			}
		case *ast.AssignStmt:
			for i, target := range node.Lhs {
				c.assign(target, valueAt(node.Rhs, i), owner)
				if node.Tok == token.ASSIGN || node.Tok == token.DEFINE {
					c.noteChange(target, valueAt(node.Rhs, i), node.End(), owner)
				} else { // With +=, the target doesn't get that value.
					c.noteChange(target, value{}, node.End(), owner)
				}
			}
		case *ast.IncDecStmt:
			c.noteChange(node.X, value{}, node.End(), owner)
		case *ast.ReturnStmt:
			if owner != nil {
				owner.returns = append(owner.returns, node)
				for _, expr := range node.Results {
					c.isHandedOn[ast.Unparen(expr)] = true
				}
			}
		case *ast.CompositeLit:
			c.noteList(node, owner)
			for _, element := range node.Elts {
				c.isHandedOn[ast.Unparen(element)] = true
			}
		case *ast.KeyValueExpr:
			c.isHandedOn[ast.Unparen(node.Value)] = true
		case *ast.CallExpr:
			c.calls = append(c.calls, ownedCall{node, owner})
			if owner != nil {
				owner.calls = append(owner.calls, node)
			}
		case *ast.ExprStmt:
			c.keepers[ast.Unparen(node.X)] = nil
		case *ast.DeferStmt:
			c.keepers[node.Call] = nil
			if owner != nil {
				owner.deferred = append(owner.deferred, node.Call)
			}
		case *ast.GoStmt:
			c.keepers[node.Call] = nil
		case *ast.ForStmt:
			if repeated := stretchOf(node); owner != nil {
				if node.Init != nil {
					repeated.from = node.Init.End()
				}
				owner.loops = append(owner.loops, repeated)
			}
		case *ast.RangeStmt:
			if owner != nil {
				owner.rangeLoops, owner.loops = append(owner.rangeLoops, node), append(owner.loops, stretchOf(node))
			}
			c.assign(node.Key, value{}, owner)
			c.assign(node.Value, value{expr: node.X, isElement: true}, owner)
			if _, isField := node.Value.(*ast.SelectorExpr); isField {
				c.noteChange(node.Value, value{expr: node.X, isElement: true}, node.Body.Pos(), owner)
			}
		}
		return true
	})
}

// addBody returns nil unless node is a function that has a body.
func (c *collector) addBody(node ast.Node, owner *body) *body {
	var name string
	var header *ast.FuncType
	var block *ast.BlockStmt
	var signature *types.Signature
	switch node := node.(type) {
	case *ast.FuncDecl:
		name, header, block = node.Name.Name, node.Type, node.Body
		signature, _ = c.Info.TypeOf(node.Name).(*types.Signature)
	case *ast.FuncLit:
		name, header, block = "func", node.Type, node.Body
		signature, _ = c.Info.TypeOf(node).(*types.Signature)
		if isLoopBody(node) {
			name = "loop"
		}
	}
	if block == nil || signature == nil {
		return nil
	}
	if owner != nil {
		name = owner.name + "." + name
	} else if receiver := signature.Recv(); receiver != nil {
		if named, ok := pointee(receiver.Type()).(*types.Named); ok {
			name = named.Obj().Name() + "." + name
		}
	}
	b := &body{id: len(c.bodies), name: name, block: block, signature: signature, outer: owner}
	b.runsAt = moment{owner, inOrder, node.Pos()}
	b.lastGift, b.holdings = map[Object]*gift{}, map[Object][]holding{}
	b.isImplied, b.lastChanges = map[Object]bool{}, map[string]token.Pos{}
	if header.Results != nil {
		for _, field := range header.Results.List {
			for _, name := range field.Names {
				b.resultNames = append(b.resultNames, name)
			}
		}
	}
	c.bodies = append(c.bodies, b)
	c.bodyBySignature[signature] = b
	return b
}

func (c *collector) declare(name *ast.Ident, owner *body) {
	if v, ok := c.Info.Defs[name].(*types.Var); ok {
		c.owners[v] = owner
	}
}

func (c *collector) assign(target ast.Expr, assigned value, owner *body) {
	if call, ok := ast.Unparen(assigned.expr).(*ast.CallExpr); ok && !assigned.isElement {
		c.keepers[call] = append(c.keepers[call], ast.Unparen(target))
	}
	if target != nil && assigned.expr != nil {
		c.assignedInOrder = append(c.assignedInOrder, assignment{target: ast.Unparen(target), value: assigned})
	}
	name := c.nameIn(target)
	if name == nil {
		return
	}
	c.declare(name, owner)
	if v, ok := c.Info.ObjectOf(name).(*types.Var); ok {
		if c.owners[v] != owner { // The value may be named in a way that only the assigner can see.
			assigned = value{}
		}
		c.assignments[v] = append(c.assignments[v], assigned)
	}
}

func (c *collector) noteChange(target ast.Expr, assigned value, end token.Pos, owner *body) {
	if owner != nil {
		owner.assignments = append(owner.assignments, assignment{ast.Unparen(target), assigned, end})
	}
}

// onlyValue returns the value of a variable that's assigned just once.
func (c *collector) onlyValue(v *types.Var) value {
	if assigned := c.assignments[v]; len(assigned) == 1 {
		return assigned[0]
	}
	return value{}
}

// nameIn returns the name that an expression is, with or without its package's, or else nil.
func (c *collector) nameIn(expr ast.Expr) *ast.Ident {
	expr = ast.Unparen(expr)
	if selector, ok := expr.(*ast.SelectorExpr); ok && c.Info.Selections[selector] == nil {
		return selector.Sel
	}
	name, _ := expr.(*ast.Ident)
	return name
}

// definitionOf replaces a variable that's assigned just once with the expression that it's given, and so on.
func (c *collector) definitionOf(expr ast.Expr) ast.Expr {
	var seen []*types.Var
	for {
		variable, _ := c.Info.Uses[c.nameIn(expr)].(*types.Var)
		v := c.onlyValue(variable)
		if v.expr == nil || v.index > 0 || v.isElement || slices.Contains(seen, variable) {
			return ast.Unparen(expr)
		}
		expr, seen = v.expr, append(seen, variable)
	}
}
