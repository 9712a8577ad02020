// Package calls lists the calls that each function of a type-checked program makes, and the objects
// that it makes them on. src/go_source.stet describes the types that it returns.
package calls

import (
	"go/ast"
	"go/types"

	"habits/go/load"
)

type Codebase struct {
	Functions []Function
	Variables []Variable
	Methods   []string
}

type Function struct {
	Name, File string
	Steps      []Step
}

type Variable struct {
	Name       string
	Function   *int
	IsReceiver bool
}

type Object struct {
	Variable       int
	Path, TypeName string
}

type Step struct {
	Line   int
	Call   *MethodCall
	Helper *HelperCall
}

type MethodCall struct {
	Object Object
	Method int
}

type HelperCall struct {
	Function int
	Bindings []Binding
}

type Binding struct {
	Inner, Outer Object
	Method       *int
}

// A body is a declared function or a function literal.
type body struct {
	id          int
	name        string
	block       *ast.BlockStmt
	signature   *types.Signature
	resultNames []ast.Expr
	returns     []*ast.ReturnStmt
}

type collector struct {
	*load.Program
	Codebase
	bodies          []*body
	bodyBySignature map[*types.Signature]*body
	owners          map[*types.Var]*body
	assignments     map[*types.Var][]value
	variableIDs     map[*types.Var]int
	methodIDs       map[string]int
	named           map[*types.Var]*Object
	keepers         map[ast.Expr][]ast.Expr // where each of a call's results is assigned
	results         map[result]*Object
	parts           map[ast.Expr][]part
}

func Collect(program *load.Program) Codebase {
	c := &collector{
		Program:         program,
		bodyBySignature: map[*types.Signature]*body{},
		owners:          map[*types.Var]*body{},
		assignments:     map[*types.Var][]value{},
		variableIDs:     map[*types.Var]int{},
		methodIDs:       map[string]int{},
		named:           map[*types.Var]*Object{},
		keepers:         map[ast.Expr][]ast.Expr{},
		results:         map[result]*Object{},
		parts:           map[ast.Expr][]part{},
	}
	for _, file := range program.Files {
		c.survey(file, nil)
	}
	for _, b := range c.bodies {
		file := c.Positions.File(b.block.Pos()).Name()
		c.Functions = append(c.Functions, Function{b.name, file, c.stepsOf(b)})
	}
	return c.Codebase
}

func (c *collector) variableID(v *types.Var) int {
	id, known := c.variableIDs[v]
	if !known {
		variable := Variable{Name: v.Name()}
		if owner := c.owners[v]; owner != nil {
			variable.Function, variable.IsReceiver = &owner.id, owner.signature.Recv() == v
		}
		id = len(c.Variables)
		c.variableIDs[v] = id
		c.Variables = append(c.Variables, variable)
	}
	return id
}

func (c *collector) methodID(name string) int {
	id, known := c.methodIDs[name]
	if !known {
		id = len(c.Methods)
		c.methodIDs[name] = id
		c.Methods = append(c.Methods, name)
	}
	return id
}
