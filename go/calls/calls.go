// Package calls lists the calls that each function of a type-checked program makes, and the objects
// that it makes them on. src/go_source.stet describes the types that it returns.
package calls

import (
	"go/ast"
	"go/token"
	"go/types"
	"slices"

	"habits/go/load"
)

type Codebase struct {
	Functions     []Function
	Variables     []Variable
	Methods       []string
	TestMethods   []TypedMethod
	Types         []Type
	Guises        []Object
	Possibilities []Possibility
}

type Function struct {
	Name, File string
	Steps      []Step
	Nicknames  []Nickname
	Paths      *Paths
}

type Nickname struct {
	Object Object
	Name   string
}

type Variable struct {
	Name        string
	Function    *int
	IsReceiver  bool
	IsTemporary bool
}

type Object struct {
	Variable       int
	Path, TypeName string
}

type Step struct {
	Line      int
	Call      *MethodCall
	Helper    *HelperCall
	Timing    Timing
	IsSkipped bool
}

type Timing struct {
	Part int
	Span Range
}

type Range struct{ First, Last int }

type MethodCall struct {
	Object Object
	Method int
}

type HelperCall struct {
	Function           int
	Parts              Range
	Bindings, Captured []Binding
}

type Binding struct {
	Inner, Outer Object
	Methods      Methods
	IsImplied    bool
}

// A body is a declared function or a function literal.
type body struct {
	id          int
	name        string
	block       *ast.BlockStmt
	outer       *body // the function that a closure is written in
	signature   *types.Signature
	resultNames []ast.Expr
	returns     []*ast.ReturnStmt
	calls       []*ast.CallExpr
	deferred    []*ast.CallExpr
	rangeLoops  []*ast.RangeStmt
	loops       []stretch // what each of its loops repeats
	ifs         []*ast.IfStmt
	branches    []stretch
	assignments []assignment
	joined      []int // its variables that keep what a getter fetches

	// What the reading of its fields finds.
	runsAt                     moment // in its outer function
	uses                       int    // how many of that one's calls run it, or are handed it
	gifts                      []*gift
	lastGift                   map[Object]*gift
	givenGlobals               []*types.Var
	holdings                   map[Object][]holding // The later ones win.
	settings                   []gift
	restorers                  [][]gift
	lentFields, borrowedFields []field // as a wrapper, and as its work
	isImplied                  map[Object]bool
	lastChanges                map[string]token.Pos // where it last gives something to a field of each type of struct

	// What the walk of each function finds.
	sites       []*site
	parameters  []*cell      // nil for those that aren't functions
	results     [][]function // all that its return statements give for each result
	returnSites []*site
	returnedAt  [][]*site // for each function in results
	users       []*body
	hasCleanups bool

	// What it does when it runs.
	isStarted              bool
	steps                  []*step
	captured               []int
	stages                 []stage
	partCount              int
	ownParts, cleanupParts Range
	limitsMet              []limit
}

type collector struct {
	*load.Program
	Codebase
	variables   []*types.Var
	variableIDs map[*types.Var]int
	methodIDs   map[string]int

	// What the survey of the source finds.
	bodies          []*body
	bodiesInOrder   []*body // by position
	bodyBySignature map[*types.Signature]*body
	owners          map[*types.Var]*body
	assignments     map[*types.Var][]value
	keepers         map[ast.Expr][]ast.Expr // where each of a call's results is assigned, or nil if they're never used
	assignedInOrder []assignment
	calls           []ownedCall
	isHandedOn      map[ast.Expr]bool // It's returned, or put in a literal.
	isDeclaredZero  map[*types.Var]bool
	typeSwitches    map[*types.Var][]*ast.TypeSwitchStmt
	assertions      []*ast.TypeAssertExpr
	genericIndexes  []string
	lists           []*list
	flow            *flow

	// The names that each call's caller has for the objects that its helper leaves in fields.
	receipts  map[*ast.CallExpr]receipt
	contents  []content
	isContent map[int]bool
	isJoined  map[ast.Expr]bool    // The target of an assignment holds a named object.
	standIns  map[ast.Expr]*Object // the contents that are made up for some of the other targets

	// The fields of each object that may hold a part, or lead to one.
	fieldNames map[Object][]string

	// The variables that are made up for results, each with the names that the source has for it or its fields.
	madeUpResults map[*types.Var][]part

	// The variables that are made up for the lists that are joined with their elements.
	listHolders     map[*ast.CompositeLit]*Object
	listsByVariable map[int]*list
	benches         map[ast.Expr]*Object // for their elements that are temporaries

	// The variables that keep what a getter fetches, each with that object.
	sameAs map[*types.Var]Object

	// The objects that are known only by the call that fetches them, and variables to hold them if nothing else does.
	callIDs      map[string]int
	spareHolders map[*body]*types.Var

	// The function values that the walks find in each variable.
	everHeld map[*types.Var][]function

	typesByName map[string][]types.Type
	onlyTypes   map[string]types.Type
	isGuise     map[Object]bool

	// The parts that say which type an interface holds, and those types by the parts' variables.
	markers     map[types.Type]*Object
	markedTypes map[int]types.Type

	// Answers that have been worked out already.
	slots      map[Object][]string
	promotions map[types.Type][]promotion
	methodSets map[types.Type][]*types.Selection
	named      map[*types.Var]*Object
	results    map[result]*Object
	handedBack map[value]*Object
	parts      map[value][]part
	built      map[int]map[string]*Object
	origins    map[result]origin
	fetches    map[value]fetch
}

func Collect(program *load.Program, withPaths bool) Codebase {
	// It takes a survey to tell what to rewrite, and the rewritten source needs another.
	draft := surveyed(program)
	draft.splitVariables()
	draft.rewriteLoops()
	c := surveyed(program)
	c.findTypes()
	c.keepResults()
	c.joinResults()
	c.joinLists()
	for _, b := range c.bodies {
		b.sites = c.sitesOf(b)
	}
	for _, b := range c.bodies {
		if b.hasCleanups {
			markCleanups(b)
		}
	}
	for _, b := range c.bodies {
		c.expand(b)
	}
	for _, b := range c.bodies {
		file := c.Positions.File(b.block.Pos()).Name()
		function := Function{Name: b.name, File: file, Steps: b.exportedSteps(), Nicknames: c.nicknames(b)}
		if withPaths {
			function.Paths = c.pathsOf(b)
		}
		c.Functions = append(c.Functions, function)
		c.noteDeclaredTypes(function.Steps)
		c.reportLimits(b, file)
	}
	c.noteAssertedTypes()
	c.Possibilities = c.possibilities()
	c.TestMethods = c.testMethods()
	c.Types = c.exportedTypes()
	return c.Codebase
}

// surveyed returns a collector that has looked through the source.
func surveyed(program *load.Program) *collector {
	c := &collector{
		Program:         program,
		variableIDs:     map[*types.Var]int{},
		methodIDs:       map[string]int{},
		bodyBySignature: map[*types.Signature]*body{},
		owners:          map[*types.Var]*body{},
		assignments:     map[*types.Var][]value{},
		keepers:         map[ast.Expr][]ast.Expr{},
		isHandedOn:      map[ast.Expr]bool{},
		isDeclaredZero:  map[*types.Var]bool{},
		typeSwitches:    map[*types.Var][]*ast.TypeSwitchStmt{},
		isJoined:        map[ast.Expr]bool{},
		isContent:       map[int]bool{},
		standIns:        map[ast.Expr]*Object{},
		receipts:        map[*ast.CallExpr]receipt{},
		fieldNames:      map[Object][]string{},
		built:           map[int]map[string]*Object{},
		madeUpResults:   map[*types.Var][]part{},
		listHolders:     map[*ast.CompositeLit]*Object{},
		listsByVariable: map[int]*list{},
		sameAs:          map[*types.Var]Object{},
		callIDs:         map[string]int{},
		spareHolders:    map[*body]*types.Var{},
		everHeld:        map[*types.Var][]function{},
		typesByName:     map[string][]types.Type{},
		onlyTypes:       map[string]types.Type{},
		isGuise:         map[Object]bool{},
		slots:           map[Object][]string{},
		markers:         map[types.Type]*Object{},
		markedTypes:     map[int]types.Type{},
		promotions:      map[types.Type][]promotion{},
		benches:         map[ast.Expr]*Object{},
		methodSets:      map[types.Type][]*types.Selection{},
		named:           map[*types.Var]*Object{},
		results:         map[result]*Object{},
		handedBack:      map[value]*Object{},
		parts:           map[value][]part{},
		origins:         map[result]origin{},
		fetches:         map[value]fetch{},
	}
	for _, file := range program.Files {
		c.survey(file, nil)
	}
	c.bodiesInOrder = slices.SortedFunc(slices.Values(c.bodies), func(a, b *body) int { return int(a.block.Pos() - b.block.Pos()) })
	c.flow = c.findFlow()
	return c
}

func (c *collector) variableID(v *types.Var) int {
	id, known := c.variableIDs[v]
	if !known {
		variable := Variable{Name: v.Name()}
		if owner := c.owners[v]; owner != nil {
			variable.Function, variable.IsReceiver = &owner.id, owner.signature.Recv() == v
		}
		id = len(c.Variables)
		c.variableIDs[v] = id
		c.variables = append(c.variables, v)
		c.Variables = append(c.Variables, variable)
	}
	return id
}

func (c *collector) methodID(name string) int {
	id, known := c.methodIDs[name]
	if !known {
		id = len(c.Methods)
		c.methodIDs[name] = id
		c.Methods = append(c.Methods, name)
	}
	return id
}
