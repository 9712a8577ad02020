package calls

import (
	"cmp"
	"go/ast"
	"go/token"
	"slices"
)

type Paths struct {
	Nodes      []Node
	Sources    []Source
	IsStraight bool
}

type Node struct {
	From      []int
	Site      *int
	HasFailed bool
	Ending    *Ending
}

type Ending struct {
	Line  int
	Stays bool
}

type Source struct {
	Site     int
	Phase    Phase
	IsPutOff bool
}

type Phase string

const (
	InOrder         Phase = "in_order"
	Deferred        Phase = "deferred"
	Returned        Phase = "returned"
	DeferredCleanup Phase = "deferred_cleanup"
	Cleanup         Phase = "cleanup"
)

// nowhere stands for the node before code that no path reaches.
const nowhere = -1

// A pathfinder draws the paths through one function, as a graph of the sites that have steps.
type pathfinder struct {
	*collector
	Paths
	sites      []*site
	byPosition []int
	here       int          // the node that the paths have got to
	enclosing  []*breakable // from the outermost
}

// A breakable is a loop, a switch or a select, with the nodes that jump to its ends.
type breakable struct {
	label             string
	isLoop            bool
	breaks, continues []int
}

func (c *collector) pathsOf(b *body) *Paths {
	t := &pathfinder{collector: c}
	t.numberSites(b)
	t.here = t.add(Node{})
	if hasGoto(b.block) {
		t.pass(b.block)
	} else {
		t.followAll(b.block.List)
	}
	t.end(b.block.Rbrace, false)

	// With no fork, there's just the start, a node for each site that's reached, and one ending.
	last := t.Nodes[len(t.Nodes)-1]
	t.IsStraight = len(t.Nodes) == len(t.sites)+2 && !last.Ending.Stays &&
		!slices.ContainsFunc(t.Nodes[1:len(t.Nodes)-1], func(n Node) bool { return n.Site == nil })
	return &t.Paths
}

func (t *pathfinder) numberSites(b *body) {
	ids := map[*site]int{}
	for _, s := range b.steps {
		ids[s.site] = 0
	}
	for _, s := range slices.Concat(b.sites, b.returnSites) {
		if _, hasSteps := ids[s]; hasSteps {
			ids[s] = len(t.sites)
			t.sites, t.byPosition = append(t.sites, s), append(t.byPosition, len(t.sites))
		}
	}
	slices.SortFunc(t.byPosition, func(a, b int) int { return cmp.Compare(t.sites[a].moment.at, t.sites[b].moment.at) })
	for _, s := range b.steps {
		t.Sources = append(t.Sources, Source{Site: ids[s.site], Phase: b.phaseOf(s), IsPutOff: s.isPutOff})
	}
}

func (b *body) phaseOf(s *step) Phase {
	isDeferred, isCleanup := s.site.moment.phase == amongDeferred, s.part > b.ownParts.Last
	switch {
	case s.site.isReturn:
		return Returned
	case isDeferred && isCleanup:
		return DeferredCleanup
	case isDeferred:
		return Deferred
	case isCleanup:
		return Cleanup
	}
	return InOrder
}

func hasGoto(block *ast.BlockStmt) (found bool) {
	ast.Inspect(block, func(node ast.Node) bool {
		jump, isJump := node.(*ast.BranchStmt)
		found = found || isJump && jump.Tok == token.GOTO
		closure, isClosure := node.(*ast.FuncLit)
		return !isClosure || isLoopBody(closure)
	})
	return found
}

func (t *pathfinder) add(n Node) int {
	t.Nodes = append(t.Nodes, n)
	return len(t.Nodes) - 1
}

// pass takes the paths through the sites in some code that has no branches.
func (t *pathfinder) pass(code ast.Node) {
	if code != nil {
		t.passBetween(code.Pos(), code.End())
	}
}

func (t *pathfinder) passBetween(from, to token.Pos) {
	find := func(at token.Pos) int {
		n, _ := slices.BinarySearchFunc(t.byPosition, at, func(id int, at token.Pos) int { return cmp.Compare(t.sites[id].moment.at, at) })
		return n
	}
	if t.here != nowhere {
		for _, id := range slices.Sorted(slices.Values(t.byPosition[find(from):find(to)])) {
			t.here = t.add(Node{From: []int{t.here}, Site: &id})
		}
	}
}

// join goes on from where any of these nodes left off.
func (t *pathfinder) join(nodes ...int) {
	var from []int
	for _, node := range nodes {
		if node != nowhere && !slices.Contains(from, node) {
			from = append(from, node)
		}
	}
	switch len(from) {
	case 0:
		t.here = nowhere
	case 1:
		t.here = from[0]
	default:
		t.here = t.add(Node{From: from})
	}
}

func (t *pathfinder) end(at token.Pos, stays bool) {
	if t.here != nowhere {
		t.add(Node{From: []int{t.here}, Ending: &Ending{t.lineOf(at), stays}})
	}
	t.here = nowhere
}
