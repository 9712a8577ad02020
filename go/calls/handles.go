package calls

import (
	"go/types"
	"maps"
	"slices"
)

type TypedMethod struct {
	TypeName string
	Method   int
}

// testMethods lists the methods of testing.TB that are called, with each type that has them from the testing package.
func (c *collector) testMethods() (found []TypedMethod) {
	if c.Testing == nil || c.Testing.Scope().Lookup("TB") == nil {
		return nil
	}
	handles := c.typesByName()
	names := slices.Sorted(maps.Keys(handles))
	methods := types.NewMethodSet(c.Testing.Scope().Lookup("TB").Type())
	for i := range methods.Len() {
		method := methods.At(i).Obj().Name()
		id, isCalled := c.methodIDs[method]
		for _, name := range names {
			if isCalled && slices.ContainsFunc(handles[name], func(t types.Type) bool { return isFromTesting(t, method) }) {
				found = append(found, TypedMethod{name, id})
			}
		}
	}
	return found
}

// typesByName has the types that the code uses, and the testing package's, which its handles embed.
func (c *collector) typesByName() map[string][]types.Type {
	used := map[types.Type]bool{}
	for _, typed := range c.Info.Types {
		if typed.Type != nil {
			used[pointee(typed.Type)] = true
		}
	}
	for _, name := range c.Testing.Scope().Names() {
		used[c.Testing.Scope().Lookup(name).Type()] = true
	}
	byName := map[string][]types.Type{}
	for t := range used {
		if is[*types.Struct](t) || is[*types.Interface](t) {
			byName[typeName(t)] = append(byName[typeName(t)], t)
		}
	}
	return byName
}

func isFromTesting(t types.Type, method string) bool {
	found, _, _ := types.LookupFieldOrMethod(t, true, nil, method)
	return found != nil && found.Pkg() != nil && found.Pkg().Path() == "testing"
}
