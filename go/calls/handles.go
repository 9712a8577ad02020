package calls

import (
	"go/types"
	"maps"
	"slices"
)

type TypedMethod struct {
	TypeName string
	Method   int
}

// testMethods lists the methods of testing.TB that are called, with each type that has them from the testing package.
func (c *collector) testMethods() (found []TypedMethod) {
	if c.Testing == nil || c.Testing.Scope().Lookup("TB") == nil {
		return nil
	}
	names := slices.Sorted(maps.Keys(c.typesByName))
	methods := types.NewMethodSet(c.Testing.Scope().Lookup("TB").Type())
	for i := range methods.Len() {
		method := methods.At(i).Obj().Name()
		id, isCalled := c.methodIDs[method]
		for _, name := range names {
			if isCalled && slices.ContainsFunc(c.typesByName[name], func(t types.Type) bool { return isFromTesting(t, method) }) {
				found = append(found, TypedMethod{name, id})
			}
		}
	}
	return found
}

func isFromTesting(t types.Type, method string) bool {
	found, _, _ := types.LookupFieldOrMethod(t, true, nil, method)
	return found != nil && found.Pkg() != nil && found.Pkg().Path() == "testing"
}
