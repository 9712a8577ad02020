// The Go side of go_source.stet. The work is done by the packages in go/, and this file converts
// between their types and the port's.
package main

import (
	"strings"

	"habits/go/calls"
	"habits/go/load"
)

func Analyze(files []SourceFile, tags []string, goRoot, moduleCache string, withPaths bool) Codebase {
	program := load.Load(
		convertAll(files, func(file SourceFile) load.File { return load.File(file) }),
		load.Config{Tags: tags, GoRoot: goRoot, ModuleCache: moduleCache},
	)
	found := calls.Collect(program, withPaths)
	return Codebase{
		Functions:     convertAll(found.Functions, convertFunction),
		Variables:     convertAll(found.Variables, func(v calls.Variable) Variable { return Variable(v) }),
		Methods:       found.Methods,
		TestMethods:   convertAll(found.TestMethods, func(m calls.TypedMethod) TypedMethod { return TypedMethod(m) }),
		Types:         convertAll(found.Types, func(t calls.Type) Type { return Type(t) }),
		Guises:        convertAll(found.Guises, func(object calls.Object) Object { return Object(object) }),
		Possibilities: convertAll(found.Possibilities, convertPossibility),
		Problems:      convertAll(program.Problems, validText),
	}
}

func convertFunction(f calls.Function) Function {
	nicknames := convertAll(f.Nicknames, func(n calls.Nickname) Nickname { return Nickname{Object: Object(n.Object), Name: n.Name} })
	return Function{Name: f.Name, File: f.File, Steps: convertAll(f.Steps, convertStep), Nicknames: nicknames, Paths: convertPaths(f.Paths)}
}

func convertPaths(paths *calls.Paths) *Paths {
	if paths == nil {
		return nil
	}
	return &Paths{
		Nodes:      convertAll(paths.Nodes, convertNode),
		Sources:    convertAll(paths.Sources, convertSource),
		IsStraight: paths.IsStraight,
	}
}

func convertNode(node calls.Node) Node {
	return Node{From: node.From, Site: node.Site, HasFailed: node.HasFailed, Ending: (*Ending)(node.Ending)}
}

func convertSource(source calls.Source) Source {
	return Source{Site: source.Site, Phase: Phase(source.Phase), IsPutOff: source.IsPutOff}
}

func convertStep(step calls.Step) Step {
	converted := Step{Line: step.Line, Timing: Timing{Part: step.Timing.Part, Span: Range(step.Timing.Span)}, IsSkipped: step.IsSkipped}
	if call := step.Call; call != nil {
		converted.Call = &MethodCall{Object: Object(call.Object), Method: call.Method}
	}
	if helper := step.Helper; helper != nil {
		converted.Helper = &HelperCall{
			Function: helper.Function,
			Parts:    Range(helper.Parts),
			Bindings: convertAll(helper.Bindings, convertBinding),
			Captured: convertAll(helper.Captured, convertBinding),
		}
	}
	return converted
}

func convertBinding(b calls.Binding) Binding {
	return Binding{Inner: Object(b.Inner), Outer: Object(b.Outer), Methods: Methods(b.Methods), IsImplied: b.IsImplied}
}

func convertPossibility(p calls.Possibility) Possibility {
	return Possibility{Object: Object(p.Object), HasOtherName: p.HasOtherName}
}

func convertAll[From, To any](items []From, convert func(From) To) []To {
	converted := make([]To, len(items))
	for i, item := range items {
		converted[i] = convert(item)
	}
	return converted
}

// A parser's message may quote bytes that aren't UTF-8.
func validText(text string) string { return strings.ToValidUTF8(text, "\uFFFD") }
