// Package load parses and type-checks a tree of Go source, without running the go command.
package load

import (
	"bytes"
	"cmp"
	"errors"
	"fmt"
	"go/ast"
	"go/build"
	"go/parser"
	"go/token"
	"go/types"
	"io"
	"path"
	"strings"
)

type File struct {
	Path     string
	Contents []byte
}

type Config struct {
	Tags                []string
	GoRoot, ModuleCache string
}

// Program is the codebase's own code. Its dependencies are read only for their types.
type Program struct {
	Positions *token.FileSet
	Info      *types.Info
	Files     []*ast.File
	Problems  []string
	Testing   *types.Package // This is nil unless something imports it.
}

type loader struct {
	Program
	config   Config
	tree     tree
	external map[string]*folder
}

// Load checks every package among files. A package that has errors is kept, as far as it makes
// sense, and gets a line in Problems.
func Load(files []File, config Config) *Program {
	l := &loader{config: config, tree: newTree(files), external: map[string]*folder{}}
	l.Positions = token.NewFileSet()
	l.Info = &types.Info{
		Types:      map[ast.Expr]types.TypeAndValue{},
		Defs:       map[*ast.Ident]types.Object{},
		Uses:       map[*ast.Ident]types.Object{},
		Implicits:  map[ast.Node]types.Object{},
		Selections: map[*ast.SelectorExpr]*types.Selection{},
	}
	for _, f := range l.tree.own {
		l.check(f)
	}

	// Tests come last, since two packages' tests may each import the other package.
	for _, f := range l.tree.own {
		l.checkTests(f)
		if len(f.errors) > 0 {
			l.Problems = append(l.Problems, summarize(f.errors))
		}
	}
	return &l.Program
}

func summarize(errs []error) string {
	if len(errs) == 1 {
		return errs[0].Error()
	}
	return fmt.Sprintf("%v (and %d more in this package)", errs[0], len(errs)-1)
}

func (l *loader) check(f *folder) {
	if f.pkg != nil {
		return
	}
	var files []*ast.File
	for _, source := range f.files {
		file, err := l.parse(source)
		if err != nil {
			f.errors = append(f.errors, err)
		}
		switch {
		case file == nil:
		case !strings.HasSuffix(source.Path, "_test.go"):
			files = append(files, file)
		case strings.HasSuffix(file.Name.Name, "_test"):
			f.externalTests = append(f.externalTests, file)
		default:
			f.tests = append(f.tests, file)
		}
	}
	f.pkg = types.NewPackage(f.importPath, "")
	f.checker = l.newChecker(f, f.pkg)
	l.add(f, f.checker, files)
}

func (l *loader) checkTests(f *folder) {
	l.add(f, f.checker, f.tests)
	l.add(f, l.newChecker(f, types.NewPackage(f.importPath+"_test", "")), f.externalTests)
}

func (l *loader) add(f *folder, checker *types.Checker, files []*ast.File) {
	_ = checker.Files(files) // Every error also goes to the checker's Error function.
	if f.isOwn {
		l.Files = append(l.Files, files...)
		if len(f.errors) == 0 && f.inherited != nil {
			l.findUntypedCalls(f, files)
		}
	}
}

// findUntypedCalls reports the method calls that a broken import hides. The checker says nothing of
// those, as it has blamed the import already, but a dependency's own errors aren't shown.
func (l *loader) findUntypedCalls(f *folder, files []*ast.File) {
	for _, file := range files {
		ast.Inspect(file, func(node ast.Node) bool {
			if call, ok := node.(*ast.CallExpr); ok {
				if method, ok := ast.Unparen(call.Fun).(*ast.SelectorExpr); ok && l.isUntyped(method) {
					at := l.Positions.Position(method.Sel.Pos())
					f.errors = append(f.errors, fmt.Errorf("%v: the type of %s isn't known, perhaps because of %v", at, types.ExprString(method.X), f.inherited))
				}
			}
			return true
		})
	}
}

func (l *loader) isUntyped(method *ast.SelectorExpr) bool {
	name, _ := method.X.(*ast.Ident)
	_, isPackage := l.Info.Uses[name].(*types.PkgName) // Nothing in cgo's package C has a type.
	return !isPackage && l.Info.Uses[method.Sel] == nil
}

// parse returns no file if it has a syntax error, or if its name or build constraints exclude it.
func (l *loader) parse(source File) (*ast.File, error) {
	context := build.Default
	context.BuildTags = l.config.Tags
	context.CgoEnabled = true
	context.OpenFile = func(string) (io.ReadCloser, error) {
		return io.NopCloser(bytes.NewReader(source.Contents)), nil
	}
	matches, headerErr := context.MatchFile(path.Split(source.Path))
	if !matches && headerErr == nil {
		return nil, nil
	}
	file, err := parser.ParseFile(l.Positions, source.Path, source.Contents, parser.SkipObjectResolution)
	if err != nil {
		return nil, err
	}
	return file, headerErr
}

func (l *loader) newChecker(f *folder, pkg *types.Package) *types.Checker {
	config := &types.Config{
		Importer:         importer{l, f},
		FakeImportC:      true,
		IgnoreFuncBodies: !f.isOwn,
		Sizes:            types.SizesFor("gc", build.Default.GOARCH),
		Error:            func(err error) { f.errors = append(f.errors, err) },
	}
	if !f.isOwn {
		return types.NewChecker(config, l.Positions, pkg, nil)
	}
	return types.NewChecker(config, l.Positions, pkg, l.Info)
}

type importer struct {
	loader *loader
	from   *folder
}

func (i importer) Import(importPath string) (*types.Package, error) {
	if importPath == "unsafe" {
		return types.Unsafe, nil
	}
	f := i.loader.find(importPath, i.from.module)
	if f == nil {
		return nil, errors.New("its source wasn't found")
	}
	i.loader.check(f)
	if !f.pkg.Complete() {
		return nil, errors.New("the imports form a cycle")
	}
	if len(f.errors) > 0 {
		i.from.inherited = cmp.Or(i.from.inherited, f.errors[0])
	}
	i.from.inherited = cmp.Or(i.from.inherited, f.inherited)
	if importPath == "testing" {
		i.loader.Testing = f.pkg
	}
	return f.pkg, nil
}
