package load

import (
	"go/ast"
	"go/types"
	"os"
	"path"
	"slices"
	"strings"
)

// A folder holds one package, and its tests.
type folder struct {
	importPath string
	module     *module
	isOwn      bool
	files      []File

	pkg                  *types.Package
	checker              *types.Checker
	tests, externalTests []*ast.File
	errors               []error
	inherited            error // the first error in anything that it imports, at any depth
}

// A tree is the folders of the codebase, including the vendored ones.
type tree struct {
	modules []*module
	folders map[string]*folder
	own     []*folder
}

func newTree(files []File) tree {
	t := tree{folders: map[string]*folder{}}
	for _, file := range files {
		if path.Base(file.Path) == "go.mod" && vendoredAs(file.Path) == "" {
			t.modules = append(t.modules, parseModule(file))
		}
	}
	for _, file := range files {
		if path.Ext(file.Path) == ".go" {
			f := t.folderAt(path.Dir(file.Path))
			f.files = append(f.files, file)
		}
	}
	return t
}

func (t *tree) folderAt(dir string) *folder {
	if f := t.folders[dir]; f != nil {
		return f
	}
	f := &folder{importPath: vendoredAs(dir), module: t.moduleOf(dir)}
	if f.importPath == "" {
		f.importPath, f.isOwn = f.module.importPathOf(dir), true
		t.own = append(t.own, f)
	}
	t.folders[dir] = f
	return f
}

// vendoredAs returns the part of a path that's below a vendor folder, or "" if there's none.
func vendoredAs(name string) string {
	_, below, _ := strings.Cut("/"+name, "/vendor/")
	return below
}

// moduleOf returns the nearest module above dir. Code outside any gets one with no name.
func (t *tree) moduleOf(dir string) *module {
	if at := slices.IndexFunc(t.modules, func(m *module) bool { return m.dir == dir }); at >= 0 {
		return t.modules[at]
	}
	if dir == "." {
		return &module{dir: dir}
	}
	return t.moduleOf(path.Dir(dir))
}

// find returns the folder that an import names for code in the module from, or nil.
func (l *loader) find(importPath string, from *module) *folder {
	for _, m := range append([]*module{from}, l.tree.modules...) {
		if rest, ok := below(importPath, m.path); ok {
			if f := l.tree.folders[path.Join(m.dir, rest)]; f != nil {
				return f
			}
		}
	}
	if f := l.tree.folders[path.Join(from.dir, "vendor", importPath)]; f != nil {
		return f
	}
	dirs := []string{path.Join(l.config.GoRoot, "src", importPath)}
	for _, dir := range from.cachedFolders(importPath) {
		dirs = append(dirs, path.Join(l.config.ModuleCache, dir))
	}
	dirs = append(dirs, path.Join(l.config.GoRoot, "src", "vendor", importPath))
	for _, dir := range dirs {
		if l.external[dir] == nil {
			l.external[dir] = &folder{importPath: importPath, module: from, files: readPackage(dir)}
		}
		if f := l.external[dir]; len(f.files) > 0 {
			return f
		}
	}
	return nil
}

// readPackage returns nothing unless it can read the whole package, so that the import is reported.
func readPackage(dir string) []File {
	entries, err := os.ReadDir(dir)
	if err != nil {
		return nil
	}
	var files []File
	for _, entry := range entries {
		name := path.Join(dir, entry.Name())
		if entry.IsDir() || path.Ext(name) != ".go" || strings.HasSuffix(name, "_test.go") {
			continue
		}
		contents, err := os.ReadFile(name)
		if err != nil {
			return nil
		}
		files = append(files, File{name, contents})
	}
	return files
}
