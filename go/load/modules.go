package load

import (
	"path"
	"slices"
	"strings"
	"unicode"
)

// A module is what a go.mod file says, as far as finding packages needs it.
type module struct {
	dir, path string

	// The folder in the module cache of each module that this one requires.
	required map[string]string
}

func parseModule(file File) *module {
	m := &module{dir: path.Dir(file.Path), required: map[string]string{}}
	lines := directives(string(file.Contents))
	for _, words := range lines {
		switch {
		case len(words) == 2 && words[0] == "module":
			m.path = words[1]
		case len(words) == 3 && words[0] == "require":
			m.required[words[1]] = cacheFolder(words[1], words[2])
		}
	}
	for _, words := range lines {
		if arrow := slices.Index(words, "=>"); arrow >= 2 && words[0] == "replace" {
			m.replace(words[1:arrow], words[arrow+1:])
		}
	}
	return m
}

// replace takes the two sides of a replace line. Each is a path, and perhaps a version.
func (m *module) replace(from, to []string) {
	switch {
	case len(from) == 2 && m.required[from[0]] != cacheFolder(from[0], from[1]):
	case len(to) == 2:
		m.required[from[0]] = cacheFolder(to[0], to[1])
	default: // It's a folder, which is found only if it's part of the codebase.
		delete(m.required, from[0])
	}
}

// cacheFolder spells a module as the module cache does, with "!a" for "A".
func cacheFolder(modulePath, version string) string {
	var name strings.Builder
	for _, r := range modulePath + "@" + version {
		if unicode.IsUpper(r) {
			name.WriteByte('!')
		}
		name.WriteRune(unicode.ToLower(r))
	}
	return name.String()
}

// cachedFolders lists where in the module cache a package may be, longest module path first.
func (m *module) cachedFolders(importPath string) []string {
	var dirs []string
	for end := len(importPath); end > 0; end = strings.LastIndex(importPath[:end], "/") {
		if dir, ok := m.required[importPath[:end]]; ok {
			dirs = append(dirs, dir+importPath[end:])
		}
	}
	return dirs
}

// directives splits a go.mod file into lines of words. A line in a block starts with the block's verb.
func directives(text string) [][]string {
	var lines [][]string
	block := ""
	punctuation := strings.NewReplacer(`"`, "", "`", "", "(", " ( ")
	for _, line := range strings.Split(text, "\n") {
		line, _, _ = strings.Cut(line, "//")
		words := strings.Fields(block + " " + punctuation.Replace(line))
		switch {
		case len(words) == 2 && words[1] == "(":
			block = words[0]
		case len(words) == 2 && words[1] == ")":
			block = ""
		default:
			lines = append(lines, words)
		}
	}
	return lines
}

func (m *module) importPathOf(dir string) string {
	if rest, ok := below(dir, m.dir); ok {
		dir = rest
	}
	return path.Join(m.path, ".", dir)
}

// below returns what's left of a path after its leading folders prefix.
func below(name, prefix string) (rest string, ok bool) {
	if name == prefix {
		return "", true
	}
	return strings.CutPrefix(name, prefix+"/")
}
