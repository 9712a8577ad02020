package load

import (
	"path"
	"strings"
)

// A module is what a go.mod file says, as far as finding packages needs it.
type module struct {
	dir, path string
}

func parseModule(file File) *module {
	m := &module{dir: path.Dir(file.Path)}
	for _, words := range directives(string(file.Contents)) {
		if len(words) == 2 && words[0] == "module" {
			m.path = words[1]
		}
	}
	return m
}

// directives splits a go.mod file into lines of words. A line in a block starts with the block's verb.
func directives(text string) [][]string {
	var lines [][]string
	block := ""
	punctuation := strings.NewReplacer(`"`, "", "`", "", "(", " ( ")
	for _, line := range strings.Split(text, "\n") {
		line, _, _ = strings.Cut(line, "//")
		words := strings.Fields(block + " " + punctuation.Replace(line))
		switch {
		case len(words) == 2 && words[1] == "(":
			block = words[0]
		case len(words) == 2 && words[1] == ")":
			block = ""
		default:
			lines = append(lines, words)
		}
	}
	return lines
}

func (m *module) importPathOf(dir string) string {
	if rest, ok := below(dir, m.dir); ok {
		dir = rest
	}
	return path.Join(m.path, ".", dir)
}

// below returns what's left of a path after its leading folders prefix.
func below(name, prefix string) (rest string, ok bool) {
	if name == prefix {
		return "", true
	}
	return strings.CutPrefix(name, prefix+"/")
}
