// Reads Go code with go/parser and go/types. go_source.go answers the port.
import grants

// A .go or go.mod file. Its path starts at the codebase's folder.
pub data SourceFile { path: Text, contents: List<u8> }

pub data Codebase {
  // What couldn't be parsed or type-checked. Calls in that code may be left out.
  problems: List<Text>,
}

pub port GoSource {
  analyze(files: [SourceFile], tags: [Text], go_root: grants.Readable) readonly -> Codebase
}
