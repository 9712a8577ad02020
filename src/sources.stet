// Finds the files that make up a Go codebase.
import io
import ./go_source { SourceFile }

fn file_name(path: Str) -> Str { path.cut_last('/').1 else path }

// These are the names that the go command passes over.
fn is_ignored(name: Str) -> Bool {
  name.starts_with(".") or name.starts_with("_") or name == "testdata"
}

fn is_source(entry: io.WalkEntry) -> Bool {
  name = file_name(entry.name)
  entry.stat.kind is :file | :link
    and not is_ignored(name)
    and (name.ends_with(".go") or name == "go.mod")
}

// Each problem names a file that couldn't be read, such as a link that dangles or leaves the
// folder.
pub data Sources { files: List<SourceFile> = [], problems: List<Text> = [] }

pub fn read(folder: Path) -> Sources {
  var found = Sources {}
  for entry in io.walk(folder, below => not is_ignored(file_name(below))) {
    if not is_source(entry) { continue }

    contents = io.read(entry.path) catch e {
      found.problems.push("{e}")
      continue
    }

    found.files.push(SourceFile { path: entry.name, contents })
  }

  found
}
