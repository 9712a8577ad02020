// Finds the files that make up a Go codebase.
import io
import ./go_source { SourceFile }

fn file_name(path: Str) -> Str { path.cut_last('/').1 else path }

// These are the names that the go command passes over.
fn is_ignored(name: Str) -> Bool {
  name.starts_with(".") or name.starts_with("_") or name == "testdata"
}

fn is_source(entry: io.WalkEntry) -> Bool {
  name = file_name(entry.name)
  entry.stat.kind is :file | :link
    and not is_ignored(name)
    and (name.ends_with(".go") or name == "go.mod")
}

pub fn read(folder: Path) -> List<SourceFile> {
  var files = List<SourceFile>()
  for entry in io.walk(folder, below => not is_ignored(file_name(below))) {
    if is_source(entry) {
      files.push(SourceFile { path: entry.name, contents: io.read(entry.path) })
    }
  }

  files
}
