// Runs the real Go code on a snippet.
import grants
import ./go_source { Codebase, GoSource, SourceFile }

pub const fixture = """
  package rig

  type Fixture struct\{}

  func (f *Fixture) On() error \{ return nil }
  func (f *Fixture) Settle() \{}
  func (f *Fixture) Measure() int \{ return 0 }
  func (f *Fixture) Log(int) \{}
  func (f *Fixture) Off() \{}

  type Station struct\{ left, right *Fixture }
  """

// Stands in for Go's testing package. It has no function bodies, so it adds nothing to the totals.
pub const testing = """
  package testing

  type TB interface\{
    Cleanup(func()); Run(string, func(*T))
    Fatal(...any); Fatalf(); FailNow(); Skip(); Skipf(); SkipNow(); Skipped() bool
  }
  type T struct\{ TB }
  """

// `outside` is the code of another package, which imports this one as rig.
pub fn codebase_of(lines: [Str], outside: Str? = none) -> Codebase {
  codebase = with_problems(lines, outside)
  expect codebase.problems == []
  codebase
}

pub fn with_paths(lines: [Str]) -> Codebase {
  codebase = with_problems(lines, has_paths: true)
  expect codebase.problems == []
  codebase
}

const os = `package os; func Exit(int)`
const log = `package log; type Logger struct{}; func (*Logger) Fatal(); func Fatal(); func Fatalf()`

pub fn with_problems(lines: [Str], outside: Str? = none, has_paths: Bool = false) -> Codebase {
  var files: List<SourceFile> = [
    SourceFile { path: "a.go", contents: concat(["package rig; ", lines.join("\n")]) },
    SourceFile { path: "fixture.go", contents: copy fixture.bytes },
    SourceFile { path: "testing/go.mod", contents: copy "module testing".bytes },
    SourceFile { path: "testing/testing.go", contents: copy testing.bytes },
    SourceFile { path: "vendor/os/os.go", contents: copy os.bytes },
    SourceFile { path: "vendor/log/log.go", contents: copy log.bytes },
  ]
  if outside is some(code) {
    files.push(SourceFile { path: "go.mod", contents: copy "module rig".bytes })
    files.push(SourceFile {
      path: "user/user.go",
      contents: concat([`package user; import "rig"; `, code]),
    })
  }

  GoSource.analyze(files, [], grants.readable("no-go-root"), grants.readable("no-cache"), has_paths)
}
