// Runs the real Go code on a snippet.
import grants
import ./go_source { Codebase, GoSource, SourceFile }

pub const fixture = """
  package rig

  type Fixture struct\{}

  func (f *Fixture) On() error \{ return nil }
  func (f *Fixture) Settle() \{}
  func (f *Fixture) Measure() int \{ return 0 }
  func (f *Fixture) Log(int) \{}
  func (f *Fixture) Off() \{}

  type Station struct\{ left, right *Fixture }
  """

pub fn codebase_of(lines: [Str]) -> Codebase {
  files = [
    SourceFile { path: "a.go", contents: concat(["package rig; ", lines.join("\n")]) },
    SourceFile { path: "fixture.go", contents: copy fixture.bytes },
  ]
  codebase = GoSource.analyze(files, [], grants.readable("no-go-root"), grants.readable("no-cache"))
  expect codebase.problems == []
  codebase
}
