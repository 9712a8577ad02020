// These tests run the real main, and the real Go code, on a simulated machine. That has no Go
// standard library, so imports of it are tried in test/run.sh.
import server/scenarios { CommandResult, run_command }

fn with_files(files: [(Str, [u8])], scene: fn()) {
  scenarios.run(main, autostart: false, files: files, scene)
}

const incomplete =
  "habits: some code couldn't be understood, so the report may be wrong or incomplete\n"

test "imports are found in the module, in other modules and in vendor" with scenarios {
  with_files(
    [
      ("code/line/go.mod", "// The line.\nmodule \"acme/line\" // quoted\n"),
      ("code/line/a.go", `package line; import (_ "acme/line/b"; _ "acme/rig"; _ "x.io/dmm")`),
      ("code/line/b/b.go", "package b"),
      ("code/line/b/b_test.go", `package b_test; import _ "acme/line"`),
      ("code/line/vendor/x.io/dmm/dmm.go", "package dmm"),
      ("code/rig/go.mod", "module acme/rig"),
      ("code/rig/rig.go", "package rig"),
    ],
    () => { expect run_command("code").stderr == "" },
  )
}

test "files that a build leaves out are passed over" with scenarios {
  with_files(
    [
      ("code/a.go", "package a"),
      ("code/lab.go", "//go:build lab\n\npackage a\nvar x = y"),
      ("code/_old.go", "junk"),
      ("code/.git/b.go", "junk"),
      ("code/testdata/c.go", "junk"),
    ],
    () => {
      expect run_command("code").exit_code == 0
      expect run_command("code --tag lab").stderr
        == "habits: lab.go:4:9: undefined: y\n{incomplete}"
    },
  )
}

table Damage     | source: Str                      | message: Str {
  syntax         | "package a; func"                | "a.go:1:16: expected 'IDENT', found 'EOF'"
  empty          | ""                               | "a.go:1:1: expected 'package', found 'EOF'"
  missing_import | `package a; import _ "x.io/dmm"` | "a.go:1:21: could not import x.io/dmm (its source wasn't found)"
  cycle          | `package a; import _ "a"`        | "a.go:1:21: could not import a (the imports form a cycle)"
}

test "code that can't be understood doesn't pass as clean" with scenarios {
  damage = each(Damage.all)
  with_files([("code/go.mod", "module a"), ("code/a.go", damage.source)], () => {
    result = run_command("code")
    expect result.stderr == "habits: {damage.message}\n{incomplete}"
    expect result.exit_code == 2
  })
}

test "a folder that's missing, or has no Go code, is refused" with scenarios {
  with_files([("code/notes.txt", "")], () => {
    expect run_command("code")
      == CommandResult { exit_code: 2, stderr: "habits: there are no Go files in code\n" }
    expect run_command("x")
      == CommandResult { exit_code: 2, stderr: "habits: \"x\": no such file or folder\n" }
  })
}
