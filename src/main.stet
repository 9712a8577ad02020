// habits [OPTIONS] DIR
import cli
import grants
import settings
import system
import ./go_source { GoSource }
import ./sources

// Learns which calls go together in Go code, and points out the functions that break the habit.
data Options {
  folder: cli.File,  // the top of the codebase
  tags: List<Text>,  // a build tag to set
}

Options is cli.Cli { folder as "DIR", tags as "--tag NAME" }

table Outcome | exit_code: u8 {
  clean       | 0
  trouble     | 2
}

fn complain(message: Str) -> Outcome {
  Log.line("habits: {system.unquoted_line(message)}")
  :trouble
}

fn run(options: Options) -> Outcome {
  files = sources.read(options.folder.path())
  if not files.any(file => file.path.ends_with(".go")) {
    return complain("there are no Go files in {options.folder}")
  }

  go_root = settings.path("GOROOT") else "/usr/local/go"
  codebase = GoSource.analyze(files, options.tags, grants.readable(go_root))
  if codebase.problems.is_empty() { return :clean }

  for problem in codebase.problems { _ = complain(problem) }
  complain("some code couldn't be understood, so the report may be wrong or incomplete")
}

fn main() -> u8 {
  options = cli.read<Options>("habits") catch e { return cli.report(e) }
  outcome = run(options) catch e { complain("{e}") }
  outcome.exit_code
}
