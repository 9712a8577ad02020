// habits [OPTIONS] DIR
import cli
import grants
import io
import settings
import system
import ./evidence { Survey }
import ./findings
import ./go_source { Codebase, GoSource }
import ./habits { Thresholds }
import ./ignoring
import ./mining
import ./places
import ./report { Report }
import ./sources

// Learns which calls go together in Go code, and points out the functions that break the habit.
data Options {
  folder: cli.File,  // the top of the codebase
  min_support: habits.Support = 5,  // how many places have to follow a rule
  min_confidence: habits.Confidence = 0.9,  // what share of its places have to follow it
  max_calls: mining.RuleSize = 3,  // the most calls that one rule may name
  examples: Size = 3,  // how many places that follow the rule to show with a finding
  rules: Bool,  // list every rule with all its places, instead of the findings
  paths: Bool,  // follow each path through a function
  ignored: List<ignoring.Name>,  // leave out the habits that name a METHOD, or a TYPE.METHOD
  tags: List<Text>,  // a build tag to set
}

Options is cli.Cli {
  folder as "DIR", ignored as "--ignore NAME", tags as "--tag NAME"
}

table Outcome | exit_code: u8 {
  clean       | 0
  exceptions  | 1
  trouble     | 2
}

fn complain(message: Str) -> Outcome {
  Log.line("habits: {system.unquoted_line(message)}")
  :trouble
}

fn print_report(codebase: Codebase, options: Options) -> Outcome {
  thresholds = Thresholds { support: options.min_support, confidence: options.min_confidence }
  survey = Survey(places.find(codebase))
  closers = if options.paths {
    mining.closers_in(survey, codebase, thresholds.support)
  } else {
    Map()
  }

  analysis =
    findings.analyze(survey, codebase, thresholds, options.max_calls, closers, options.ignored)
  found = analysis.findings
  view = Report { codebase, places: survey.places, habits: analysis.habits }
  body = if options.rules {
    view.closers(closers) + view.rules()
  } else {
    view.findings(found, options.examples)
  }

  io.write_stdout(body + view.totals(found))
  if found.is_empty() { :clean } else { :exceptions }
}

fn run(options: Options) -> Outcome {
  found = sources.read(options.folder.path())
  if found.problems.is_empty() and not found.files.any(file => file.path.ends_with(".go")) {
    return complain("there are no Go files in {options.folder}")
  }

  go_root = settings.path("GOROOT") else "/usr/local/go"

  // With no home there is no cache, and the fallback grants nothing new.
  module_cache = settings.path("GOMODCACHE")
    else settings.path("GOPATH/pkg/mod")
    else settings.path("HOME/go/pkg/mod")
    else go_root
  codebase = GoSource.analyze(
    found.files,
    options.tags,
    grants.readable(go_root),
    grants.readable(module_cache),
    with_paths: options.paths,
  )
  outcome = print_report(codebase, options)
  problems = found.problems + codebase.problems
  if problems.is_empty() { return outcome }

  for problem in problems { _ = complain(problem) }
  complain("some code couldn't be understood, so the report may be wrong or incomplete")
}

fn main() -> u8 {
  options = cli.read<Options>("habits") catch e { return cli.report(e) }
  outcome = run(options) catch e { complain("{e}") }
  outcome.exit_code
}
