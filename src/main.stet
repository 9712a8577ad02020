// habits DIR
import cli

// Learns which calls go together in Go code, and points out the functions that break the habit.
data Options { folder: cli.File }

Options is cli.Cli { folder as "DIR" }

fn main() -> u8 {
  _ = cli.read<Options>("habits") catch e { return cli.report(e) }
  0
}
