#!/bin/sh
# Tests the output and exit codes of the built program, $PROGRAM. It runs in an empty folder.
set -eu

# Runs a command, saves what it prints in the files out and err, and checks its exit code.
expect_exit() {
  expected_code=$1
  shift
  code=0
  "$@" > out 2> err || code=$?
  if [ "$code" != "$expected_code" ]; then
    echo "$*: expected exit code $expected_code, but got $code: $(cat err)"
    exit 1
  fi
}

expect_text() {
  grep -qF -- "$2" "$1" || { echo "expected '$2' in $1, but got: $(cat "$1")"; exit 1; }
}

expect_exit 0 "$PROGRAM" --help
expect_text out usage

expect_exit 1 "$PROGRAM" "$(dirname "$0")/../example" --min-confidence 0.8
expect_text out 'board/board.go:38: CheckBrownout: missing fx.Settle between PowerOn and Measure'
expect_text out 'board/board.go:44: CheckBacklight: missing fx.PowerOff after Measure'
expect_text out '2 exceptions'

# Types come from the standard library, test files are read, and t.Cleanup runs last.
mkdir files
{
  echo 'package files; import ("os"; "testing")'
  echo 'func TestLeak(t *testing.T) { f, _ := os.Open("x"); f.Sync() }'
  for n in 1 2 3 4 5 6 7 8 9; do
    echo "func Test$n(t *testing.T) { f, _ := os.Open(\"x\"); t.Cleanup(func() { f.Close() }); f.Sync() }"
  done
} > files/a_test.go
expect_exit 1 "$PROGRAM" files
expect_text out 'a_test.go:2: TestLeak: missing f.Close after Sync'
expect_text out 'habit of os.File: 9 supporting, 1 breaking'

# A cleanup that a helper registers with the real testing package runs when the test ends.
cat > files/b_test.go <<'END'
package files; import ("os"; "testing")
func open(t testing.TB) *os.File { f, _ := os.Open("x"); t.Cleanup(func() { f.Close() }); return f }
func TestHelped(t *testing.T) { f := open(t); f.Sync() }
func TestSub(t *testing.T) { t.Run("", func(t *testing.T) { f := open(t); f.Sync() }) }
END
expect_exit 1 "$PROGRAM" files
expect_text out 'habit of os.File: 11 supporting, 1 breaking'
expect_text out '1 exception '

# A helper's result is an object even if no variable keeps it, but a dependency's isn't.
cat > files/c_test.go <<'END'
package files; import ("os"; "testing")
func must[T any](x T, _ error) T { return x }
func TestAtOnce(t *testing.T) { open(t).Sync() }
func TestMust(t *testing.T) { must(os.Open("x")).Sync() }
func TestUnseen(t *testing.T) { os.NewFile(1, "x").Sync() }
END
expect_exit 1 "$PROGRAM" files --min-confidence 0.8
expect_text out 'c_test.go:4: TestMust: missing must().Close after Sync'
expect_text out 'habit of os.File: 12 supporting, 2 breaking'

# A getter that reads an atomic pointer gives one file, and a helper that opens one gives a new one each time.
cat > files/d_test.go <<'END'
package files; import ("os"; "sync/atomic"; "testing")
type log struct{ p atomic.Pointer[os.File] }
func (l *log) file() *os.File { return l.p.Load() }
func create() *os.File { f, _ := os.Create("x"); return f }
func TestGetter(t *testing.T) { l := &log{}; l.file().Sync(); l.file().Close() }
func TestMaker(t *testing.T) { create().Sync(); create().Close() }
END
expect_exit 1 "$PROGRAM" files --min-confidence 0.7
expect_text out 'd_test.go:6: TestMaker: missing create().Close after Sync'
expect_text out 'habit of os.File: 13 supporting, 3 breaking'

# A dependency is found in the module cache, at the version that go.mod settles on.
mkdir -p user 'cache/x.io/!acme@v1.3.0/dmm'
echo 'package dmm; type Meter struct{}' > 'cache/x.io/!acme@v1.3.0/dmm/dmm.go'
echo 'package user; import "x.io/Acme/dmm"; var _ dmm.Meter' > user/a.go
printf 'module user\nrequire (\n\tx.io/Acme v1.2.0 // indirect\n)\n' > user/go.mod
expect_exit 2 env GOMODCACHE="$PWD/cache" "$PROGRAM" user
expect_text err 'could not import x.io/Acme/dmm'
echo 'replace x.io/Acme => x.io/Acme v1.3.0' >> user/go.mod
expect_exit 0 env GOMODCACHE="$PWD/cache" "$PROGRAM" user

# The real testing package's methods make no habits, wherever its version declares them, but a benchmark's own do.
mkdir handles
{
  echo 'package handles; import "testing"'
  echo 'func note(t *testing.T) { t.Helper(); t.Setenv("a", "b") }'
  echo 'func skip(t testing.TB) { t.Helper(); t.Skip() }'
  echo 'func seed(f *testing.F) { f.Helper() }'
  echo 'func Stopped(b *testing.B) { b.Helper(); b.StopTimer() }'
  for n in 1 2 3 4 5 6 7 8 9; do
    echo "func need$n(t *testing.T) { t.Helper(); t.Setenv(\"a\", \"b\"); t.Chdir(\"c\"); t.Fatal() }"
    echo "func want$n(t testing.TB) { t.Helper(); t.Error() }"
    echo "func fuzz$n(f *testing.F) { f.Helper(); f.Fail() }"
    echo "func Bench$n(b *testing.B) { b.Helper(); b.StopTimer(); b.StartTimer(); b.Log() }"
  done
} > handles/a.go
expect_exit 1 "$PROGRAM" handles
expect_text out 'a.go:5: Stopped: missing b.StartTimer after StopTimer'
expect_text out '1 exception to 2 habits'

# With --paths, the real os, log and testing packages end a path.
mkdir exits
{
  echo 'package exits; import ("log"; "os"; "testing")'
  echo 'func Leak(t *testing.T, f *os.File, n int) { f.Sync(); switch n {'
  echo 'case 1: os.Exit(1)'
  echo 'case 2: log.Fatalln()'
  echo 'case 3: t.Skipf("")'
  echo 'case 4: t.Skipped(); log.Print() }; f.Close() }'
  for n in 1 2 3 4 5 6 7 8 9; do
    echo "func Good$n(f *os.File) { f.Sync(); defer f.Close() }"
  done
} > exits/a.go
expect_exit 0 "$PROGRAM" exits
expect_exit 1 "$PROGRAM" exits --paths
expect_text out 'a.go:2: Leak: missing f.Close after Sync'
grep -qx '  on some paths, ending at a.go:3, a.go:4, a.go:5' out

# A link that dangles or leaves the folder is named, and the rest is still reported on.
cp -R "$(dirname "$0")/../example" linked
echo 'package board; func Secret() { outside }' > outside.go
ln -s nowhere.go linked/board/dangling.go
ln -s ../../outside.go linked/board/leaving.go
ln -s "${GOROOT:-/usr/local/go}/src/errors/errors.go" linked/board/readable.go
expect_exit 2 "$PROGRAM" linked --min-confidence 0.8
expect_text out '2 exceptions to 6 habits in 14 functions'
expect_text err 'board/dangling.go'
expect_text err 'board/leaving.go'
expect_text err 'board/readable.go'
