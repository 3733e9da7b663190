# Each script here begins by reading this, which leaves it in a copy of the Go package, with the
# library built. The scripts may run at the same time, so they can't share one.
set -e

project=$PWD
copy=$(mktemp -d)
trap 'rm -rf "$copy"' EXIT
cp -R go/go.mod go/*.go go/*.c go/cmd go/testdata "$copy"
stet build mailclean.stet --lib c -o "$copy/lib"
cd "$copy"

# Prints a pattern for the tests that belong to some scripts. NAME.sh has those in NAME_test.go.
tests_of() {
  names=$(for script; do
    file=$(basename "$script" .sh)_test.go
    if [ -f "$file" ]; then sed -n 's/^func \(Test[A-Za-z0-9_]*\)(.*/\1/p' "$file"; fi
  done | paste -s -d '|' -)
  if [ -z "$names" ]; then echo "no tests belong to $*" >&2; return 1; fi
  echo "^($names)\$"
}

# Runs this script's tests, with any more flags for `go test`.
run_own_tests() {
  own=$(tests_of "$0")
  go test -count=1 -run "$own" "$@" .
}
