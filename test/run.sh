#!/bin/sh
set -eu
# Tests the output and exit codes of the built program, $PROGRAM. It runs in an empty folder.
# The ways of sending the input are tried in overwrite.sh.

# Runs a command, saves what it prints in the files out and err, and checks its exit code.
expect_exit() {
  expected_code=$1
  shift
  code=0
  "$@" > out 2> err || code=$?
  if [ "$code" != "$expected_code" ]; then
    echo "$*: expected exit code $expected_code, but got $code: $(cat err)"
    exit 1
  fi
}

expect_text() {
  grep -qF -- "$2" "$1" || { echo "expected '$2' in $1, but got: $(cat "$1")"; exit 1; }
}

printf 'Col-0: A B C\nLer-0: A B- C\n' > in
expect_exit 0 "$PROGRAM" in
expect_text out '<title>Ler-0: A B- C</title>'
cp out printed

# A pipeline can still send its map to a stream.
echo earlier > log
cat in | "$PROGRAM" --out /dev/stdout >> log
{ echo earlier; cat printed; } | cmp log -

# The file can be read wherever it comes among the report's options.
expect_exit 0 "$PROGRAM" --reference Ler-0 --report in --out table.tsv
expect_text table.tsv "$(printf 'Ler-0\t1\tA\tinversion\tB-\tB\t1\tCol-0')"

# The number after --short isn't taken for the file.
printf 'Col-0: AT1G01010\n' > genes
expect_exit 0 "$PROGRAM" --short 3 genes
expect_text out '>…010</text>'

expect_exit 2 "$PROGRAM" missing
expect_text err 'no such file or folder'

expect_exit 0 "$PROGRAM" --help
expect_text out usage
