#!/bin/sh
# Tests the output and exit codes of the built program, $PROGRAM. It runs in an empty folder.
set -eu
samples=$(dirname "$0")/../samples
schema=$samples/folders.schema

# Runs a command, saves what it prints in the files out and err, and checks its exit code.
expect_exit() {
  expected_code=$1
  shift
  code=0
  "$@" > out 2> err || code=$?
  if [ "$code" != "$expected_code" ]; then
    echo "$*: expected exit code $expected_code, but got $code: $(cat err)"
    exit 1
  fi
}

expect_text() {
  grep -qF -- "$2" "$1" || { echo "expected '$2' in $1, but got: $(cat "$1")"; exit 1; }
}

expect_exit 0 "$PROGRAM" "$schema" "$samples/shared.obuf"
expect_text out 'accepted: depth 4, expanded size 142 bytes, 6 objects'

expect_exit 0 "$PROGRAM" "$schema" "$samples/shared.obuf" -o once
expect_exit 0 "$PROGRAM" "$schema" once -o twice
cmp once twice

# OUT can't be an input by any name, nor the file that standard input is redirected from.
cp "$samples/shared.obuf" in
ln in hard
ln -s in soft
for name in in hard soft; do
  expect_exit 2 "$PROGRAM" "$schema" in -o $name
  expect_text err 'is one of the inputs'
  expect_exit 2 "$PROGRAM" "$schema" - -o $name < in
  expect_text err 'is one of the inputs'
  expect_exit 2 "$PROGRAM" "$schema" - -o $name <> in
  expect_text err 'is one of the inputs'
done
cmp in "$samples/shared.obuf"

# Nor can it be standard output, which is for the verdict.
expect_exit 2 "$PROGRAM" "$schema" in -o /dev/stdout
expect_text err '--out is standard output'
cmp out /dev/null

# Nor another descriptor, whose file would be overwritten in place.
echo kept > log
expect_exit 2 "$PROGRAM" "$schema" in -o /dev/fd/5 5>> log
expect_text err 'ordinary file'
[ "$(cat log)" = kept ]
expect_exit 2 "$PROGRAM" "$schema" in -o /dev/stderr
expect_text err 'ordinary file'
cmp out /dev/null

# An ordinary OUT is written, whether standard input is a file, a pipe or closed.
for name in redirected piped closed; do echo old > $name; done
expect_exit 0 "$PROGRAM" "$schema" - -o redirected < in
cat in | expect_exit 0 "$PROGRAM" "$schema" - -o piped
expect_exit 0 "$PROGRAM" "$schema" in -o closed <&-
for name in redirected piped closed; do cmp once $name; done

# One stream can't be both the schema and the file.
cat "$schema" | expect_exit 2 "$PROGRAM" /dev/stdin -
expect_text err same
cmp out /dev/null

cat "$samples/bomb.obuf" | expect_exit 1 "$PROGRAM" "$schema" -
expect_text out 'past the limit of 1073741824 bytes'

expect_exit 2 "$PROGRAM" "$schema" missing
expect_text err 'no such file or folder'

expect_exit 0 "$PROGRAM" --help
expect_text out usage
expect_text out '--compare OLD NEW'

# The limits let --compare read both schemas, and either may be a pipe.
sed 's/contents: .u8./& +owner: string?/' "$schema" > grown
expect_exit 0 "$PROGRAM" --compare "$schema" grown
[ "$(cat out)" = compatible ]
cat grown | expect_exit 1 "$PROGRAM" --compare /dev/stdin "$schema"
expect_text out 'incompatible: File.owner: removed'
cat grown | expect_exit 2 "$PROGRAM" --compare /dev/stdin /dev/stdin
cmp out /dev/null
