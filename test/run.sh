#!/bin/sh
# Tests the output and exit codes of the built program, $PROGRAM. It runs in an empty folder.
set -eu

# Runs a command, saves what it prints in the files out and err, and checks its exit code.
expect_exit() {
  expected_code=$1
  shift
  code=0
  "$@" > out 2> err || code=$?
  if [ "$code" != "$expected_code" ]; then
    echo "$*: expected exit code $expected_code, but got $code: $(cat err)"
    exit 1
  fi
}

expect_text() {
  grep -qF -- "$2" "$1" || { echo "expected '$2' in $1, but got: $(cat "$1")"; exit 1; }
}

tests=$(dirname "$0")
expect_exit 0 "$PROGRAM" "$tests/../sample"
diff "$tests/summary.txt" out

expect_exit 2 "$PROGRAM" missing
expect_text err 'no such file or folder'

# A full disk mustn't leave half a report that looks like a whole one.
if [ -w /dev/full ]; then
  expect_exit 3 sh -c '"$0" "$1" > /dev/full' "$PROGRAM" "$tests/../sample"
  expect_text err 'output was lost'
fi

expect_exit 0 "$PROGRAM" --help
expect_text out usage

# Whichever file is there but can't be read by its name, there's no report that leaves it out.
for path in "$tests"/../sample/*.csv; do
  name=$(basename "$path")
  for mishap in capitals broken_link folder; do
    rm -rf survey
    cp -R "$tests/../sample" survey
    chmod -R u+w survey
    mv "survey/$name" moved
    case $mishap in
      capitals) mv moved "survey/$(echo "$name" | tr a-z A-Z)" ;;
      broken_link) ln -s gone.csv "survey/$name" ;;
      folder) mkdir "survey/$name" ;;
    esac

    if [ -f "survey/$name" ]; then continue; fi  # This disk ignores case.
    echo "$name: $mishap"
    expect_exit 2 "$PROGRAM" survey
    expect_text err "$name"
    test ! -s out
  done
done
