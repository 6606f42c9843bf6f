#!/bin/sh
# Tests the output and exit codes of the built program, $PROGRAM. It runs in an empty folder.
set -eu

# Runs a command, saves what it prints in the files out and err, and checks its exit code.
expect_exit() {
  expected_code=$1
  shift
  code=0
  "$@" > out 2> err || code=$?
  if [ "$code" != "$expected_code" ]; then
    echo "$*: expected exit code $expected_code, but got $code: $(cat err)"
    exit 1
  fi
}

expect_text() {
  grep -qF -- "$2" "$1" || { echo "expected '$2' in $1, but got: $(cat "$1")"; exit 1; }
}

cat > in.pdb <<'END'
SEQRES   1 A    2  MET GLY
ATOM      1  CA  GLY A  52A     11.104   6.134  -6.504  1.00  0.00           C
END
sed 's/A  52A/A   2 /' in.pdb > expected.pdb
expect_exit 0 "$PROGRAM" in.pdb --out out.pdb
cmp expected.pdb out.pdb
expect_text out 'A      GLY      52A    2'

ln -s in.pdb link.pdb
expect_exit 2 "$PROGRAM" in.pdb --out link.pdb
expect_text err 'names the input file'

echo 'A GLY 52A 1' > place.txt
expect_exit 0 "$PROGRAM" in.pdb --place place.txt
expect_text out 'A      GLY      52A    1  placed, the sequence has MET'

ln -s place.txt link.txt
expect_exit 2 "$PROGRAM" in.pdb --place place.txt --out link.txt
expect_text err 'names the file of decisions'

expect_exit 2 "$PROGRAM" missing
expect_text err 'no such file or folder'

expect_exit 0 "$PROGRAM" --help
expect_text out usage
