# What the shell scripts here share. Each runs in an empty folder, with the built program in $PROGRAM.

fail() {
  printf '%s\n' "$*"
  exit 1
}

# Runs the command after $1, which has to exit with that code. What it prints is saved in the files
# out and err.
expect_exit() {
  expected_code=$1
  shift
  code=0
  "$@" > out 2> err || code=$?
  [ "$code" = "$expected_code" ] ||
    fail "$*: expected exit code $expected_code, but got $code: $(cat err)"
}

# Runs the program with the arguments after $1. It has to exit with that code, a reason and no report.
expect_refusal() {
  refusal_code=$1
  shift
  expect_exit "$refusal_code" "$PROGRAM" "$@"
  [ ! -s out ] || fail "$*: expected no report, but got: $(cat out)"
  [ -s err ] || fail "$*: expected a reason"
}

# The file $1 has to contain the text $2.
expect_text() {
  grep -qF -- "$2" "$1" || fail "expected '$2' in $1, but got: $(cat "$1")"
}

# Runs the program, and reads all that it should print from standard input.
expect_output() {
  expect_exit 0 "$PROGRAM" "$@"
  diff - out
}

# The same, but for the warnings that end every report.
expect_report() {
  { cat; cat << 'END'; } | expect_output "$@"
Distance gets vague far from the microphones, and off the ends of the row.
Trust a singer's direction more than its distance.
Pure tones can leave ghost peaks where nothing is singing, and a ghost can
outshine the real peak. A loud singer outside the map can leave one too.
END
}

# Prints the singers' rows from the report in the file $1.
table_rows() {
  sed -n '/^Singer/,/^Bearings/p' "$1" | sed '1d;$d'
}
