# What the scripts here share. Each of them runs in an empty folder, with the built program in $PROGRAM.

# Runs the program, and keeps its output in the file raw, and in out without commas or runs of spaces.
# A script that sets time_limit gives each run that many seconds.
run() {
  timeout "${time_limit:-0}" "$PROGRAM" "$@" > raw ||
    { echo "$1 with $# words failed or took too long, with exit code $?"; exit 1; }
  tr -d , < raw | tr -s ' ' > out
}

# Each of these takes a file, and what it should have: anywhere, as a whole line, or at a line's start.
expect_text() { grep -qF -- "$2" "$1" || not_found "$@"; }
expect_line() { grep -qxF -- "$2" "$1" || not_found "$@"; }
expect_line_start() { grep -q -- "^$2" "$1" || not_found "$@"; }

not_found() {
  echo "expected '$2' in $1, which ends with: $(tail -c 2000 "$1")"
  exit 1
}
