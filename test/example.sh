#!/bin/sh
# Runs README.md's commands, and checks what it quotes of the example's files and report.
set -eu

project=$(dirname "$0")/..

# The lines of README.md's blocks of one kind.
quoted() {
  sed -n '/^```'"$1"'$/,/^```$/p' "$project/README.md" | grep -v -e '^```' -e '^\.\.\.$'
}

expect_quoted_from() {
  quoted "$1" > lines
  if grep -vxFf "$2" lines; then
    echo "README.md has the lines above, and $2 doesn't"
    exit 1
  fi
}

# The program is built already.
mkdir tmp
ln -s "$PROGRAM" tmp/main
ln -s "$project/examples" examples
quoted sh | grep -vx 'stet build' > commands
sh -e commands > output

expect_quoted_from text output
expect_quoted_from json examples/job.json
expect_quoted_from csv examples/weather.csv

# Output that's lost has an exit code of its own.
if [ -w /dev/full ]; then
  code=0
  tmp/main examples/job.json examples/weather.csv > /dev/full || code=$?
  [ "$code" -eq 3 ] || { echo "a full disk gave exit code $code"; exit 1; }
fi
