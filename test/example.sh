#!/bin/sh
# Runs the built program on the example, and checks that README.md quotes what it prints.
set -eu

project=$(dirname "$0")/..
"$PROGRAM" "$project/examples/job.json" "$project/examples/weather.csv" > report

sed -n '/^```text$/,/^```$/p' "$project/README.md" | grep -v -e '^```' -e '^\.\.\.$' > quoted
if grep -vxFf report quoted; then
  echo "README.md has the lines above, and the report doesn't"
  exit 1
fi

# Output that's lost has an exit code of its own.
if [ -w /dev/full ]; then
  code=0
  "$PROGRAM" "$project/examples/job.json" "$project/examples/weather.csv" > /dev/full || code=$?
  [ "$code" -eq 3 ] || { echo "a full disk gave exit code $code"; exit 1; }
fi
