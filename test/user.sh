#!/bin/sh
# Adds the package to a new program, as a user would, and runs the README's example there.
set -eu

package=$PWD
program=$(mktemp -d)
trap 'rm -rf "$program"' EXIT
cd "$program"

stet new . tool empty > /dev/null
report=$(stet add "$package" local/offside 2>&1) || { echo "$report"; exit 1; }
if echo "$report" | grep -i 'unproved'; then
  echo "a user is warned about the package"
  exit 1
fi

sed -n '/^```stet$/,/^```$/p' "$package/README.md" | grep -v '^```' > src/main.stet
printed=$(stet run)
if [ "$printed" != "do begin wash ; dry end ; rest" ]; then
  echo "the README's example printed: $printed"
  exit 1
fi
