#!/bin/sh
# Adds the package to a new program, as a user would. It runs the README's example there, and then
# proves a user's claim.
set -eu

package=$PWD
program=$(mktemp -d)
trap 'rm -rf "$program"' EXIT
cd "$program"

stet new . tool empty > /dev/null
report=$(stet add "$package" local/offside 2>&1) || { echo "$report"; exit 1; }
if echo "$report" | grep -i 'unproved'; then
  echo "a user is warned about the package"
  exit 1
fi

sed -n '/^```stet$/,/^```$/p' "$package/README.md" | grep -v '^```' > src/main.stet
printed=$(stet run)
if [ "$printed" != "do begin wash ; dry end ; rest" ]; then
  echo "the README's example printed: $printed"
  exit 1
fi

# The package's claims call the caller's functions. That mustn't get in the way of a user's own
# proof when those functions have effects.
cat > src/main.stet <<'STET'
import local/offside { Output, Position, Role }

fn laid_out(take columns: List<Int>) -> Output<Int> {
  claim offside.is_nested(result.items, 0, 0)

  var line = 0
  offside.insert_blocks(
    columns,
    column => {
      line += 1
      Position { line, column }
    },
    _ => Role {},
  )
}

fn main() { Console.print("{laid_out([1, 2]).items.size}") }
STET
stet prove
