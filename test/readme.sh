#!/bin/sh
# Runs the built program, $PROGRAM, on README.md's plan and log, and expects README.md's report.
set -eu

readme=$(cd "$(dirname "$0")/.." && pwd)/README.md
scratch=$(mktemp -d)
trap 'rm -rf "$scratch"' EXIT
cd "$scratch"

for name in plan log report; do
  awk -v fence="\`\`\`$name" '/^```/ { is_inside = $0 == fence; next } is_inside' "$readme" > $name
done

"$PROGRAM" plan log > printed
diff report printed
