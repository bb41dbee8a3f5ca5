#!/bin/sh
# Adds the library to a new project, as a user would, and runs README.md's example there.
set -eu

library=$(cd "$(dirname "$0")/.." && pwd)
scratch=$(mktemp -d)
trap 'rm -rf "$scratch"' EXIT
cd "$scratch"

stet new user tool empty
cd user
stet add "$library" lab/standing
awk '/^```/ { is_inside = /stet/; next } is_inside' "$library/README.md" > src/main.stet
stet run > ../printed
printf 'trusted\nS1\n1\n' | diff - ../printed
