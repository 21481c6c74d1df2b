#!/bin/sh
# Adds the library to a new project, as README.md says to, and runs the demo there.
set -eu

project=$(cd "$(dirname "$0")/.." && pwd)
scratch=$(mktemp -d)
trap 'rm -r "$scratch"' EXIT
cd "$scratch"

stet new . tool empty
stet add "$project" hospital/cover
cp "$project/examples/group.json" src/
sed 's|^import cover$|import hospital/cover|' "$project/examples/first_reader.stet" > src/main.stet
stet run > out
grep -Fx 'Harbor, CT head, stat: Cleo Shah, uncovered' out
