#!/bin/sh
# Adds the library to a new project, as a user would, and runs the example in README.md there.
set -eu

library=$(cd "$(dirname "$0")/.." && pwd)
scratch=$(mktemp -d)
trap 'rm -rf "$scratch"' EXIT

stet new "$scratch/caller" tool empty
cd "$scratch/caller"
stet add "$library" rail/closure_hours

sed -n '/^```stet$/,/^```$/p' "$library/README.md" | grep -v '^```' > src/example.tests
grep -q '^test ' src/example.tests
stet test src/example.tests
