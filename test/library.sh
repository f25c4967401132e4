#!/bin/sh
# Adds the library to a new project, as its users would, and runs the README's example there.
set -eu

library=$(cd "$(dirname "$0")/.." && pwd)
work=$(mktemp -d)
trap 'rm -rf "$work"' EXIT

stet new "$work/user" tool empty
cd "$work/user"
stet add "$library" lab/seqwin
sed -n '/^```stet$/,/^```$/{/^```/!p;}' "$library/README.md" > src/example.stet
grep -q '^test ' src/example.stet
stet test src/example.stet
