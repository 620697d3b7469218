#!/bin/sh
# Adds the library to a new project, as its users do, and runs README.md's example there.
set -e
project=$(cd "$(dirname "$0")/.." && pwd)

stet new user tool empty
cd user
stet add "$project" exporter/exclusivity

sed -n '/^```stet$/,/^```$/p' "$project/README.md" | grep -v '^```' > src/main.tests
stet test > out 2>&1 || { cat out; exit 1; }
grep -q '1 test passed' out
