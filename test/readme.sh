#!/bin/sh
# Runs the commands of README.md's first example, and compares their output with what it shows.
set -e
readme=$(dirname "$0")/../README.md

# Prints the lines of all the code blocks in one language.
blocks() { sed -n '/^```'"$1"'$/,/^```$/p' "$readme" | grep -v '^```'; }

# The program is already built.
mkdir tmp
ln -s "$PROGRAM" tmp/main
blocks sh | grep -v '^stet build$' > commands

sh -e commands > out
blocks text | diff - out
