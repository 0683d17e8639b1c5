#!/bin/sh
# Runs the scripts in test/ with the sizes and waits that are too slow for the gate.
set -e
cd "$(dirname "$0")/.."
stet build
export PROGRAM="$PWD/tmp/main" PORT="${PORT:-7300}" SLOW=1
tests="$PWD/test"
folder=$(mktemp -d)
trap 'rm -rf "$folder"' EXIT
cd "$folder"
"$tests/batches.py"
"$tests/crowds.py"
"$tests/starts.py"
