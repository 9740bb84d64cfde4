#!/bin/sh
# Runs test/week.py at every quota at once. Give it the built server's whole path.
set -e
script="$(cd "$(dirname "$0")/../test" && pwd)/week.py"
folder="$(mktemp -d)"
trap 'rm -rf "$folder"' EXIT
cd "$folder"
PROGRAM="$1" PORT="${PORT:-9471}" "$script" 500 2000 200
