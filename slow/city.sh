#!/bin/sh
# Runs test/run.py with about as many boxes as Mumbai's carriers deliver. It takes a few minutes.
# PROGRAM is the server's absolute path, and PORT is a free port.
set -e
script=$(realpath "$(dirname "$0")/../test/run.py")
folder=$(mktemp -d)
trap 'rm -r "$folder"' EXIT
cd "$folder"
BOXES=200000 "$script"
