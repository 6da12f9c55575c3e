#!/bin/sh
# Runs test/line.py with 200 trains, which is 20,000 boxes. It takes about a minute.
# PROGRAM is the server's absolute path, and PORT is a free port.
set -e
script=$(realpath "$(dirname "$0")/../test/line.py")
folder=$(mktemp -d)
trap 'rm -r "$folder"' EXIT
cd "$folder"
TRAINS=200 "$script"
