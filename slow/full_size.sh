#!/bin/sh
# Runs two of the scripts in test/ at their full sizes, which takes a few minutes. The city has
# about as many boxes as Mumbai's carriers deliver, and the line's 200 trains carry 20,000.
# PROGRAM is the server's absolute path, and PORT is a free port.
set -e
scripts=$(realpath "$(dirname "$0")/../test")
folder=$(mktemp -d)
trap 'rm -r "$folder"' EXIT
for name in city line; do
  mkdir "$folder/$name"
  (cd "$folder/$name" && BOXES=200000 TRAINS=200 "$scripts/$name.py")
done
