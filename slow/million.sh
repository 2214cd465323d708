#!/bin/sh
# Runs test/large.sh on networks of a million routers. It takes about twelve minutes and 4 GB.
# PROGRAM has to be the full path of the built program.
set -eu
large=$(cd "$(dirname "$0")/../test" && pwd)/large.sh
folder=$(mktemp -d)
trap 'rm -r "$folder"' EXIT
cd "$folder"
SIDE=1000 sh "$large"
