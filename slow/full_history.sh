#!/bin/sh
# full_history.sh PROGRAM PORT
#
# Runs test/run.py with as many rides as one rider may have, each of which waits for the disk.
set -e
program=$(realpath "$1")
script=$(realpath "$(dirname "$0")/../test/run.py")
folder=$(mktemp -d)
trap 'rm -r "$folder"' EXIT
cd "$folder"
PROGRAM=$program PORT=$2 RIDES=50000 "$script"
