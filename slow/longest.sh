#!/bin/sh
# Checks the flipbook's list for a film with six-digit frame numbers, from the built program,
# $PROGRAM. The film takes about 400 MB of disk while it runs.
set -eu

check=$(realpath "$(dirname "$0")/../test/list.sh")
folder=$(mktemp -d)
trap 'rm -r "$folder"' EXIT

cd "$folder"
SKIP_FILE=/dev/stderr "$check" 100000
