#!/bin/sh
# Runs test/long_lists.py on a large corpus.
# Usage: slow/long_lists.sh PROGRAM [ARTICLES]
set -e
program=$(realpath "$1")
script=$(realpath "$(dirname "$0")/../test/long_lists.py")
folder=$(mktemp -d)
trap 'rm -rf "$folder"' EXIT
cd "$folder"
PROGRAM=$program PORT=${PORT:-18080} ARTICLES=${2:-120000} "$script"
