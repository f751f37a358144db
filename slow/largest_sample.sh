#!/bin/sh
# Runs test/corpus.py on enough articles to fill the largest sample, which takes a few minutes.
# Usage: slow/largest_sample.sh PROGRAM [ARTICLES]
set -e
program=$(realpath "$1")
script=$(realpath "$(dirname "$0")/../test/corpus.py")
folder=$(mktemp -d)
trap 'rm -rf "$folder"' EXIT
cd "$folder"
PROGRAM=$program PORT=${PORT:-18080} ARTICLES=${2:-130000} "$script"
