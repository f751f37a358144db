#!/bin/sh
# Runs test/corpus.py and test/long_lists.py on enough articles to fill the largest sample, which
# takes a few minutes.
# Usage: slow/large_corpus.sh PROGRAM [ARTICLES]
set -e
program=$(realpath "$1")
scripts=$(realpath "$(dirname "$0")/../test")
folder=$(mktemp -d)
trap 'rm -rf "$folder"' EXIT
for script in corpus long_lists; do
  mkdir "$folder/$script"
  cd "$folder/$script"
  PROGRAM=$program PORT=${PORT:-18080} ARTICLES=${2:-130000} "$scripts/$script.py"
done
