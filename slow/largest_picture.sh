#!/bin/sh
set -e
# Draws and downloads the largest picture, 16,384 pixels square, without reviews and then with them.
# Each takes about a minute and several GB of disk. Usage: slow/largest_picture.sh BUILT_SERVER
program=$(realpath "$1")
script=$(realpath "$(dirname "$0")/../test/largest.py")
folder=$(mktemp -d)
trap 'rm -rf "$folder"' EXIT
cd "$folder"
for days in 0 14; do
  PROGRAM=$program PORT=${PORT:-8123} TILE_SIZE=256 REVIEW_DAYS=$days "$script"
  rm -rf data
done
