#!/bin/sh
# Tries each ending with 400,000 answers or pledges, whose mail is more than the store can save in
# one change. It takes several minutes, so run it by hand.
set -e
cd "$(dirname "$0")/.."
stet build
project=$PWD
folder=$(mktemp -d)
trap 'rm -rf "$folder"' EXIT
cd "$folder"
export PORT="${PORT:-8099}"
PROGRAM="$project/tmp/main" URL="http://127.0.0.1:$PORT" "$project/test/turnout.py" 400000
