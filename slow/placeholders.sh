#!/bin/bash
# Runs every case of test/placeholders.py, which takes too long for the gate.
set -euo pipefail
cd "$(dirname "$0")/.."
stet build
project=$PWD folder=$(mktemp -d)
trap 'rm -r "$folder"' EXIT
cd "$folder"
PROGRAM=$project/tmp/main "$project/test/placeholders.py" --all
