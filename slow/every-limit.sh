#!/bin/sh
# Runs test/largest.py with every limit reached at once, which takes about two minutes.
# Run it in an empty folder, with the built server in PROGRAM and a free port in PORT.
set -e
"$(dirname "$0")/../test/largest.py" --every-limit
