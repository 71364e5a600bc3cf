#!/bin/sh
# Runs test/largest_rollout.py on every shape of network, which takes a few minutes.
# Run it in an empty folder, with the built server in PROGRAM and a free port in PORT.
set -e
"$(dirname "$0")/../test/largest_rollout.py" tree tree_among_strangers grid ring chain
