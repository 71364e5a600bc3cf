#!/bin/sh
# Runs test/busy_rollout.py on every shape of network, which takes a few minutes.
# Run it in an empty folder, with the built server in PROGRAM and a free port in PORT.
set -e
"$(dirname "$0")/../test/busy_rollout.py" band band_without_route band_behind_chain one_sided \
  scattered three_chains_and_band chain_among_own_strangers tree_among_own_strangers \
  tree_among_shared_strangers chain_among_paired_strangers
