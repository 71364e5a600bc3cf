#!/bin/sh
# Has a rollout at the limits lose three routers, and resumes it. That takes up to 40 minutes.
# Run it in an empty folder, with the built server in PROGRAM and a free port in PORT.
set -e
"$(dirname "$0")/../test/busy_rollout.py" --halt band
