#!/bin/sh
# Fills the built server's plan with 500 starts and 50,000 refreshers, and checks every figure. It
# takes over a minute, so the gate leaves it out. After `stet build`, run:
#
#     PROGRAM=tmp/main PORT=8099 slow/full_plan.sh
PYTHONPATH="$(dirname "$0")/../test" exec python3 "$(dirname "$0")/full_plan.py" "$PROGRAM"
