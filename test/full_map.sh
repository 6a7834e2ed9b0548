#!/bin/sh
# Fills the built server's map with 500 skills, and checks the limit, a long circle and the totals.
exec python3 "$(dirname "$0")/full_map.py" "$PROGRAM"
