#!/bin/sh
# Files a large service's year of reports with the built server, and checks its totals.
exec python3 "$(dirname "$0")/busy_year.py" "$PROGRAM"
