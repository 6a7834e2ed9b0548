#!/bin/sh
# Files reports that tick hundreds of skills with the built server, and times what reads them.
exec python3 "$(dirname "$0")/crowded_reports.py" "$PROGRAM"
