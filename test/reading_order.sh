#!/bin/sh
# Checks in Chromium that no name changes how the words and the address beside it read.
exec python3 "$(dirname "$0")/reading_order.py" "$PROGRAM"
