#!/bin/sh
# Disables a lead who has 10,000 open invitations, with the built server.
exec python3 "$(dirname "$0")/many_invitations.py" "$PROGRAM"
