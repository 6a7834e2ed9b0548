#!/bin/sh
# Starts $REAL_CHROME for test/'s scripts, with its network service inside the browser's own process.
# As a separate process, that service outlives the browser and saves a file in the profile. On a
# busy machine it does so while the profile is being removed, which then fails with ENOTEMPTY.
exec "$REAL_CHROME" --enable-features=NetworkServiceInProcess2 "$@"
