#!/bin/sh
# Floods five departments to both limits. It takes a few minutes, and writes over 10 GB in all.
# Run it after `stet build`.
cd "$(dirname "$0")/.." || exit
FLOODED=5 EDITED=500 PROGRAM=${PROGRAM:-tmp/main} PORT=${PORT:-8090} exec test/busy_ship.py
