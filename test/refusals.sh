#!/bin/sh
# Checks how long large refusals take. Tests aren't optimized, so that needs a built program.
set -eu

work=$(mktemp -d)
trap 'rm -rf "$work"' EXIT

stet build bench/main.stet -o "$work/bench"
"$work/bench"
