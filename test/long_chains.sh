#!/bin/sh
# Builds and runs tests/long_chains.stet, whose time limits are for an optimized build.
set -eu

folder=$(mktemp -d)
trap 'rm -rf "$folder"' EXIT
stet build tests/long_chains.stet -o "$folder/chains"
"$folder/chains"
