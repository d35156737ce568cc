#!/bin/sh
# Runs bench/chains.stet, whose time limits are for an optimized build.
set -eu

folder=$(mktemp -d)
trap 'rm -rf "$folder"' EXIT
stet build bench/chains.stet -o "$folder/chains"
"$folder/chains"
