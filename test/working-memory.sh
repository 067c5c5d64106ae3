#!/bin/sh
# Checks that the memory which a build needs goes by its budget, however many fields there are.
set -e
stet build bench/memory.stet -o tmp/working-memory
tmp/working-memory
