#!/bin/sh
# Checks that edits don't stall, at sizes where that would take minutes.
set -e
stet build bench/edits.stet -o tmp/edit-times
tmp/edit-times
