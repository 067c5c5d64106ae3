#!/bin/sh
# Checks that edits don't stall, at sizes where that would take minutes.
set -e
stet build checks/edit_times.stet -o tmp/edit-times

# These go by processor time, so they can run side by side.
printf '%s\n' tight top futile | xargs -n 1 -P 3 tmp/edit-times
