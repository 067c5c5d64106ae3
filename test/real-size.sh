#!/bin/sh
# Checks the promises at the size that the spec speaks of, with a fair budget and a tight one.
set -e
stet build checks/real_size.stet -o tmp/real-size
tmp/real-size 5000 1000000 8000000
tmp/real-size 5000 10000 10000

# A policy of lists has speeds that it must meet, too.
stet build checks/list_speeds.stet -o tmp/list-speeds
tmp/list-speeds
