#!/bin/sh
# A .stet script isn't optimized, and this one checks a time, so it's built as a user's would be.
set -e
stet build bench/long_queue.stet -o tmp/long_queue
tmp/long_queue
