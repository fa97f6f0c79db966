#!/bin/sh
# A .stet script isn't optimized, and this one checks a time, so it's built as a user's would be.
set -e
stet build bench/other_backlog.stet -o tmp/other_backlog
tmp/other_backlog
