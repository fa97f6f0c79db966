#!/bin/sh
# Runs README.md's example of saving three times. Each run has to start from the last one's file.
set -e
rm -rf tmp/readme
mkdir -p tmp/readme
sed -n '/^## Saving/,/^```$/p' README.md | sed '1,/^```stet$/d; $d; s|relief/gittins|gittins|' \
  > tmp/readme/main.stet
stet build tmp/readme/main.stet --dev -o tmp/readme/example
cd tmp/readme
for known in 0 1 2; do
  test "$(./example)" = "checks known: $known"
done
