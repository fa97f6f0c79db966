#!/bin/sh
# Follows README.md in a new project, as a user would.
set -e
package=$PWD
scratch=$(mktemp -d)
trap 'rm -rf "$scratch"' EXIT

# Prints the first block in language $2 under the heading that starts with $1.
block() {
  sed -n "/^## $1/,\$p" "$package/README.md" | sed "1,/^\`\`\`$2\$/d" | sed '/^```$/,$d'
}

cd "$scratch"
eval "$(block Scheduling sh | sed 's/DIR/"$package"/')"

# These two examples have to print what the page shows.
for heading in Scheduling Comparing; do
  block $heading stet > src/main.stet
  stet run > ../printed
  test "$(cat ../printed)" = "$(block $heading text)"
done

# Each run has to start from the last one's file.
block Saving stet > src/main.stet
block Saving text > ../permission
sed '/^limits src\/main.stet$/r ../permission' package.stet > ../allowed
mv ../allowed package.stet
stet build src/main.stet --dev -o tmp/saving
for known in 0 1 2; do
  test "$(tmp/saving)" = "checks known: $known"
done

block Moving stet > src/main.stet
stet build src/main.stet --dev -o tmp/moving
test "$(tmp/moving)" = "1/2000"

# The example of saving, with a case that has values, can be released once its types are recorded.
block Saving stet | sed 's/^type Request = .*/& | transfer(source: Int, target: Int)/' > ../recorded
cp ../recorded src/main.stet
stet accept
nice stet release  # Its proofs would otherwise slow the timed scripts that run beside this one.

# The sed command $1 spoils saved learning, so the release has to stop for that reason.
stops_release() {
  sed "$1" ../recorded > src/main.stet
  if stet release > ../log 2>&1; then
    echo "the release passed after $1" >&2
    exit 1
  fi
  grep 'error: old-bytes' ../log
}

stops_release 's/source: Int, target: Int/target: Int, source: Int/'
stops_release 's/stock_check/stock_count/g'
stops_release 's/ | supply_report//'
stops_release 's/, target: Int//'
stops_release 's/target: Int/&, crates: Int/'
stops_release 's/target: Int/target: Text/'
stops_release 's/target: Int/target: u8/'

# A new case spoils nothing, wherever it goes.
sed 's/^type Request =/& audit |/' ../recorded > src/main.stet
stet accept
stet build src/main.stet --dev -o tmp/saving
test "$(tmp/saving)" = "checks known: 3"
