#!/bin/sh
# Follows README.md in a new project, as a user would.
set -e
package=$PWD
scratch=$(mktemp -d)
trap 'rm -rf "$scratch"' EXIT

# Prints the first block in language $2 under the heading that starts with $1.
block() {
  sed -n "/^## $1/,\$p" "$package/README.md" | sed "1,/^\`\`\`$2\$/d" | sed '/^```$/,$d'
}

cd "$scratch"
stet new user tool empty
cd user
stet add "$package" relief/gittins

# Each run has to start from the last one's file.
block Saving stet > src/main.stet
block Saving text > ../permission
sed '/^limits src\/main.stet$/r ../permission' package.stet > ../allowed
mv ../allowed package.stet
stet build src/main.stet --dev -o tmp/saving
for known in 0 1 2; do
  test "$(tmp/saving)" = "checks known: $known"
done

block Moving stet > src/main.stet
stet build src/main.stet --dev -o tmp/moving
test "$(tmp/moving)" = "1/2000"
