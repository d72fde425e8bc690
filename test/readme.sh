#!/bin/sh
# Follows README.md as a new user would, and checks that its example prints just what it shows.
set -eu
package=$(pwd)
folder=$(mktemp -d)
trap 'rm -rf "$folder"' EXIT

# Prints what README.md has in code blocks of one language.
block() {
  awk -v fence='```'"$1" '$0 == "```" { inside = 0 } inside; $0 == fence { inside = 1 }' \
    "$package/README.md"
}

cd "$folder"
stet new debrief tool empty
cd debrief
stet add "$package" station/thermal
block stet > src/main.stet
stet run > ../printed
block text | diff - ../printed
