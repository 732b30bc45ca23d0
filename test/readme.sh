#!/bin/sh
# Checks that README.md's examples do what it says. It runs in an empty folder.
set -eu

project="$(dirname "$0")/.."
building="$project/example/building.json"

# The report begins with the lines that are shown.
sed -n '/^    Of the bill/,/^    Total/p' "$project/README.md" | sed 's/^    //' > shown
test -s shown
"$PROGRAM" "$building" > report
head -n "$(wc -l < shown)" report | diff shown -

# The library example runs in a project of its own.
stet new caller tool empty > /dev/null
cd caller
stet add "$project" heat/shared_walls
sed -n '/^```stet$/,/^```$/p' "$project/README.md" | grep -v '^```' > src/main.stet
stet run < "$building" > printed
printf '%s\n' '1 West pays 312.09' '1 Middle pays 181.27' '1 East pays 298.32' 'Top pays 468.32' > paid
diff paid printed
