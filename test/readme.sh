#!/bin/sh
# Checks that README.md's examples do what it says. It runs in an empty folder.
set -eu

project="$(dirname "$0")/.."
building="$project/example/building.json"

# The report begins with the lines that are shown.
sed -n '/^    Of the bill/,/^    Total/p' "$project/README.md" | sed 's/^    //' > shown
test -s shown
"$PROGRAM" "$building" > report
head -n "$(wc -l < shown)" report | diff shown -

# With the occupants that are shown added to 1 East, the report's second table is the one shown.
sed -n '/^```json$/,/^```$/p' "$project/README.md" | grep -v '^```' > occupants
sed '/"name": "1 East"/r occupants' "$building" | "$PROGRAM" > report
sed -n '/^    Apartment  Occupant/,/^$/p' "$project/README.md" | sed 's/^    //' > shown
test -s shown
sed -n '/^Total/,$p' report | tail -n +3 | head -n "$(wc -l < shown)" | diff shown -

# With the minimum that's described, the report has the first note that's shown. A low cap holds it
# back, and brings the second.
sed 's/"cap":/"minimum_percent": 70, &/; s/20.1, 19.5, 19.2, 19.4/null, null, null, null/' "$building" > agreed
sed -n 's/^    \(1 Middle: \)/\1/p' "$project/README.md" > shown
test "$(wc -l < shown)" -eq 2
test "$("$PROGRAM" agreed | grep -xFf shown)" = "$(head -n 1 shown)"
sed 's/120\.00/50.00/' agreed | "$PROGRAM" > report
grep '^1 Middle .* 119\.52$' report
grep -xFf shown report | diff shown -

# The library example runs in a project of its own.
stet new caller tool empty > /dev/null
cd caller
stet add "$project" heat/shared_walls
sed -n '/^```stet$/,/^```$/p' "$project/README.md" | grep -v '^```' > src/main.stet
stet run < "$building" > printed
printf '%s\n' '1 West pays 312.09' '1 Middle pays 181.27' '1 East pays 298.32' 'Top pays 468.32' > paid
diff paid printed
