#!/bin/sh
# Checks that another project can add the library and call it. It runs in an empty folder.
set -eu

project="$(dirname "$0")/.."

stet new caller tool empty > /dev/null
cd caller
stet add "$project" heat/shared_walls

cat > src/main.stet <<'END'
import io
import heat/shared_walls

fn main() {
  statement = shared_walls.divide(shared_walls.parse(io.read_stdin()))
  Console.print("{statement.households[1].final_share}")
}
END
stet run < "$project/example/building.json" > printed
echo 181.27 | diff - printed
