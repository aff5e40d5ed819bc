#!/bin/sh
# Checks that a program can rely on the package's claims. It has to prove them again, and its
# proofs take less for granted than the package's own. Run this from the package's top.
set -eu
package=$PWD
project=$(mktemp -d)
trap 'rm -rf "$project"' EXIT
cd "$project"

stet new . tool empty
stet add "$package" tables/unstack
rm -f src/main.tests
cat > src/main.stet <<'END'
must only panic explicitly

import tables/unstack { Layout, Position, Table }

fn load(cells: [List<Text>], plan: Layout) -> Table {
  claim never panics except ["deep recursion"]

  claim if succeeds {
    every at: Position { result.times_listed(at) <= 1 }
  }

  claim if succeeds {
    every heading in result.row_headings { heading.first <= heading.last }
  }

  claim if succeeds {
    every a in 0..result.records.size {
      every b in 0..a { result.records[a].headings != result.records[b].headings }
    }
  }

  claim if succeeds {
    every total in result.subtotals {
      total.verdict is not :differs(_)
        and every at in 1..total.rows.value.size { total.rows.value[at - 1] < total.rows.value[at] }
    }
  }

  claim if succeeds {
    every total in result.subtotals {
      if total.verdict is :withheld(cell) { cell == total.cell.at or total.rows.value.has(cell.row) }
    }
  }

  unstack.read(cells, plan)
}

fn main() { _ = load([["1"]], Layout {}) }
END

stet prove --thorough
