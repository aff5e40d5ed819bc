// Reads a tall grid for each way to stack marks around one long tier. Each takes well under a
// second, unless some step does the same work over again for each subtotal.
import tasks
import unstack { Layout, Tier }

const limits = tasks.Limits { cpu: :total(10s), memory: 1 << 30 }

const layout = Layout {
  heading_columns: List.filled_by(3, at => Tier { name: "tier {at}", at }),
  subtotal_rows: [:group("*group"), :section("*section"), :grand("grand"), :named("* named")],
}

// A tier of 20,000 headings, with a marked one after every so many.
fn long_tier(marked: Str, period: Int) -> List<Text> {
  List.filled_by(20_000, at => if (at + 1) % period == 0 { Text(marked) } else { "{at}" })
}

// Every heading of each tier stands under every heading of the one before.
fn grid_of(tiers: [List<Text>]) -> List<List<Text>> {
  tiers[0].flat_map(a => tiers[1].flat_map(b => tiers[2].map(c => [a, b, c, "1"].list())))
}

fn main() {
  for marked in ["group", "section", "grand", "0 named"] {
    for period in [2, 20_000] {
      for (outer, inner) in [("group", "section"), ("section", "group"), ("section", "section")] {
        for depth in 0..3 {
          // Each tier has its own headings, since one that's repeated wouldn't narrow its subtotal.
          var tiers: List<List<Text>> = [["0", "outer {outer}"], ["0", "inner {inner}"]]
          tiers.insert(depth, long_tier(marked, period))
          grid = grid_of(tiers)
          Log.line("{marked} every {period} in tier {depth}, with {outer} over {inner}")
          tasks.isolated(limits: limits, () => { _ = unstack.inspect(grid, layout) })
        }
      }
    }
  }
}
