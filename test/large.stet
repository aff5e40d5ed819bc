// Reads large grids of the shapes that would be slow if any step took quadratic time.
import tasks
import unstack { Layout, Table, Tier }

const layout = Layout {
  heading_rows: [Tier { name: "year", at: 0 }, Tier { name: "month", at: 1 }],
  heading_columns: [Tier { name: "region", at: 0 }, Tier { name: "product", at: 1 }],
  subtotal_rows: [:group("Total")],
  subtotal_columns: [:group("Total")],
}

// These are several times what any of the grids needs.
const limits = tasks.Limits { cpu: :total(30s), memory: 3 << 30 }

// A line's two headings, and how many lines of data it stands for.
data Line { outer: Text, inner: Text, weight: Int }

// Each group has a total, and a last group totals the others.
fn lines(groups: Int, members: Int) -> List<Line> {
  var out = List<Line>()
  for group in 0..=groups {
    (name, weight) = if group < groups { ("group {group}", 1) } else { (Text("Total"), groups) }
    for member in 0..members {
      out.push(Line {
        outer: if member == 0 { name } else { "" },
        inner: "member {member}",
        weight,
      })
    }

    out.push(Line { outer: "", inner: "Total", weight: weight * members })
  }

  out
}

fn grid_of(rows: [Line], columns: [Line]) -> List<List<Text>> {
  corner: List<Text> = ["", ""]
  var grid: List<List<Text>> = [
    corner + columns.map(column => column.outer),
    corner + columns.map(column => column.inner),
  ]

  for row in rows {
    values = columns.map(column => Text((1001 * row.weight * column.weight).with_commas()))
    grid.push([row.outer, row.inner].list() + values)
  }

  grid
}

// Two regions and their total, in which each product has a kind of its own, and then a subtotal.
fn sectioned(products: Int) -> List<List<Text>> {
  var grid = List<List<Text>>()
  for (region, value) in [("North", "1"), ("South", "2"), ("Total", "3")] {
    for at in 0..products { grid.push([region, "kind {at}", "product {at}", value]) }
    for at in 0..products { grid.push([region, "Subtotal", "product {at}", value]) }
  }

  grid
}

// Two regions and their total, in which every section has the same products, but its own kinds.
fn with_others(sections: Int) -> List<List<Text>> {
  var grid = List<List<Text>>()
  for (region, value) in [("North", 1), ("South", 2), ("Total", 3)] {
    for at in 0..sections {
      for product in ["Fresh", "Other"] { grid.push([region, product, "kind {at}", "{value}"]) }
      grid.push([region, "Subtotal", "", "{2 * value}"])
    }
  }

  grid
}

const sectioned_layout = Layout {
  heading_columns: List.filled_by(3, at => Tier { name: "tier {at}", at }),
  subtotal_rows: [:group("Total"), :section("Subtotal")],
}

// Each region has a Total after it, with two sections. They share their second product or they
// don't, and their kinds are the region's own or they aren't.
fn totaled_regions(regions: Int, shares_product: Bool, has_own_kinds: Bool) -> List<List<Text>> {
  var grid = List<List<Text>>()
  for at in 0..regions {
    owner = if has_own_kinds { at } else { 0 }
    for region in [Text("region {at}"), "Total"] {
      for section in 0..2 {
        second = if shares_product { Text("Other") } else { "second {section}" }
        grid.push([region, "first {section}", "kind {owner}", "1"])
        grid.push([region, second, "kind {owner} {section}", "1"])
        grid.push([region, "Subtotal", "", "2"])
      }
    }
  }

  grid
}

// Each country has a town before its first region, a merged total with a footnote, and a source.
fn untidy(countries: Int) -> List<List<Text>> {
  var grid = List<List<Text>>()
  for at in 0..countries {
    total = "country {at} total†"
    grid.push(["country {at}", "", "Leeds", "1"])
    grid.push(["", "North", "York", "2"])
    grid.push([total, total, total, "3"])
    grid.push(["Source:", "ONS", "", "2021"])
  }

  grid
}

// Each panel has ten regions, each with its own total over eight towns. Every other town is a
// stray.
fn in_one_column(panels: Int, years: Int) -> List<List<Text>> {
  var grid: List<List<Text>> = [[Text("")].list() + List.filled_by(years, year => Text("{year}"))]
  for panel in 0..panels {
    grid.push(["panel {panel}"])
    for region in 0..10 {
      grid.push([Text("region {region}")].list() + List.filled(years, Text("8")))
      for town in 0..8 {
        grid.push([" ".repeat(2 + town % 2) + "town {town}"].list() + List.filled(years, Text("1")))
      }
    }
  }

  grid
}

const shared_layout = Layout {
  heading_rows: [Tier { name: "year", at: 0 }],
  heading_columns: [
    Tier { name: "panel", at: 0, holds_panels: true },
    Tier { name: "region", at: 0, indent: :exactly(0) },
    Tier { name: "town", at: 0, indent: :exactly(2) },
  ],
  subtotal_rows: [:unlabeled],
}

// Each region has pages of ten towns, and then a total. Every cell beside a town has a heading.
fn in_pages(regions: Int, towns: Int, years: Int) -> List<List<Text>> {
  corner: List<Text> = ["", ""]
  var grid: List<List<Text>> = [corner + List.filled_by(years, year => Text("{year}"))]
  for region in 0..regions {
    for town in 0..towns {
      again = if town % 10 == 0 { "region {region} (Continued)" } else { Text("Do.") }
      name = if town == 0 { "region {region}" } else { again }
      grid.push([name, "town {town}"].list() + List.filled(years, Text("1")))
    }

    grid.push([Text("do."), "Total"].list() + List.filled(years, Text("{towns}")))
  }

  grid
}

const paged_layout = Layout {
  heading_rows: [Tier { name: "year", at: 0 }],
  heading_columns: [Tier { name: "region", at: 0 }, Tier { name: "town", at: 1 }],
  subtotal_rows: [:group("Total")],
  continuations: ["(continued)", "—Con.", "do."],
}

// What was read from one of the grids.
data Run { name: Text, found: Table }

data WrongAnswer { grid: Text, what: Text }

WrongAnswer is Shown {
  fn text(self) -> Text { "the grid \"{@grid}\" gave {@what}" }
}

fn timed(name: Str, grid: [List<Text>], plan: Layout) -> Run {
  start = Clock.monotonic()
  found = tasks.isolated(limits: limits, () => unstack.inspect(grid, plan))
  Console.print("{name}: {found.records.size} records in {Clock.monotonic() - start}")
  Run { name, found }
}

fn Run.check_count(self, what: Str, count: Int, wanted: Int) {
  if count != wanted {
    fail WrongAnswer { grid: @name, what: "{count} {what}, and not {wanted}" }
  }
}

fn Run.check_records(self, wanted: Int) { @check_count("records", @found.records.size, wanted) }

fn Run.check_clean(self, records: Int) {
  @check_records(records)
  if not @found.problems.is_empty() { fail @wrong_problems("none") }
}

fn Run.wrong_problems(self, wanted: Str) -> WrongAnswer {
  first = @found.problems.first_items(1).map(problem => "{problem}").join("")
  what = "{@found.problems.size} problems ({first.first_bytes(200)}), and should give {wanted}"
  WrongAnswer { grid: @name, what }
}

fn main() {
  timed("block", grid_of(lines(100, 100), lines(10, 10)), layout).check_clean(1_000_000)
  timed("tall", grid_of(lines(2, 100_000), lines(1, 1)), layout).check_clean(200_000)
  timed("sections", sectioned(50_000), sectioned_layout).check_clean(100_000)
  timed("others", with_others(20_000), sectioned_layout).check_clean(80_000)

  // Each Total should have been marked as a :section, so its own sections cover every region.
  for (name, shares_product, has_own_kinds) in [
    ("alike totals", true, false),
    ("unlike totals", false, true),
  ] {
    run = timed(name, totaled_regions(10_000, shares_product, has_own_kinds), sectioned_layout)
    last = run.found.subtotals.last() else fail WrongAnswer { grid: name, what: "no subtotals" }
    run.check_count("rows under its last subtotal", last.rows.value.size, 20_000)
  }

  late = timed("untidy", untidy(50_000), Layout {
    heading_columns: List.filled_by(3, at => Tier { name: "tier {at}", at }),
    subtotal_rows: [:named("* total")],
    note_prefixes: ["Source:"],
  })

  late.check_records(100_000)
  [:missing_heading(_, :row, rows)] =
    late.found.problems else fail late.wrong_problems("just a missing heading")
  late.check_count("rows with a missing heading", rows.size, 50_000)

  for (name, panels, years) in [("shared block", 125, 100), ("shared tall", 5_500, 1)] {
    run = timed(name, in_one_column(panels, years), shared_layout)
    run.check_records(80 * panels * years)
    [:stray_indent(0, strays)] =
      run.found.problems else fail run.wrong_problems("just the strays in column A")
    run.check_count("strays", strays.size, 40 * panels)
  }

  for (name, regions, towns, years) in [
    ("paged block", 100, 100, 100),
    ("paged tall", 2, 167_000, 1),
  ] {
    timed(name, in_pages(regions, towns, years), paged_layout).check_clean(regions * towns * years)
  }

  // The mark should have been :section, so every total covers the whole table, and is wrong.
  items = List.filled_by(
    100_000,
    at => [if at % 10 < 9 { Text("item {at}") } else { "Total" }, "1"].list(),
  )
  mismarked = timed("mismarked", items, Layout {
    heading_columns: [Tier { name: "item", at: 0 }],
    subtotal_rows: [:group("Total")],
  })

  mismarked.check_count("problems", mismarked.found.problems.size, 10_000)

  // Each heading has every piece of the label but the one in its middle.
  stars = "*a".repeat(500)
  starred = timed(
    "starred",
    List.filled_by(4, at => ["a".repeat(250_000 + at), "1"].list()),
    Layout {
      heading_columns: [Tier { name: "item", at: 0 }],
      subtotal_rows: [:group("{stars}*{"a".repeat(1_000)}b{stars}*")],
    },
  )

  starred.check_records(4)

  // One row is very long and the rest are short. With no headings, all the cells are ambiguous.
  var uneven = List.filled(100_000, [Text("1")].list())
  uneven.push(List.filled(100_000, Text("1")))
  ragged = timed("ragged", uneven, Layout {})
  [:ambiguous(cells)] = ragged.found.problems else fail ragged.wrong_problems("just one ambiguity")
  ragged.check_count("ambiguous cells", cells.size, 200_000)
}
