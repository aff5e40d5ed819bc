import random
import unstack { Heading, Layout, Table, Tier }
import ./helpers { covers, drawn, hours, problems, sex, shown, stacked, status, with_indents }

fn continued(top: [Str], side: [Str]) -> Layout {
  Layout { ..stacked(top, side), continuations: ["(continued)", "—Con.", "do."] }
}

const towns = continued(["year"], ["region", "town"])
const totaled = Layout { ..towns, subtotal_rows: [:group("Total")] }
const areas = continued(["year"], ["area"])

const indented = Layout {
  ..totaled,
  heading_columns: [
    Tier { name: "country", at: 0, indent: :exactly(0) },
    Tier { name: "region", at: 0, indent: :exactly(2) },
    Tier { name: "town", at: 0, indent: :exactly(4) },
  ],
}

// A tier's headings, each with where it's written and the lines that it reaches.
fn reaches(found: Table, tier: Str) -> List<Text> {
  (found.row_headings + found.column_headings)
    .filter(heading => heading.tier == tier)
    .map(heading => "{heading.text} at {heading.at}: {heading.first} to {heading.last}")
}

fn verdicts(found: Table) -> List<Text> { found.subtotals.map(total => "{total.verdict}") }

const two_pages = """
                    |       | 2023
  North             | Leeds | 1
                    | York  | 2
  North (continued) | Hull  | 4
                    | Total | 7
  South             | Bath  | 8
  """

test "a heading is carried on after a page break, and its total covers both pages" {
  found = unstack.read(drawn(two_pages), totaled)
  expect shown(found.records) == [
    "C2 North/Leeds/2023 = 1",
    "C3 North/York/2023 = 2",
    "C4 North/Hull/2023 = 4",
    "C6 South/Bath/2023 = 8",
  ]

  expect covers(found) == ["C5 [1, 2, 3] x [2]"] and verdicts(found) == ["agrees"]
  expect reaches(found, "region") == ["North at A2: 1 to 4", "South at A6: 5 to 5"]
  expect found.heading_cells.any(cell => "{cell.at} {cell.text}" == "A4 North (continued)")
}

test "nothing is carried on unless the layout lists a continuation" {
  found = unstack.inspect(drawn(two_pages), Layout { ..totaled, continuations: [] })
  expect problems(found) == ["the subtotal in C5 differs from its cells' sum of 4"]
}

test "a ditto carries a heading on any number of times, but not a value" {
  cells = drawn("""
    Metal  | Country | 2023
    Copper | Chile   | 5
    Do.    | Peru    | 2
    DO.    | Zambia  | 1
    Zinc   | Peru    | 3
    do.    | India   | do.
    """)
  found = unstack.read(cells, continued(["year"], ["metal", "country"]))
  expect shown(found.records) == [
    "C2 Copper/Chile/2023 = 5",
    "C3 Copper/Peru/2023 = 2",
    "C4 Copper/Zambia/2023 = 1",
    "C5 Zinc/Peru/2023 = 3",
    "C6 Zinc/India/2023 = do.",
  ]

  expect reaches(found, "metal") == ["Copper at A2: 1 to 3", "Zinc at A5: 4 to 5"]
}

test "a column heading is carried on too" {
  cells = drawn("""
          | 2023 |    | 2023—Con. |       | 2024
          | Q1   | Q2 | Q3        | Total | Q1
    Leeds | 1    | 2  | 3         | 6     | 4
    """)
  found = unstack.read(cells, Layout {
    ..continued(["year", "quarter"], ["town"]),
    subtotal_columns: [:group("Total")],
  })

  expect shown(found.records) == [
    "B3 Leeds/2023/Q1 = 1",
    "C3 Leeds/2023/Q2 = 2",
    "D3 Leeds/2023/Q3 = 3",
    "F3 Leeds/2024/Q1 = 4",
  ]

  expect covers(found) == ["E3 [2] x [1, 2, 3]"] and verdicts(found) == ["agrees"]
  expect reaches(found, "year") == ["2023 at B1: 1 to 4", "2024 at F1: 5 to 5"]
}

test "each tier in a shared column is carried on, over a row of notes" {
  cells = with_indents("""
    Area                | 2023
    England             |
    ··North             |
    ····Leeds           | 1
    Area                | 2023
    England (Continued) |
    ··North (continued) |
    ····York            | 2
    ····Total           | 3
    """)
  found = unstack.read(cells, Layout { ..indented, note_rows: [4] })
  expect shown(found.records)
    == ["B4 England/North/Leeds/2023 = 1", "B8 England/North/York/2023 = 2"]
  expect covers(found) == ["B9 [2, 3, 5, 6, 7] x [1]"] and verdicts(found) == ["agrees"]
  expect reaches(found, "country") == ["England at A2: 1 to 8"]
  expect reaches(found, "region") == ["North at A3: 2 to 8"]
}

test "any other cell is a heading with its whole text" {
  cells = drawn("""
                      | 2023
    Do.               | 1
    North             | 2
    north (continued) | 3
    South (continued) | 4
    Colorado.         | 5
    """)
  expect unstack.read(cells, areas).records.map(record => record.headings[0].text)
    == ["Do.", "North", "north (continued)", "South (continued)", "Colorado."]
}

test "a town that's on both pages is ambiguous" {
  cells = drawn("""
                      |       | 2023
    North             | Leeds | 1
                      | York  | 2
    North (continued) | Leeds | 3
    """)
  expect problems(unstack.inspect(cells, towns)) == ["C2, C4 have identical headings"]
}

test "under a new parent, a continuation starts another heading with the same text" {
  cells = drawn("""
          |                   | 2023
    North | Other             | 1
    South | do.               | 2
          | Bath              | 3
          | Total             | 5
    East  |                   | 4
    West  | Total (continued) | 0
    """)
  found = unstack.read(cells, totaled)
  expect shown(found.records)[1] == "C3 South/Other/2023 = 2"
  expect covers(found) == ["C5 [2, 3] x [2]", "C7 [] x [2]"]
  expect reaches(found, "town") == [
    "Other at B2: 1 to 1",
    "Other at B3: 2 to 2",
    "Bath at B4: 3 to 3",
    "Total at B5: 4 to 4",
    "Total at B7: 6 to 6",
  ]
}

test "the corner and the notes are never carried on, and carry nothing on" {
  cells = drawn("""
    Area              | do.
    do.               | 1
    North             | 2
    South             | 3
    do.               | 4
    North (continued) |
    """)
  found = unstack.read(cells, Layout { ..areas, note_rows: [3, 4] })
  expect shown(found.records) == ["B2 do./do. = 1", "B3 North/do. = 2"]
  expect reaches(found, "area") == ["do. at A2: 1 to 1", "North at A3: 2 to 5"]
  expect found.notes.map(cell => cell.text) == ["South", "3", "do.", "4"]
}

test "a panel is carried on, and is only empty if none of its pages has figures" {
  cells = drawn("""
                      | 2023
    Men               |
    Men (continued)   |
    Young             | 1
    Women             |
    do.               | 2
    Others            |
    do.               |
    """)
  found = unstack.inspect(cells, Layout {
    ..areas,
    heading_columns: [Tier { name: "sex", at: 0, holds_panels: true }, Tier { name: "age", at: 0 }],
  })

  expect shown(found.records) == ["B4 Men/Young/2023 = 1", "B6 Women/Young/2023 = 2"]
  expect problems(found) == ["row 7 is an empty panel in column A"]
}

test "a stray is carried on in the tier that it goes in, and is reported unless that's a total" {
  cells = with_indents("""
                            | 2023
    England                 |
    ··North                 |
    ····Leeds               | 1
    ···do.                  |
    ····York                | 2
    ······Total             | 3
    ······Total (continued) | 3
    ······do.               | 3
    """)
  found = unstack.inspect(cells, indented)
  expect reaches(found, "region") == ["North at A3: 2 to 8"]
  expect verdicts(found) == ["agrees", "agrees", "agrees"]
  expect problems(found) == ["row 5 has a stray indent in column A"]
}

test "a subtotal's label is matched against the heading, and not the cell that carries it on" {
  cells = with_indents("England\n··North\n····Leeds | 1\n······do. | 2")
  found =
    unstack.inspect(cells, Layout { ..indented, heading_rows: [], subtotal_rows: [:group("do.")] })
  expect found.problems.first_items(2) == [:unused_mark(:row, :group("do.")), :stray_indent(0, [3])]
  expect found.subtotals.is_empty()
}

// Returns the text of the heading over the second of two cells.
fn after(first: Str, second: Str, continuations: [Text]) -> Text {
  cells: List<List<Text>> = [[first, "1"], [second, "2"]]
  found = unstack.inspect(cells, Layout { ..stacked([], ["area"]), continuations })
  found.records[1].headings[0].text
}

test "a continuation is compared as a heading is, but for its case" {
  listed: List<Text> = ["x", " (Suite  de l'été)\u{200b}"]
  ending = each("(suite de l'été)", " (SUITE\r\nDE\u{a0}L'E\u{301}TÉ) ", "(sui\u{ad}te de l'été)")
  expect after("Île Nord", each("", "Île Nord", " I\u{302}le\n Nord ") + ending, listed)
    == "Île Nord"
}

test "a continuation has to be all of the cell, or all that follows the heading" {
  text = each("N (suite de l'ete)", "(suitede l'été)", "N x x", "x N", "Nxy", "No x", "n x", "N* x")
  expect after("N", text, ["x", "(suite de l'été)"]) == text
}

test "a * in a continuation is only a star" {
  expect after("North", each("(*)", "North (*)"), ["(*)"]) == "North"
  expect after("North", "(a)", ["(*)"]) == "(a)" and after("North", "South", ["*"]) == "South"
}

test "a blank continuation matches nothing" {
  cells = drawn("North | Leeds | 1\nSouth | | 2\n | York | 3")
  plain = stacked([], ["region", "town"])
  expect unstack.inspect(cells, Layout { ..plain, continuations: [each("", " ", "\u{200b}")] })
    == unstack.inspect(cells, plain)
}

const by_hours = Layout { ..areas, heading_columns: [sex, status, hours] }

// The second page starts with these rows, which have no figures.
fn workers(repeated: Str) -> List<List<Text>> {
  with_indents("""
                | 2023
    Men         |
    Employed    | 10
    ··Full-time | 7
    {repeated}
    ··Part-time | 3
    """)
}

test "a heading that's carried on under a panel needs no figures" {
  cells = workers("Men (continued)\nEmployed (continued)")
  found = unstack.read(cells, by_hours)
  expect shown(found.records) == [
    "B3 Men/Employed/2023 = 10",
    "B4 Men/Employed/Full-time/2023 = 7",
    "B7 Men/Employed/Part-time/2023 = 3",
  ]

  expect reaches(found, "sex") == ["Men at A2: 1 to 6"]
  expect reaches(found, "status") == ["Employed at A3: 2 to 6"]

  marked = unstack.read(cells, Layout { ..by_hours, subtotal_rows: [:unlabeled] })
  expect marked.records.map(record => "{record.at}") == ["B4", "B7"]
  expect covers(marked) == ["B3 [3, 4, 5, 6] x [1]"] and verdicts(marked) == ["agrees"]
}

test "any other heading with no figures is a panel" {
  text = each("Women (continued)", "··Employed (continued)", "employed (continued)", "Employed")
  found = unstack.inspect(workers("Men (continued)\n{text}"), by_hours)
  expect shown(found.records)[2] == "B7 {text.trim_prefix("··")}/Part-time/2023 = 3"
}

test "a continuation alone with no figures stays among the panels, even if it's the first" {
  expect reaches(unstack.read(workers("do."), by_hours), "sex") == ["Men at A2: 1 to 5"]
  found = unstack.read(drawn("| 2023\nEmployed | 1\ndo.\nIdle | 2"), Layout {
    ..by_hours,
    heading_columns: by_hours.heading_columns.map(tier => Tier { ..tier, may_start_late: true }),
  })

  expect shown(found.records) == ["B2 Employed/2023 = 1", "B4 do./Idle/2023 = 2"]
}

test "a continuation alone is a panel even if the last heading under the panels has its text" {
  found = unstack.inspect(drawn("| 2023\ndo. | 1\ndo.\nIdle | 2"), by_hours)
  expect shown(found.records) == ["B2 do./2023 = 1", "B4 do./Idle/2023 = 2"]
}

test "a cell that carries on both the last panel and a heading under it is the panel" {
  found = unstack.read(drawn("| 2023\nAll\nAll | 1\nAll (continued)\nIdle | 2"), by_hours)
  expect reaches(found, "sex") == ["All at A2: 1 to 4"]
  found_under = unstack.inspect(drawn("| 2023\nAll\nAll | 1\nWomen\nAll (continued)"), by_hours)
  expect reaches(found_under, "status") == ["All at A3: 2 to 2", "All at A5: 4 to 4"]
}

test "a heading that's carried on with no figures is a stray as it would be with them" {
  found = unstack.inspect(workers("·Employed (continued)"), by_hours)
  expect shown(found.records)[2] == "B6 Men/Employed/Part-time/2023 = 3"
  expect problems(found) == ["row 5 has a stray indent in column A"]
}

// All that a table says of its figures, but for where they are.
fn figures_of(found: Table) -> List<Text> {
  (found.records + found.subtotals.map(total => total.cell)).map(record => {
    "{record.headings.map(heading => (heading.tier, heading.text))} = {record.value}"
  }) + verdicts(found)
}

test "page breaks that repeat a row's parents change no record or verdict" (seed: u64) {
  var rng = random.new(seed), path = List<Text>()
  var whole: List<List<Text>> = [["", "2023"]], paged = copy whole
  for _ in 0..30 {
    depth = rng.below(min(path.size, 2) + 1)
    path.truncate(depth)
    if rng.below(3) == 0 {
      for parent in path.filter(_ => rng.below(4) > 0) {
        paged.push([parent + if rng.below(2) == 0 { " (Continued)" } else { "—Con." }])
      }
    }

    path.push(["sex", "status", "  hours"][depth] + " {rng.below(3)}")
    row: List<Text> = [path[depth], if depth == 0 { "" } else { "{rng.below(3)}" }]
    whole.push(row)
    paged.push(row)
  }

  layout = Layout { ..by_hours, subtotal_rows: if rng.below(2) == 0 { [] } else { [:unlabeled] } }
  expect figures_of(unstack.inspect(paged, layout)) == figures_of(unstack.inspect(whole, layout))
}
