import unstack { Layout, Problems, Table, Tier }
import ./helpers { covers, hours, places, problems, sex, shown, stacked, status, with_indents }

const age = Tier { name: "age", at: 0 }

fn headed_by(tiers: [Tier]) -> Layout { Layout { ..stacked(["year"], []), heading_columns: tiers } }

const by_age = Layout { ..headed_by([sex, age]), subtotal_rows: [:group("Total")] }

const ages = """
              | 2023
  Men         |
  Under 30    | 1
  30 and over | 2
  ··Total     | 3
  ······Women |
  Under 30    | 4
  30 and over | 5
  ··Total     | 9
  """

fn expect_ages(found: Table) {
  expect shown(found.records) == [
    "B3 Men/Under 30/2023 = 1",
    "B4 Men/30 and over/2023 = 2",
    "B7 Women/Under 30/2023 = 4",
    "B8 Women/30 and over/2023 = 5",
  ]

  expect covers(found)[0] == "B5 [1, 2, 3] x [1]"
  expect found.subtotals.map(total => "{total.verdict}") == ["agrees", "agrees"]
}

test "a heading with no figures is a panel, whatever its indent" {
  found = unstack.read(with_indents(ages), by_age)
  expect_ages(found)
  expect covers(found)[1] == "B9 [5, 6, 7] x [1]"
}

test "a footer is an empty panel, unless it's a note" {
  cells = with_indents(ages + "\nFigures are provisional")
  found = unstack.inspect(cells, by_age)
  expect_ages(found)
  expect problems(found) == ["row 10 is an empty panel in column A"]
  expect unstack.read(cells, by_age) fails Problems { all } and all == [:empty_panel(0, [9])]

  noted = unstack.read(cells, Layout { ..by_age, note_prefixes: ["Figures"] })
  expect places(noted.notes) == "A10"
}

test "the empty panels are reported together, and one with just a subtotal isn't empty" {
  cells = with_indents("""
           | 2023
    Adults
    Adults
    Men
    Young  | 1
    Men
    Women
    Unit   | %
    Others
    Total  | 0
    """)
  expect problems(unstack.inspect(cells, Layout { ..by_age, note_rows: [7] }))
    == ["rows 2, 7 are empty panels in column A"]
}

test "a panel is empty if its parent ends before its figures" {
  cells = with_indents("| | 2023\nNorth | Men\nSouth | Young | 1")
  layout = headed_by([Tier { name: "region", at: 0 }, Tier { ..sex, at: 1 }, Tier { ..age, at: 1 }])
  expect unstack.inspect(cells, layout).problems == [:empty_panel(1, [1])]
}

test "panels may stand over indented tiers" {
  cells = with_indents("""
                | 2023
    Men         |
    Employed    | 10
    ··Full-time | 7
    ··Part-time | 3
    Unemployed  | 2
    Women       |
    ··Full-time | 5
    Unemployed  | 1
    """)
  found = unstack.inspect(cells, Layout {
    ..headed_by([sex, status, hours]),
    subtotal_rows: [:unlabeled],
  })

  expect found.records.map(record => "{record.at}") == ["B4", "B5", "B6", "B8", "B9"]
  expect shown(found.records)[2] == "B6 Men/Unemployed/2023 = 2"
  expect covers(found) == ["B3 [3, 4] x [1]"] and found.subtotals[0].verdict is :agrees
  expect problems(found) == ["row 8 has no status"]
}

test "a panel is never a stray, and a stray is never a panel" {
  cells = with_indents("| 2023\n·····Men\nYoung | 1\n··Old | 2")
  found = unstack.inspect(cells, headed_by([sex, Tier { ..age, indent: :exactly(2) }]))
  expect shown(found.records) == ["B3 Men/Young/2023 = 1", "B4 Men/Old/2023 = 2"]
  expect problems(found) == ["row 3 has a stray indent in column A"]
}

test "notes and other headings aren't figures, but a subtotal is, and so is any text" {
  cells = with_indents("""
          |       | 2023 | Total |
    Men   | North |      |       | revised
    Young |       | x    |       |
    Old   |       |      | 0     |
    """)
  found = unstack.inspect(cells, Layout {
    ..headed_by([sex, Tier { name: "region", at: 1 }, age]),
    subtotal_columns: [:group("Total")],
    note_columns: [4],
  })

  expect found.row_headings.map(heading => "{heading.tier} {heading.text}")
    == ["sex Men", "region North", "age Young", "age Old"]
}

fn read_ages(tiers: [Tier]) { _ = unstack.inspect(with_indents(ages), headed_by(tiers)) }

test "a tier of panels has no indent, and is the outermost of several in its column" {
  indented = Tier { ..age, indent: :exactly(0) }
  expect read_ages([indented, sex]) fails :panels_not_outermost("sex")
  expect read_ages([age, sex]) fails :panels_not_outermost("sex")
  expect read_ages([Tier { ..age, holds_panels: true }, sex]) fails :panels_not_outermost("sex")
  expect read_ages([sex]) fails :panels_alone("sex")
  expect read_ages([sex, Tier { ..age, at: 1 }]) fails :panels_alone("sex")
  expect read_ages([Tier { ..sex, indent: :exactly(0) }, age]) fails :panels_with_indent("sex")
}

test "two tiers under panels both need an indent" {
  job = Tier { name: "job", at: 0, indent: :exactly(2) }
  expect read_ages([sex, age, job]) fails :no_indent("age")
  expect read_ages([sex, job, age]) fails :no_indent("age")
}

test "a tier of column headings can't hold panels" {
  layout = Layout { heading_rows: [sex, age] }
  expect unstack.inspect(with_indents(ages), layout) fails :only_for_row_headings("sex")
}
