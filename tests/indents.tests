import unstack { Fixed, Indent, Layout, Problems, Table, Tier }
import ./helpers { covers, places, problems, shown, stacked, with_indents }

const areas = """
  Area      | 2023
  England   | 30
  ··North   | 10
  ····Leeds | 6
  ····Other | 4
  ··South   | 20
  ····Bath  | 15
  ····Other | 5
  Wales     | 7
  """

fn by_area(country: Indent?, region: Indent?, town: Indent?) -> Layout {
  Layout {
    ..stacked(["year"], []),
    heading_columns: [
      Tier { name: "country", at: 0, indent: country },
      Tier { name: "region", at: 0, indent: region },
      Tier { name: "town", at: 0, indent: town },
    ],
    subtotal_rows: [:unlabeled],
  }
}

const by_twos = by_area(:exactly(0), :exactly(2), :exactly(4))

fn expect_areas(found: Table) {
  expect shown(found.records) == [
    "B4 England/North/Leeds/2023 = 6",
    "B5 England/North/Other/2023 = 4",
    "B7 England/South/Bath/2023 = 15",
    "B8 England/South/Other/2023 = 5",
    "B9 Wales/2023 = 7",
  ]

  expect covers(found) == ["B2 [3, 4, 6, 7] x [1]", "B3 [3, 4] x [1]", "B6 [6, 7] x [1]"]
  expect found.subtotals.all(total => total.verdict is :agrees)
}

test "indents tell apart the tiers in one column" {
  found = unstack.read(with_indents(areas), by_twos)
  expect_areas(found)
  north = found.row_headings.first_where(heading => heading.text == "North") else panic("no North")
  expect north.tier == "region" and "{north.at}" == "A3" and (north.first, north.last) == (2, 4)
  expect places(found.heading_cells) == "A1 B1 A2 A3 A4 A5 A6 A7 A8 A9"
}

test "a parent's own row is checked if it's marked" {
  expect problems(unstack.inspect(with_indents(areas.replace("10", "11")), by_twos))
    == ["the subtotal in B3 differs from its cells' sum of 10"]
}

test "a parent's own row is otherwise a record" {
  found = unstack.read(with_indents(areas), Layout { ..by_twos, subtotal_rows: [] })
  expect found.records.size == 8 and shown(found.records)[1] == "B3 England/North/2023 = 10"
  expect found.records[1].heading("town") is none
}

fn ragged_areas() -> List<List<Text>> {
  with_indents(areas.replace("Leeds", "·Leeds").replace("South", "·South"))
}

test "stray indents are reported together, and the table is still returned" {
  found = unstack.inspect(ragged_areas(), by_twos)
  expect_areas(found)
  expect problems(found) == ["rows 4, 6 have stray indents in column A"]
  expect unstack.read(ragged_areas(), by_twos) fails Problems { all }
    and all == [:stray_indent(0, [3, 5])]
}

test "a stray goes in the innermost tier whose indent it exceeds, or else in the outermost" {
  cells = List.filled_by(10, indent => [" ".repeat(indent) + "{indent}"].list())
  layout = Layout {
    heading_columns: by_area(:exactly(2), :between(4, 5), :exactly(7)).heading_columns,
  }

  found = unstack.inspect(cells, layout)
  expect found.row_headings.map(heading => heading.tier.first_bytes(1) + heading.text).join(" ")
    == "c0 c1 c2 c3 r4 r5 r6 t7 t8 t9"
  expect found.problems == [:stray_indent(0, [0, 1, 3, 6, 8, 9])]
}

test "a tier that's alone may give an indent, which notes, the corner and totals needn't have" {
  cells = with_indents("""
    ···Title
    ·Town    | 2023
    Leeds    | 1
    ·York    | 2
    ··TOTAL† | 3
    ··Sum    | 3
    ·* Note
    """)
  found = unstack.inspect(cells, Layout {
    heading_rows: [Tier { name: "year", at: 1 }],
    heading_columns: [Tier { name: "town", at: 0, indent: :exactly(0) }],
    subtotal_rows: [:group("Total"), :fixed(Fixed { at: 5, first: 2, last: 3 })],
    note_prefixes: ["*"],
  })

  expect shown(found.records) == ["B3 Leeds/2023 = 1", "B4 York/2023 = 2"]
  expect problems(found) == ["rows 4, 6 have stray indents in column A"]
}

test "each column has its own problem" {
  found = unstack.inspect(with_indents("·North | Leeds | 1\nSouth | ·Bath | 2"), Layout {
    heading_columns: List.filled_by(2, at => Tier { name: "{at}", at, indent: :exactly(0) }),
  })

  expect problems(found)
    == ["row 1 has a stray indent in column A", "row 2 has a stray indent in column B"]
}

test "a range of indents reads a ragged table" {
  expect_areas(unstack.read(ragged_areas(), by_area(:exactly(0), :between(2, 3), :between(4, 5))))
}

test "any whitespace character counts as one, and an unseen one as none" {
  var cells = with_indents(areas)
  cells[2][0] = each("\t\t", "\u{feff}\u{a0}\u{a0}", " \u{200b} \u{200e}") + "North   "
  expect_areas(unstack.read(cells, by_twos))
}

test "accounts may indent their totals further" {
  cells = with_indents("""
                             | 2023
    Current assets           |
    ··Cash                   | 1
    ··Stock                  | 2
    ····Total current assets | 3
    Fixed assets             |
    ··Land                   | 4
    ····Total fixed assets   | 4
    ······Total assets       | 7
    """)
  found = unstack.read(cells, Layout {
    ..stacked(["year"], []),
    heading_columns: [
      Tier { name: "class", at: 0, indent: :exactly(0) },
      Tier { name: "item", at: 0, indent: :exactly(2) },
    ],
    subtotal_rows: [:grand("Total assets"), :group("Total *")],
  })

  expect found.records.map(record => "{record.at}") == ["B3", "B4", "B7"]
  expect covers(found) == ["B5 [1, 2, 3] x [1]", "B8 [5, 6] x [1]", "B9 [1, 2, 3, 5, 6] x [1]"]
  expect found.subtotals.all(total => total.verdict is :agrees)
}

test "a shared column may stand between notes and a tier that has its own" {
  cells = with_indents("""
        |         |       | 2023
    E1  | North   |       |
    E11 | ··Leeds | Men   | 1
        |         | Women | 2
    E12 | ··York  | Men   | 3
    """)
  found = unstack.read(cells, Layout {
    ..stacked(["year"], []),
    heading_columns: [
      Tier { name: "region", at: 1, indent: :exactly(0) },
      Tier { name: "town", at: 1, indent: :exactly(2) },
      Tier { name: "sex", at: 2 },
    ],
  })

  expect shown(found.records) == [
    "D3 North/Leeds/Men/2023 = 1",
    "D4 North/Leeds/Women/2023 = 2",
    "D5 North/York/Men/2023 = 3",
  ]

  expect places(found.notes) == "A2 A3 A5"
}

test "each tier in a shared column needs an indent" {
  cells = with_indents(areas)
  expect unstack.inspect(cells, by_area(none, none, none)) fails :line_used_twice(:column, 0)
  expect unstack.inspect(cells, by_area(none, :exactly(2), :exactly(4))) fails :no_indent("country")
  expect unstack.inspect(cells, by_area(:exactly(0), :exactly(2), none)) fails :no_indent("town")
}

test "indents have to grow, within a range and from each tier to the next" {
  cells = with_indents(areas)
  expect unstack.inspect(
    cells,
    by_area(:exactly(0), :between(3, 2), :exactly(4)),
  ) fails :backward_indent("region")
  expect unstack.inspect(
    cells,
    by_area(:exactly(2), :exactly(0), :exactly(4)),
  ) fails :indent_too_small("region", "country")
  expect unstack.inspect(
    cells,
    by_area(:between(0, 2), :exactly(2), :exactly(4)),
  ) fails :indent_too_small("region", "country")
}

test "a tier of column headings can't give an indent, or share its row" {
  year = Tier { name: "year", at: 0 }
  indented = Layout { ..by_twos, heading_rows: [Tier { ..year, indent: :exactly(0) }] }
  expect unstack.inspect(with_indents(areas), indented) fails :only_for_row_headings("year")

  doubled = Layout { ..by_twos, heading_rows: [year, Tier { ..year, name: "month" }] }
  expect unstack.inspect(with_indents(areas), doubled) fails :line_used_twice(:row, 0)
}
