import sim
import unstack { Fixed, Layout, Mark, Table, Tier }
import ./helpers { covers, drawn, places, problems, shown, stacked }

fn listed_count(found: Table) -> Int {
  found.records.size + found.subtotals.size + found.heading_cells.size + found.notes.size
}

test "any layout is read or refused, without a panic" (cells: List<List<Text>>, layout: Layout) {
  _ = unstack.inspect(cells, layout) catch _ { return }
}

// Few of those layouts fit their grids, so these are made to: the lines may come in any order.
type Job = plain | tier | note | fixed

fn assigned(jobs: [Job], prefix: Str) -> (List<Tier>, List<Size>, List<Mark>) {
  var tiers = List<Tier>(), notes = List<Size>(), marks = List<Mark>()
  for at, job in jobs {
    match job {
      :plain => {}
      :tier => tiers.insert(Sim.below(tiers.size + 1), Tier { name: "{prefix}{at}", at })
      :note => notes.push(at)
      :fixed => marks.push(:fixed(Fixed { at, first: 0, last: jobs.size - 1 }))
    }
  }

  (tiers, notes, marks + [:unlabeled, :section("1"), :named("a*"), :grand("-"), :group("*é")])
}

test "a layout that fits is read, wherever its lines are" (rows: [Job; 7], columns: [Job; 6]) {
  texts: List<Text> = ["", "", "\u{a0}", "1", "-", "a", "a1", "aé", "* note", "2.50"]
  cells = List.filled_by(7, _ => List.filled_by(6, _ => texts[Sim.below(texts.size)]))
  (heading_rows, note_rows, subtotal_rows) = assigned(rows, "row ")
  (heading_columns, note_columns, subtotal_columns) = assigned(columns, "column ")
  found = unstack.inspect(cells, Layout {
    heading_rows,
    heading_columns,
    subtotal_rows,
    subtotal_columns,
    note_rows,
    note_columns,
    note_prefixes: ["*"],
  })

  expect listed_count(found) == cells.sum(row => row.count(text => text != "" and text != "\u{a0}"))
}

test "a character that doesn't show can't hide a twin, a subtotal or a note, or be a heading" {
  cells = drawn("""
    North            | New York         | 1
                     | Total            | 1
    Source\u{a0}: us
    \u{200e}         | New \u{200b}York | 2
                     | To\u{ad}tal      | 2
    """)
  found = unstack.inspect(cells, Layout {
    ..stacked([], ["region", "town"]),
    subtotal_rows: [:section("Total")],
    note_prefixes: ["Source :"],
  })

  expect shown(found.records) == ["C1 North/New York = 1", "C4 North/New York = 2"]
  expect problems(found) == ["C1, C4 have identical headings"]
  expect places(found.notes) == "A3"
}

const unseen: List<Text> = [
  "\u{ad}",
  "\u{61c}",
  "\u{200b}",
  "\u{200e}",
  "\u{200f}",
  "\u{202a}",
  "\u{202e}",
  "\u{2060}",
  "\u{2066}",
  "\u{2069}",
  "\u{feff}",
]

fn one_of(choices: [Text]) -> Text { choices[Sim.below(choices.size)] }

fn filler() -> Text {
  if Sim.below(3) == 0 { one_of(unseen) } else { "" }
}

// Returns text that a reader would take for the same.
fn retyped(text: Str) -> Text {
  var typed = filler()
  for c in text.chars {
    typed += match c {
      ' ' => one_of([" ", "\u{a0}", "\n", " {filler()} "])
      'é' => one_of(["é", "e{filler()}\u{301}"])
      else => "{c}"
    }

    typed += filler()
  }

  typed
}

test "a table reads the same however its text and its layout's are typed" (_run: u64) {
  cells = drawn("""
    Nord        | Le Pré  | 1
    Légende : x
                | Lille   | 2
    a revised
                | Le Pré  | 4
    Nord en été |         | 7
    alpes
                | Gap     | 8
    """)
  found = unstack.inspect(cells.map(row => row.map(text => retyped(text))), Layout {
    ..stacked([], ["region", "town"]),
    subtotal_rows: [:named(retyped("* en été"))],
    note_prefixes: [retyped("Légende :"), retyped("a ")],
  })

  expect shown(found.records)
    == ["C1 Nord/Le Pré = 1", "C3 Nord/Lille = 2", "C5 Nord/Le Pré = 4", "C8 alpes/Gap = 8"]
  expect problems(found) == ["C1, C5 have identical headings"]
  expect places(found.notes) == "A2 A4"
}

fn footnote() -> Text {
  symbols = "*†‡⁰¹²³⁴⁵⁶⁷⁸⁹".char_list().map(c => Text("{c}"))
  retyped(one_of(["", " "]) + List.filled_by(1 + Sim.below(3), _ => one_of(symbols)).join(""))
}

test "footnotes on the marked headings change no record, subtotal or problem" (_run: u64) {
  plain = drawn("""
                |          | Q1 | Year
    North       | Leeds    | 1  | 1
                | Subtotal | 1  | 1
                | York     | 2  | 2
    North total |          | 3  | 3
    South       | Bath     | 4  | 5
                | All      | 4  | 4
    Grand total |          | 7  | 7
    """)
  noted = plain.map(row => row.map(text => {
    is_marked = text.ends_with("total") or text == "All" or text == "Year"
    if is_marked { text + footnote() } else { text }
  }))

  layout = Layout {
    ..stacked(["quarter"], ["region", "town"]),
    subtotal_rows: [:grand("Grand total"), :section("Subtotal"), :named("* total"), :group("All")],
    subtotal_columns: [:group("Year")],
  }

  (before, after) = (unstack.inspect(plain, layout), unstack.inspect(noted, layout))
  expect after.records == before.records and covers(after) == covers(before)
  expect problems(after) == ["the subtotal in D6 differs from its cells' sum of 4"]
}
