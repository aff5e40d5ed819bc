import unstack { Figures, Layout, Position, Problems, Table, Verdict }
import ./helpers { drawn, problems, stacked }

// Makes a column of the values, the last of which is the total.
fn totaled(values: [Str], figures: Figures = Figures {}) -> Table {
  cells = List.filled_by(values.size, row => {
    [if row == values.size - 1 { Text("Total") } else { "item {row}" }, Text(values[row])].list()
  })

  unstack.inspect(cells, Layout {
    ..stacked([], ["item"]),
    subtotal_rows: [:group("Total")],
    figures,
  })
}

fn verdict(values: [Str], figures: Figures = Figures {}) -> Verdict {
  totaled(values, figures).subtotals[0].verdict
}

fn row(index: Size) -> Position { Position { row: index, column: 1 } }

expect verdict(["0.1", "0.2", "0.30"]) == :agrees
expect verdict(["1,200", "", "(200)", "1000"]) == :agrees
expect verdict(["9223372036854775807", "1", "9223372036854775808"]) == :agrees
expect verdict(["1", "2.5", "3.500000000000000000001"]) == :differs("3.5")
expect verdict(["2", "-2"]) == :differs("2")
expect verdict(["7"]) == :differs("0")

test "the table's own notation is read" {
  figures = Figures { decimal_mark: :comma, symbols: ["€"], zeros: ["-"] }
  expect verdict(["1.000,5 €", " - ", "2,5", "1 003 €"], figures) == :agrees
  expect verdict(["1", "-1", "-"], figures) == :agrees
}

test "a cell that isn't a number is never taken for zero" {
  expect verdict(["1", "-", "1"]) == :not_a_number(row(1))
  expect verdict(["0", "n/a"]) == :not_a_number(row(1))
  expect problems(totaled(["1", "-", "1"])) == ["can't check the subtotal in B3: B2 isn't a number"]
}

test "a withheld cell stops the check without being a problem, but doesn't hide one" {
  figures = Figures { withheld: ["x"] }
  expect verdict(["1", "x", "x", "1"], figures) == :withheld(row(1))
  expect verdict(["1", "x"], figures) == :withheld(row(1))
  expect totaled(["1", "x", "5"], figures).problems.is_empty()
  expect verdict(["x", "l0", "5"], figures) == :not_a_number(row(1))
}

test "a wrong cell shows in every total that it's part of" {
  cells = drawn("""
    North | Leeds | 9
          | Total | 1
    South | Bath  | 2
          | Total | 2
    Total |       | 3
    """)
  layout = Layout { ..stacked([], ["region", "town"]), subtotal_rows: [:group("Total")] }
  message = {
    _ = unstack.read(cells, layout)
    Text("")
  } catch e {
    "{e}"
  }

  expect message
    == "the subtotal in C2 differs from its cells' sum of 9; "
      + "the subtotal in C5 differs from its cells' sum of 11"
}

test "rounding explains up to half a step for each number, and no more" {
  tenths = Figures { rounded_to: "0.1" }
  expect verdict(["0.3", "0.3", "0.6"], tenths) == :agrees
  expect verdict(["0.3", "0.3", each("0.5", "0.7")], tenths) == :within_rounding("0.6")
  expect verdict(["0.3", "", "", "0.3", each("0.4", "0.8")], tenths) == :differs("0.6")

  fives = Figures { rounded_to: "5" }
  expect verdict(["10", "10", "10", "40"], fives) == :within_rounding("30")
  expect verdict(["10", "10", "10", "41"], fives) == :differs("30")
  expect totaled(["10", "10", "10", "40"], fives).problems.is_empty()
}

test "rounding doesn't excuse a total that differs from its only part" {
  expect verdict(["4", "5"], Figures { rounded_to: "1" }) == :differs("4")
}

expect totaled(["1"], Figures { rounded_to: each("", "-1", "0,1") }) fails :bad_rounding(_)

test "a mark for withheld cells comes before one for zeros, and both have to be the whole cell" {
  figures = Figures { zeros: ["-", "nil"], withheld: ["-", "0*"], symbols: ["*"] }
  expect verdict(["1", each("-", "0*"), "1"], figures) == :withheld(row(1))
  expect verdict(["1", "-1", "nil", "0"], figures) == :agrees
  expect verdict(["1", "nil.", "1"], figures) == :not_a_number(row(1))
}

test "a sum is shown with its sign and all of its places" {
  expect verdict(["-0.05", "0.010", "1"]) == :differs("-0.040")
  expect verdict(["1e3", "1", "1"]) == :differs("1001")
}

test "no part of a symbol is read as part of the number" {
  wrong = ["Rs.10", "Rs.20", "Rs.300"]
  expect verdict(wrong, Figures { symbols: ["Rs", "Rs."] }) == :differs("30")
  expect verdict(wrong, Figures { symbols: ["Rs"] }) == :not_a_number(row(0))
  expect verdict(["1 US$", "$.50", "1.50 US$"], Figures { symbols: ["$", "US$"] }) == :agrees
}
