const plain = Layout {
  heading_rows: [Tier { name: "year", at: 0 }, Tier { name: "quarter", at: 1 }],
  heading_columns: [Tier { name: "town", at: 0 }],
}

test "the tiers have to be inside the grid" {
  plain.check(2, 1)
  expect plain.check(1, 1) fails :outside_grid(:row, 1)
  expect plain.check(2, 0) fails :outside_grid(:column, 0)
}

test "tiers can't share a name, even across the two bands" {
  layout = Layout { ..plain, heading_columns: [Tier { name: "year", at: 0 }] }
  expect layout.check(5, 5) fails :name_used_twice("year")
}

test "tiers can't share a line" {
  layout = Layout { heading_columns: [Tier { name: "a", at: 1 }, Tier { name: "b", at: 1 }] }
  expect layout.check(5, 5) fails :line_used_twice(:column, 1)
}

fn message(error: LayoutError) -> Text { "{error}" }

test message {
  :outside_grid(:row, 7)         => "the grid has no row at index 7"
  :name_used_twice("year")       => `two tiers are named "year"`
  :line_used_twice(:column, 1)   => "the layout gives the column at index 1 two jobs"
  :backward_range(:row, 4)       => "the row at index 4 covers a backward range"
  :no_star("Total")              => `the label "Total" needs a * to stand for the heading that it names`
  :bad_rounding("0,1")           => `rounded_to has to be a number such as 0.1, and not "0,1"`
  :no_indent("town")             => `the tier "town" shares its column, so it needs an indent`
  :backward_indent("town")       => `the tier "town" has a backward range of indents`
  :indent_too_small("b", "a")    => `the tier "b" has to be indented more than "a"`
  :only_for_row_headings("year") => `the tier "year" heads columns, so it can't give an indent or panels`
  :panels_with_indent("sex")     => `the tier "sex" holds panels, so it can't give an indent`
  :panels_alone("sex")           => `the panels of "sex" need another tier in their column`
  :panels_not_outermost("sex")   => `the panels of "sex" have to be outermost in their column`
}

test "a note line has to be inside the grid, and can't be a tier" {
  Layout { ..plain, note_rows: [2, 2] }.check(3, 1)
  expect Layout { ..plain, note_rows: [3] }.check(3, 1) fails :outside_grid(:row, 3)
  expect Layout { ..plain, note_columns: [0] }.check(3, 1) fails :line_used_twice(:column, 0)
}

expect Layout { subtotal_rows: [:named("Total")] }.check(1, 1) fails :no_star("Total")

fn with_fixed(at: Size, first: Size, last: Size) {
  Layout { ..plain, subtotal_rows: [:fixed(Fixed { at, first, last })] }.check(5, 1)
}

test "a fixed subtotal has to fit the grid, on a line of its own" {
  with_fixed(4, 2, 3)
  expect with_fixed(5, 2, 3) fails :outside_grid(:row, 5)
  expect with_fixed(4, 2, 5) fails :outside_grid(:row, 5)
  expect with_fixed(4, 3, 2) fails :backward_range(:row, 4)
  expect with_fixed(1, 2, 3) fails :line_used_twice(:row, 1)
}
