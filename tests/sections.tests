// Sections under a marked heading, such as a Total that's broken down as the regions are.
import unstack { Mark, Table }
import ./helpers { both_ways, covers, drawn, problems, record_places }

const marks: List<Mark> = [:group("Total"), :section("Subtotal")]

fn with_unallocated(subtotal: Str) -> Table {
  both_ways(["region", "product"], marks, drawn("""
                |          | 2023
    North       | Apples   | 1
                | Pears    | 2
                | Subtotal | 3
                | Beans    | 4
    Unallocated |          | 5
    Total       |          | 12
                | Apples   | 1
                | Pears    | 2
                | Subtotal | {subtotal}
                | Beans    | 4
    """))
}

test "a section under a Total leaves out a region with no products" {
  found = with_unallocated("3")
  expect record_places(found) == "C2 C3 C5 C6" and found.problems.is_empty()
  expect covers(found).has("C7 [1, 2, 4, 5] x [2]") and covers(found).has("C10 [1, 2] x [2]")
  expect problems(with_unallocated("8")) == ["the subtotal in C10 differs from its cells' sum of 3"]
}
