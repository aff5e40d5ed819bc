// Sections under a marked heading, such as a Total that's broken down as the regions are.
import random
import unstack { Mark, Table }
import ./helpers { both_ways, covers, drawn, problems, record_places }

const marks: List<Mark> = [:group("Total"), :section("Subtotal")]

fn with_unallocated(subtotal: Str) -> Table {
  both_ways(["region", "product"], marks, drawn("""
                |          | 2023
    North       | Apples   | 1
                | Pears    | 2
                | Subtotal | 3
                | Beans    | 4
    Unallocated |          | 5
    Total       |          | 12
                | Apples   | 1
                | Pears    | 2
                | Subtotal | {subtotal}
                | Beans    | 4
    """))
}

test "a section under a Total leaves out a region with no products" {
  found = with_unallocated("3")
  expect record_places(found) == "C2 C3 C5 C6" and found.problems.is_empty()
  expect covers(found).has("C7 [1, 2, 4, 5] x [2]") and covers(found).has("C10 [1, 2] x [2]")
  expect problems(with_unallocated("8")) == ["the subtotal in C10 differs from its cells' sum of 3"]
}

fn by_kind(picture: Str) -> Table {
  both_ways(["region", "product", "kind"], marks, drawn(picture))
}

test "a section under a Total leaves out what the Total lists only in another section" {
  found = by_kind("""
          |          |       | 2023
    North | Apples   | Red   | 1
          | Other    | Pears | 2
          | Subtotal |       | 3
          | Beans    | Broad | 4
          | Other    | Peas  | 5
          | Subtotal |       | 9
    Total | Apples   | Red   | 1
          | Other    | Pears | 2
          | Subtotal |       | 3
          | Beans    | Broad | 4
          | {each("Other | Peas", "OTHER | peas")} | 5
          | Subtotal |       | 9
    """)
  expect record_places(found) == "D2 D3 D5 D6" and found.problems.is_empty()
  expect covers(found).has("D10 [1, 2] x [3]") and covers(found).has("D13 [4, 5] x [3]")
}

test "a section still covers a line with one of its headings that the Total doesn't list" {
  found = by_kind("""
          |          |     | 2023
    North | Apples   |     | 5
    South | Apples   | Red | 1
    Total | Apples   | Red | 1
          | Subtotal |     | 6
    """)
  expect covers(found) == ["D4 [2] x [3]", "D5 [1, 2] x [3]"] and found.problems.is_empty()
}

test "a line that the Total lists after its last section is outside it" {
  found = by_kind("""
          |          |       | 2023
    North | Other    | Pears | 1
          | Other    | Peas  | 2
          | Other    | Nuts  | 4
    Total | Other    | Pears | 1
          | Subtotal |       | 5
          | Other    | Peas  | 2
    """)
  expect covers(found)[1] == "D6 [1, 3] x [3]" and found.problems.is_empty()
}

test "all of a Total is outside its section, even under another parent, but another Total isn't" {
  found = both_ways(["region", "sex", "product", "kind"], marks + [:group("All")], drawn("""
          |       |          |       | 2023
    North | Men   | Other    | Pears | 1
          |       |          | Peas  | 2
          |       |          | Nuts  | 4
    Total | Men   | Other    | Pears | 1
          |       | Subtotal |       | 5
          | Women | Other    | Peas  | 0
    All   | Men   | Other    | Nuts  | 4
    """))
  expect covers(found)[1] == "E6 [1, 3] x [4]" and found.problems.is_empty()
}

test "two Totals may list their sections in opposite orders" {
  found = both_ways(["country", "region", "product", "kind"], marks, drawn("""
            |       |          |       | 2023
    England | North | Other    | Pears | 1
            |       |          | Peas  | 2
            | Total | Other    | Pears | 1
            |       | Subtotal |       | 1
            |       | Other    | Peas  | 2
            |       | Subtotal |       | 2
    Wales   | West  | Other    | Pears | 4
            |       |          | Peas  | 8
            | Total | Other    | Peas  | 8
            |       | Subtotal |       | 8
            |       | Other    | Pears | 4
            |       | Subtotal |       | 4
    """))
  expect record_places(found) == "E2 E3 E8 E9" and found.problems.is_empty()
  expect covers(found).has(each("E5 [1] x [4]", "E7 [2] x [4]", "E11 [8] x [4]", "E13 [7] x [4]"))
  expect found.subtotals.all(total => total.verdict is :agrees)
}

// A line of the catalog that the regions and their Total are broken down by. Sections may share a
// product, but never a kind.
data Item { section: Int, product: Text, kind: Text }

fn random_catalog(edit rng: random.Rng) -> List<Item> {
  var items = List<Item>()
  for section in 0..1 + rng.below(3) {
    for kind in 0..1 + rng.below(3) {
      items.push(Item {
        section,
        product: if rng.below(2) == 0 { Text("other") } else { "product {section}.{rng.below(2)}" },
        kind: "kind {section}.{kind}",
      })
    }
  }

  items
}

test "each section under a Total covers just the regions' lines in that section" (seed: u64) {
  var rng = random.new(seed), cells: List<List<Text>> = [["", "", "", "2023"]]
  sections = random_catalog(edit rng).chunks_by(item => item.section).map(items => copy items)
  var parts = List.filled(sections.size, List<Size>()), subtotal_rows = List<Size>()
  regions = 2 + rng.below(4)
  total = rng.below(regions)
  for region in 0..regions {
    name = if region == total { Text("Total") } else { "region {region}" }
    if rng.below(2) == 0 { cells.push([name, "", "", "1"]) }

    // Some regions have no products.
    if region != total and rng.below(3) == 0 { continue }
    for section, items in sections {
      for item in items {
        if region != total and rng.below(4) == 0 { continue }
        if region != total { parts[section].push(cells.size) }
        texts: List<Text> = [name, item.product, item.kind, "1"]
        cells.push(
          if rng.below(3) == 0 {
            [name].list() + texts[1..].map(text => Text(text.upper_ascii()))
          } else {
            texts
          }
        )
      }

      if region == total { subtotal_rows.push(cells.size) }
      cells.push([name, "Subtotal", "", "1"])
    }
  }

  found = both_ways(["region", "product", "kind"], marks, cells)
  expect parts == found.subtotals
    .filter(each => subtotal_rows.has(each.cell.at.row))
    .map(each => each.rows.value)
}
