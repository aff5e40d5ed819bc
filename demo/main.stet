// A program that uses the package. It turns a published table into plain records.
import csv
import unicode
import unstack { Figures, Layout, Tier }

const sales: Str = embed "sales.csv"

const layout = Layout {
  heading_rows: [Tier { name: "year", at: 1 }, Tier { name: "quarter", at: 2 }],
  heading_columns: [Tier { name: "region", at: 0 }, Tier { name: "town", at: 1 }],
  subtotal_rows: [:group("Total")],
  subtotal_columns: [:group("Total")],
  note_prefixes: ["*", "Source:"],
  figures: Figures { symbols: ["*"], zeros: ["-"] },
}

fn main() {
  // Blank lines are kept, so that the coordinates are those that a spreadsheet shows.
  var reader = csv.reader_with_blank_lines(sales, ',')

  // This fails if a subtotal is wrong, or if two cells have the same headings.
  found = unstack.read(reader.read_all(), layout)

  tiers: List<Text> = ["region", "town", "year", "quarter"]
  var lines: List<List<Text>> = [tiers + ["sales", "cell"]]
  for record in found.records {
    headings = tiers.map(tier => Text(record.heading(tier) else ""))
    lines.push(headings + [record.value, "{record.at}"])
  }

  Console.print(unicode.format_table(lines, []).trim_end())
  agreeing = found.subtotals.count(subtotal => subtotal.verdict is :agrees)
  Log.line("{agreeing} of {found.subtotals.size} subtotals agree")
  for note in found.notes { Log.line("note in {note.at}: {note.text}") }
}
