// Rewrites rows that were pasted from a spreadsheet as lists, which are then read like any others.
import csv
import unicode

data Row { member: Text, address: Text, code: Text, title: Text, accepts: Text }
type Block { member: Text, address: Text, garments: Text = "" }

// Returns none unless the text is a table whose first row names the columns that are needed.
pub fn lists_from_rows(text: Str) -> Text? {
  var blocks = List<Block>()
  for row in try read_rows(text) {
    found = block_for(row, blocks)
    if found is none {
      blocks.push(Block { member: row.member, address: row.address })
    }

    edit block = blocks[found else (blocks.size - 1)]
    if block.address.is_empty() { block.address = row.address }
    accepts = if row.accepts.is_empty() { "nothing" } else { row.accepts[..] }
    block.garments.add("{row.code}: {row.title}; accepts {accepts}\n")
  }

  blocks
    .map(block => "Member: {block.member}\nAddress: {block.address}\n{block.garments}")
    .join("\n")
}

// One name at two addresses may be two people, so those stay apart, for the reader to query.
fn block_for(row: Row, blocks: [Block]) -> Size? {
  blocks.find_where(block => {
    unicode.equals_no_case(block.member, row.member)
      and (row.address.is_empty() or block.address.is_empty() or block.address == row.address)
  })
}

fn read_rows(text: Str) -> List<Row>? {
  separator = csv.guess_separator(text.trim().cut('\n').0)
  repaired = csv.repair(text, separator, csv.Leniency { quotes: :allow_bare })
  rows = csv.rows(repaired, separator) catch _ { return none }
  header = (try rows.first()).map(name => unicode.name_key(name))

  member = try header.find_where(name => name is "member" | "name" | "owner")
  address = header.find("address")
  code = try header.find_where(name => name is "code" | "id")
  title = try header.find_where(name => name is "garment" | "item" | "description")
  accepts = try header.find_where(name => name is "accepts" | "wants")

  rows[1..].filter(cells => cells.any(it => not it.is_blank())).map(cells => Row {
    member: cell(cells, member),
    address: address.map(column => cell(cells, column)) else "",
    code: cell(cells, code),
    title: cell(cells, title),
    accepts: cell(cells, accepts),
  })
}

// Returns a cell on one line. A row may leave off its last cells if they're empty.
fn cell(cells: [Text], column: Size) -> Text {
  text = cells.get(column) else return ""
  unicode.trim(text).lines().join(", ")
}
