// Rewrites rows that were pasted from a spreadsheet as lists, which are then read like any others.
import csv
import unicode
import ./lines { read_line }

// `left_out` names each column that has something in it, but isn't in the lists.
pub type Sheet = converted(lists: Text, left_out: List<Text>) | unreadable(reason: Text)

// These columns are needed. Another name counts only if no column has the usual one.
table Field | other_names: Str {
  member    | "name owner"
  code      | "id"
  garment   | "item description"
  accepts   | "wants"
}

// An address is put together from these columns, in this order.
const address_parts: List<Text> = [
  "address", "street", "street address", "address 1", "address line 1", "address 2",
  "address line 2", "apt", "apartment", "city", "town", "county", "state", "province", "zip",
  "zip code", "postcode", "postal code", "country",
]

data Record { line_number: Size, cells: List<Text> }
data Layout { fields: List<Size>, address: List<Size> }  // `fields` has a column for each Field.
data Row { line_number: Size, member: Text, address: Text, garment_line: Text }
type Unclear { reason: Text }

// Returns none unless the text is a table whose first row names the columns that are needed.
pub fn read_sheet(text: Str) -> Sheet? {
  separator = csv.guess_separator(text.trim().cut('\n').0)
  repaired = csv.repair(text, separator, csv.Leniency { quotes: :allow_stray })
  var reader = csv.reader(repaired, separator)
  _ = reader.next() catch _ { return none }
  header = reader.row.map(name => Text(unicode.trim(name)))
  if Field.all.any(field => columns_for(field, header).is_empty()) { return none }

  body = read_body(edit reader) catch error {
    return Sheet.unreadable("Line {error.line} can't be read: {error.kind.message()}.")
  }

  convert(header, body, separator) catch unclear { Sheet.unreadable(unclear.reason) }
}

fn read_body(edit reader: csv.Reader) -> List<Record> {
  var records = List<Record>()
  while reader.next() {
    if reader.row.all(it => it.is_blank()) { continue }
    records.push(Record { line_number: reader.line, cells: reader.row })
  }

  records
}

fn convert(header: [Text], body: [Record], separator: csv.Separator) -> Sheet {
  layout = layout_of(header)
  var rows = List<Row>()
  for record in body {
    check_shape(record, header.size, separator)
    rows.push(read_row(record, layout))
  }

  var left_out = List<Text>()
  for column, name in header {
    if layout.fields.has(column) or layout.address.has(column) { continue }
    if body.all(record => cell(record, column).is_empty()) { continue }
    left_out.push(if name.is_empty() { "column {column + 1}" } else { name })
  }

  :converted(write_lists(rows), left_out)
}

fn layout_of(header: [Text]) -> Layout {
  var fields = List<Size>(), address = List<Size>()
  for field in Field.all {
    column = only_one(columns_for(field, header), field.name, header)
    fields.push(column else panic("read_sheet found the needed columns"))
  }

  for part in address_parts {
    if only_one(columns_named(part, header), part, header) is some(column) { address.push(column) }
  }

  Layout { fields, address }
}

// Fails if several columns could hold the same thing.
fn only_one(columns: [Size], thing: Str, header: [Text]) -> Size? {
  if columns.size > 1 {
    names = columns.map(column => "“{header[column]}”").join(" and ")
    fail Unclear { reason: "{names} could each be the {thing} column. Rename all but one." }
  }

  columns.first()
}

fn columns_for(field: Field, header: [Text]) -> List<Size> {
  usual = columns_named(field.name, header)
  if not usual.is_empty() { return usual }
  field.other_names.words().list().flat_map(name => columns_named(name, header))
}

fn columns_named(name: Str, header: [Text]) -> List<Size> {
  var columns = List<Size>()
  for column, other in header {
    if unicode.name_key(other) == name { columns.push(column) }
  }

  columns
}

fn check_shape(record: Record, width: Size, separator: csv.Separator) {
  if record.cells.size > width {
    fail Unclear {
      reason: "Line {record.line_number} has more cells than there are columns. Does a cell need quotes around it?",
    }
  }

  if record.cells.any(it => may_be_joined(it, width, separator)) {
    fail Unclear {
      reason: "A quote on line {record.line_number} may have run some rows together. Take it out, or put its cell on one line.",
    }
  }
}

// Two stray quotes, such as ditto marks, make one cell of all that's between them. The rows may be
// short, but a comma that someone wrote in an address has a space or a line break after it.
fn may_be_joined(text: Str, width: Size, separator: csv.Separator) -> Bool {
  parts = text.split(separator).list()
  if text.has('\n') and parts.size >= width { return true }

  // A cell keeps its quotes if there's more after the second, as in `"Vintage" coat`.
  (text.has('\n') or text.starts_with(`"`))
    and parts[1..].any(part => not [" ", "\r", "\n"].any(space => part.starts_with(space)))
}

fn read_row(record: Record, layout: Layout) -> Row {
  [member, code, title, accepts] =
    layout.fields.map(column => cell(record, column)) else panic("there are four fields")
  if member.is_empty() {
    fail Unclear {
      reason: "Line {record.line_number} has no member. Put their name on each of their rows.",
    }
  }

  garment_line =
    "{code}: {title}; accepts {if accepts.is_empty() { "nothing" } else { accepts[..] }}"

  // The reader marks most bad codes, but would take one such as "# 1" or "1:2" for something else.
  if code.has(':') or read_line(garment_line) is :blank | :member(_) | :address(_) {
    fail Unclear { reason: "“{code}” on line {record.line_number} isn't a code." }
  }

  parts = layout.address.map(column => cell(record, column)).filter(part => not part.is_empty())
  Row { line_number: record.line_number, member, address: parts.join(", "), garment_line }
}

// Returns a cell on one line. A row may leave off its last cells if they're empty.
fn cell(record: Record, column: Size) -> Text {
  text = record.cells.get(column) else return ""
  unicode.trim(text).lines().join(", ")
}

// One name at two addresses may be two people, so those stay apart, for the reader to query.
fn write_lists(rows: [Row]) -> Text {
  var addresses = Map<Text, List<Text>>()
  for row in rows {
    edit known = addresses.get_or_insert(unicode.name_key(row.member), [])
    if not row.address.is_empty() and not known.has(row.address) { known.push(row.address) }
  }

  var lists = Map<(Text, Text), Text>()
  for row in rows {
    name = unicode.name_key(row.member)
    address = address_for(row, addresses[name])
    edit list = lists.get_or_insert((name, address), "Member: {row.member}\nAddress: {address}\n")
    list.add("{row.garment_line}\n")
  }

  lists.values().join("\n")
}

// A row may leave out the address, if no more than one is `known` for that name.
fn address_for(row: Row, known: [Text]) -> Text {
  if not row.address.is_empty() { return row.address }
  if known is [first, second, ..] {
    fail Unclear {
      reason: "Line {row.line_number} could be {row.member} at {first} or {row.member} at {second}. Tell the names apart.",
    }
  }

  known.first() else ""
}
