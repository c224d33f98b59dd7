import random { Rng }
import ./drawn {
  addresses_meant, draw_members, garments_meant, in_any_case, pick, some_of, write_wishes,
}
import ./reading { read_lists }

fn converted(rows: Str) -> (Text, List<Text>) {
  some(:converted(lists, left_out)) = read_sheet(rows) else panic("those rows are clear")
  (lists, left_out)
}

test "rows are gathered by member, whatever the separator and the order of the columns" {
  rows = """
    Code|Name|Item|Address|Wants
    A1|Ada|Coat||B1
    B1|Ben|Jeans 32"|"2 Low St
    York"|A1 A2
    ||||
    A2|ada|Hat|1 High St
    """
  expect converted(rows.replace("|", each("\t", ",", ";"))).0 == """
    Member: Ada
    Address: 1 High St
    A1: Coat; accepts B1
    A2: Hat; accepts nothing

    Member: Ben
    Address: 2 Low St, York
    B1: Jeans 32"; accepts A1 A2

    """
}

test "one name at two addresses isn't taken for one person" {
  text = converted("member,address,code,garment,accepts\nSam,York,S1,Hat,\nSam,Hull,S2,Coat,").0
  expect read_lists(text).error_count() == 1
}

test "a row that doesn't say whose it is is refused" {
  header = "Member,Address,Code,Garment,Accepts"
  expect read_sheet("{header}\nAnn,1 Elm,A1,Coat,\n,,A2,Hat,\nBo,2 Oak,B1,Boots,\n,,B2,Scarf,")
    == Sheet.unreadable("Line 3 has no member. Put their name on each of their rows.")
  expect read_sheet("{header}\nSam,York,S1,Coat,\nSam,Hull,S2,Hat,\nSam,,S3,Cap,")
    == Sheet.unreadable("Line 4 could be Sam at York or Sam at Hull. Tell the names apart.")
}

test "a quote at the start of a cell doesn't hide that the text is a table" {
  start = "Member\tCode\tGarment\tAccepts\nAnn\t1\tHat\t2\nBo\t2\t"
  expect read_sheet("{start}\"Vintage\" coat\t1") is some(:converted(text, _))
    and text.contains(`2: "Vintage" coat; accepts 1`)
  expect read_sheet("{start}\"Vintage coat\t1")
    == Sheet.unreadable("Line 3 can't be read: a quote isn't closed.")
  expect read_sheet("{start}\"Vintage coat\t1\" or so") is some(:unreadable(_))
}

test "other text isn't taken for a table" {
  expect read_sheet(each("", "Member: Ada\nA1: Coat, M; accepts B1", "member,code\nAda,A1")) is none
}

test "an ID column isn't taken for the codes when there's a Code column" {
  (text, left_out) = converted("""
    ID,Member,Address,Code,Garment,Accepts
    1,Ann,1 Elm,1,Coat,2
    2,Bo,2 Oak,3,Boots,1
    3,Cy,3 Ash,2,Hat,
    """)
  lists = read_lists(text).lists
  expect lists.garments["1"].accepts.map(code => lists.garments[code].title) == ["Hat"]
  expect left_out == ["ID"]
}

test "an address takes in the city and the zip, and other columns that hold something are named" {
  rows = """
    Zip,Member,Address,City,State,Code,Garment,Accepts,Email,Notes,
    97202,Ann,1 Elm,Portland,,A1,Coat,,,Fragile,x
    """
  expect converted(rows)
    == (
      "Member: Ann\nAddress: 1 Elm, Portland, 97202\nA1: Coat; accepts nothing\n",
      ["Notes", "column 11"],
    )
}

test "two Address columns are refused, but Address and Address 2 are joined" {
  rows = "\nAda,1 Old Road,A1,Coat,B1,9 New Street\nBen,2 Birch Lane,B1,Boots,A1,"
  expect read_sheet("Member,Address,Code,Garment,Accepts,Address{rows}") == Sheet.unreadable(
    "“Address” and “Address” could each be the address column. Rename all but one."
  )
  text = converted("Member,Address,Code,Garment,Accepts,Address 2{rows}").0
  expect read_lists(text).lists.addresses["Ada"] == "1 Old Road, 9 New Street"
}

test "whichever column is read, a second of that name is refused, and both are named" {
  var header = Field.all.map(field => Text(field.name)) + address_parts
  name = header[each(0..Field.all.size + address_parts.size)]
  expect read_sheet(header.join(",")) is some(:converted(_, _))
  again = each(name, unicode.upper(name))
  header.push(" {again} ")
  expect read_sheet(header.join(",")) == Sheet.unreadable(
    "“{name}” and “{again}” could each be the {name} column. Rename all but one."
  )
}

test "rows that could be misread are refused" {
  header = "Member,Address,Code,Garment,Accepts"
  too_wide = "Line 3 has more cells than there are columns. Does a cell need quotes around it?"
  for (rows, reason) in [
    (
      "Member,ID,Item,Description,Accepts",
      "“Item” and “Description” could each be the garment column. Rename all but one.",
    ),
    (
      "{header},accepts",
      "“Accepts” and “accepts” could each be the accepts column. Rename all but one.",
    ),
    ("{header}\n\nAnn,1 Elm,1,Coat,2,3", too_wide),
    ("{header}\n\nAnn,1 Elm,1,Boots, 9,", too_wide),
    (
      "{header}\nAnn,\",1,Coat,2\nBo,\",2,Hat,3",
      "A quote on line 2 may have run some rows together. Take it out, or put its cell on one line.",
    ),
    (
      "{header},Notes\nAnn,1 Elm,A1,\"Big coat,B1\nBo,2 Oak,B1,Jeans 32\",C1",
      "A quote on line 2 may have run some rows together. Take it out, or put its cell on one line.",
    ),
    ("{header}\nAnn,1 Elm,# 1,Coat,2", "“# 1” on line 2 isn't a code."),
    ("{header}\nAnn,1 Elm,1:2,Coat,2", "“1:2” on line 2 isn't a code."),
    ("{header}\nAnn,1 Elm,Member,Coat,2", "“Member” on line 2 isn't a code."),
  ] {
    expect read_sheet(rows) == Sheet.unreadable(reason)
  }
}

// Returns a row that's quoted as a spreadsheet would quote it.
fn write_row(cells: [Text], separator: Str) -> Text {
  cells
    .map(it => if it.contains(separator) or it.has('"') or it.has('\n') {
      `"` + it.replace(`"`, `""`) + `"`
    } else {
      it
    })
    .join(separator)
}

fn one_name(names: Str, edit rng: Rng) -> Text {
  in_any_case(pick(names.split('/').list().map(name => Text(name)), edit rng), edit rng)
}

test "what's read from a spreadsheet is what its rows say, and any other column is named" (
  seed: u32,
) {
  var rng = random.new(seed)
  members = draw_members(edit rng)

  // Each decoy would be read if the column with the usual name weren't there.
  var header = List<Text>(), extras = some_of(["Notes", "Email address", "No."], 0, 2, edit rng)
  for (usual, others) in [
    ("Member", "Name/Owner"), ("Code", "ID"), ("Garment", "Item/Description"), ("Accepts", "Wants"),
  ] {
    style = rng.below(3)
    header.push(one_name(if style == 0 { others } else { usual }, edit rng))
    if style == 1 { extras.push(one_name(others, edit rng)) }
  }

  for names in ["Address/Street", "Address 2/City/Town", "Zip/Postcode/Country"] {
    header.push(one_name(names, edit rng))
  }

  header.append(extras)
  var rows = List<List<Text>>()
  for member in members {
    for index, item in member.items {
      // Only a member's first row has to give their address.
      address: List<Text> = if index == 0 or rng.below(2) == 0 { member.address } else { [] }
      var row: List<Text> = [member.name, item.code, item.title, write_wishes(item, edit rng)]
      row.append(address + List.filled(3 - address.size, ""))
      row.append(List.filled(extras.size, "{1 + rng.below(3)}"))
      rows.push(row)
    }
  }

  var order = List.filled_by(header.size, column => column)
  rng.shuffle(edit order)
  rng.shuffle(edit rows)
  separator = pick(["\t", ",", ";"], edit rng)
  lines = ([header] + rows).map(row => write_row(order.map(column => row[column]), separator))
  start = pick(["", "\n", "\u{feff}"], edit rng)
  (text, left_out) = converted(start + lines.join(pick(["\n", "\r\n", "\n\n"], edit rng)))

  reading = read_lists(text)
  expect reading.error_count() == 0 and left_out.sorted() == extras.sorted()
  expect reading.lists.garments == garments_meant(members)
  expect reading.lists.addresses == addresses_meant(members, ", ")
}

test "each member's garments stay together and apart from others', or the rows are refused" (
  seed: u32,
) {
  var rng = random.new(seed), members = draw_members(edit rng)
  has_namesakes = rng.below(2) == 0
  if has_namesakes { members[1].name = in_any_case(members[0].name, edit rng) }

  // A member's later rows may leave out their address, their name or both.
  var rows = List<List<Text>>()
  for number, member in members {
    for index, item in member.items {
      name: Text = if index > 0 and rng.below(8) == 0 { "" } else { member.name }
      address: Text = if index > 0 and rng.below(2) == 0 { "" } else { "{number} Elm" }
      rows.push([name, address, item.code, item.title, ""])
    }
  }

  rng.shuffle(edit rows)
  lines = rows.map(row => write_row(row, ","))
  match read_sheet("Member,Address,Code,Garment,Accepts\n{lines.join("\n")}") {
    some(:converted(text, _)) => {
      gathered = text.split_text("\n\n").list().map(list => read_lists(list).lists.garments.keys())
      expect gathered.map(codes => codes.sorted()).sorted()
        == members.map(member => member.items.map(item => item.code).sorted()).sorted()
    }
    some(:unreadable(_)) =>
      expect rows.any(row => row[0].is_empty() or (has_namesakes and row[1].is_empty()))
    none => panic("those rows are a table")
  }
}

// Returns a header and four members' rows, which leave off their empty cells at the end.
fn draw_table(address: Str, edit rng: Rng) -> List<List<Text>> {
  var header: List<Text> = ["Member", "Address", "Code", "Garment", "Accepts"]
  rng.shuffle(edit header)
  var table: List<List<Text>> = [header + some_of(["Notes", "Email"], 0, 2, edit rng)]
  for number in 1..=4 {
    var row = header.map(name => match name {
      "Member" => "Member {number}"
      "Address" => pick([address, ""], edit rng)
      "Code" => "{number}"
      "Garment" => Text("Coat")
      else => pick(["{5 - number}", ""], edit rng)
    })

    while row.last() == "" { row.pop() }
    table.push(row)
  }

  table
}

test "two stray quotes never make one row of several" {
  set_time_limit(120s)
  var rng = random.new(each(0..1000))
  var table = draw_table("1 Elm", edit rng)
  first = 1 + rng.below(3)
  last = first + 1 + rng.below(4 - first)
  (opening, closing) = (rng.below(table[first].size), rng.below(table[last].size))

  // Quotes round just a line break can't be told from those of a cell that has two lines.
  if last == first + 1 and opening == table[first].size - 1 and closing == 0 { return }
  table[first][opening] = `"` + table[first][opening]
  table[last][closing].add(`"`)

  separator = pick(["\t", ",", ";"], edit rng)
  expect read_sheet(table.map(row => row.join(separator)).join("\n")) is some(:unreadable(_))
}

test "an address with several lines isn't taken for several rows" (seed: u32) {
  var rng = random.new(seed)
  address = pick(["1 Elm\nYork, OR, 97202", "Apt 2, 1 Elm,\n97202", "1 Elm\n2\n3"], edit rng)
  separator = pick(["\t", ",", ";"], edit rng)
  lines = draw_table(address, edit rng).map(row => write_row(row, separator))
  lists = read_lists(converted(lines.join("\n")).0).lists
  expect lists.garments.keys() == ["1", "2", "3", "4"]
  expect lists.addresses.all((_, read) => read.is_empty() or read == address.replace("\n", ", "))
}

test "whatever is under a table's header, it's read as a table" (seed: u32) {
  var rng = random.new(seed)
  separator = pick(["\t", ",", ";"], edit rng)
  pieces = List.filled_by(12, _ => pick([separator, `"`, "\n", " ", "1", "Ann"], edit rng))
  header = write_row(["Member", "Code", "Garment", "Accepts"], separator)
  expect read_sheet("{header}\n{pieces.join("")}") is not none
}
