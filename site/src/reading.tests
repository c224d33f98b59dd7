import random
import ./drawn { addresses_meant, draw_members, garments_meant, pick, write_lines, write_text }
import ./lists { Wish }

fn problems_in(text: Str) -> List<Text> {
  read_lists(text).problems.map(it => "{it.severity.name} {it.line_number}: {it.message}")
}

test "lists are read whatever their case, spacing and punctuation" {
  text = """
    # January
    member:  Zoë\u{a0}Adler
    Address: 1 High St
    ADDRESS: Leeds

    z1: Red coat: wool, M; Accepts: b1 or B2, b1.
    Member: Ben
    B1 : Boots accepts Z1
    B2: Hat, accepts nothing
    """
  Reading { lists, problems } = read_lists(text.replace("\n", each("\n", "\r\n")))
  expect problems.is_empty()
  expect lists.addresses.map((name, address) => "{name}={address}")
    == ["Zoë Adler=1 High St\nLeeds", "Ben="]
  expect lists.garments.keys() == ["Z1", "B1", "B2"]
  expect lists.garments.values() == [
    Garment { owner: "Zoë Adler", title: "Red coat: wool, M", accepts: ["B1", "B2"] },
    Garment { owner: "Ben", title: "Boots", accepts: ["Z1"] },
    Garment { owner: "Ben", title: "Hat", accepts: [] },
  ]
}

test "a line that could be misread is an error" {
  text = """
    Address: 1 High St
    A1: Coat; accepts nothing
    Member: Ada
    A1: Coat; accepts nothing
    a1: Hat; accepts nothing
    A2: Scarf
    A3: accepts B1
    A4: Belt; accepts B1 but not B2
    Memebr: Ben
    Member:
    Member: ADA
    """
  expect problems_in(text) == [
    "error 1: Put a “Member:” line above this address.",
    "error 2: Put a “Member:” line above this garment.",
    "error 5: A1 is already the code of the garment on line 4.",
    "error 6: End this line with “accepts” and some codes, or with “accepts nothing”.",
    "error 7: Say what A3 is, as in “A3: Blue coat”.",
    "error 8: “but” isn't a code. List only codes after “accepts”.",
    "error 9: Start this line with “Member:”, “Address:” or a code such as “A1:”.",
    "error 10: This member has no name.",
    "error 11: ADA is already on line 3. Join the two lists, or tell the names apart.",
  ]
}

test "a missing member's line is noticed, and a garment isn't taken for a comment" {
  text = "Member: Ada\nAddress: York\nA1: Coat; accepts nothing\nAddress: Hull\n#2: Hat; accepts A1"
  expect problems_in(text) == [
    "error 4: Ada already has an address. Is a “Member:” line missing?",
    "error 5: Start this line with “Member:”, “Address:” or a code such as “A1:”.",
  ]
}

test "a wish for an unlisted garment, or for one's own, is left out with a warning" {
  text = "Member: Ada\nA1: Coat; accepts Z9 A1 B1\nMember: Ben\nB1: Boots; accepts A1"
  expect read_lists(text).lists.garments["A1"].accepts == ["B1"]
  expect problems_in(text) == [
    "warning 2: Nobody lists Z9, so that wish is left out.",
    "warning 2: A1 is Ada's own garment, so that wish is left out.",
  ]
}

test "any text can be read, and leaves only wishes for other members' garments" (
  name: Text,
  title: Text,
  wishes: Text,
) {
  lists = read_lists(
    "Member: {name}\nA1: {title} accepts B1 {wishes}\nMember: Ben\nB1: {title} accepts A1"
  ).lists
  for _, garment in lists.garments {
    expect lists.addresses.has(garment.owner)
    expect garment.accepts.all(code => lists.garments[code].owner != garment.owner)
  }
}

test "what's read is what was written, with a warning for each wish that's left out" (seed: u32) {
  var rng = random.new(seed)
  members = draw_members(edit rng)
  text = write_text(write_lines(members, edit rng), edit rng)
  Reading { lists, problems } = read_lists(text)
  expect lists
    == Lists { text, addresses: addresses_meant(members, "\n"), garments: garments_meant(members) }

  written = members.flat_map(member => member.items).sum(item => item.wishes.size)
  kept = lists.garments.values().sum(garment => garment.accepts.size)
  expect problems.map(problem => problem.severity) == List.filled(written - kept, Severity.warning)
}

test "after a no, the text differs in one line and still says what the lists do" (seed: u32) {
  var rng = random.new(seed)
  members = draw_members(edit rng)
  var lists = read_lists(write_text(write_lines(members, edit rng), edit rng)).lists
  for code, garment in garments_meant(members) {
    for received in garment.accepts {
      before = copy lists.text
      lists.remove_wishes([Wish { given: code, received }])
      reading = read_lists(lists.text)
      expect reading.lists == lists and reading.error_count() == 0
      expect before.lines().count(line => not lists.text.lines().has(line)) == 1
    }
  }
}

test "after a wish is added, it ends its line, and the text still says what the lists do" (
  seed: u32,
) {
  var rng = random.new(seed)
  members = draw_members(edit rng)
  var lists = read_lists(write_text(write_lines(members, edit rng), edit rng)).lists
  garments = garments_meant(members)
  for given, garment in garments {
    others = garments.keys().filter(code => garments[code].owner != garment.owner)
    received = others.first_where(code => not garment.accepts.has(code)) else continue
    before = lists.text.lines().map(line => Text(line))
    lists.add_wish(Wish { given, received })
    reading = read_lists(lists.text)
    expect reading.lists == lists and reading.error_count() == 0
    [changed] =
      lists.text.lines().filter(line => not before.has(line)) else panic("one line differs")
    expect changed.ends_with(" {received}")
  }
}

test "an added wish leaves the rest of its line as it was typed, unless that accepted nothing" {
  (typed, expected) = each(
    ("a1 : Coat accepts c1 or Z9. ", "a1 : Coat accepts c1 or Z9, B1"),
    ("A1: Coat; accepts C1,", "A1: Coat; accepts C1, B1"),
    ("A1: Coat; accepts Nothing.", "A1: Coat; accepts B1"),
    ("A1: Coat; accepts", "A1: Coat; accepts B1"),
  )

  rest = "A12: Hat accepts nothing\n# A1: Cape; accepts C1\n"
  var lists = read_lists("Member: Ada\n{typed}\n{rest}").lists
  lists.add_wish(Wish { given: "A1", received: "B1" })
  expect lists.text == "Member: Ada\n{expected}\n{rest}"
}

fn error_lines(text: Str) -> List<Size> {
  read_lists(text).problems.filter(it => it.severity == :error).map(it => it.line_number)
}

test "a garment isn't traded for one that it never accepts" {
  text = "Member: Ann\nA1: Coat; never accepts B1\nMember: Bo\nB1: Boots; accepts A1"
  expect problems_in(text)[0]
    == "error 2: “never” could change what “accepts” means. Write it as in “A1: Blue coat; accepts B1”, with only what's wanted."
  expect not read_lists(text).lists.would_trade("A1", "B1")
}

test "a word that qualifies “accepts” is an error, wherever it stands" (seed: u32) {
  var rng = random.new(seed)
  members = draw_members(edit rng)
  title = members[0].items[0].title
  mark = pick(["; ", ", ", ". ", " - ", " "], edit rng)
  word =
    pick(["never ", "NO LONGER ", "not ", "hardly ", "(never) ", "nunca ", "non-", "un"], edit rng)
  details = pick(
    [
      "{word}accepts 1",
      "accepts {word.trim()} 1",
      "accepts 2, {word}accepts 1",
      "accepts 1 {word}",
    ],
    edit rng,
  )

  lines = write_lines(members, edit rng) + ["Member: Last", "Z9: {title}{mark}{details}"]
  expect error_lines(lines.join("\n")) == [lines.size]
}

test "“accepts” needs no semicolon after a dash, or after the name of a garment" {
  details = each("Blue coat accepts", "T-SHIRT accepts", "Kimono - accepts", "Kimono—accepts")
  reading = read_lists("Member: Ann\nA1: {details} B1\nMember: Bo\nB1: Hat; accepts nothing")
  expect reading.problems.is_empty() and reading.lists.would_trade("A1", "B1")
}

test "two lines that have run together are an error" (seed: u32) {
  var rng = random.new(seed)
  var lines = write_lines(draw_members(edit rng), edit rng)
  at = rng.below(lines.size - 1)

  // The last two are line breaks in a word processor.
  joined = lines[at] + pick([" ", "\t", "\u{b}", "\u{2028}"], edit rng) + lines[at + 1]
  lines[at] = joined
  lines.remove(at + 1)
  expect error_lines(lines.join("\n")).has(at + 1)
}

test "no line is hidden by a description or a comment that it has run into" (seed: u32) {
  var rng = random.new(seed)
  members = draw_members(edit rng)
  var lines = write_lines(members, edit rng)
  at = rng.below(lines.size)
  line_break = pick(["\u{b}", "\u{c}", "\u{85}", "\u{2028}", "\u{2029}"], edit rng)
  start: Text = match read_line(lines[at]) {
    :garment(garment) if rng.below(2) == 0 => {
      between = pick([" ", ", ", ",", " and ", "; wants 1 ", "/", line_break], edit rng)
      "{garment.code}7: {members[0].items[0].title}{between}"
    }
    else => pick(["#", "# Late entries"], edit rng) + line_break
  }

  lines[at] = start + lines[at]
  expect error_lines(lines.join("\n")).has(at + 1)
}

test "a garment or a member isn't hidden in another line" {
  rest = "Member: Bo\nB1: Boots, size 9: worn; accepts nothing"
  expect problems_in("Member: Ann\nA1: Coat, A2: Hat; accepts B1\n{rest}")
    == ["error 2: “A2:” may begin another garment. Give each its own line, or take out that colon."]
  expect error_lines("Member: Ann\n# Late entries\u{b}{rest}") == [2]
}

expect problems_in("Member: Ada\nAddress: The shop next door accepts parcels").is_empty()

test "an address between a member's garments may be someone else's" {
  text = "Member: Ada\nA1: Coat; accepts nothing\nAddress: Hull\nB1: Hat; accepts nothing"
  expect problems_in(text)
    == ["error 4: An address comes between Ada's garments. Is a “Member:” line missing?"]
}
