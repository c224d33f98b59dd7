// Reads the members' lists from pasted text, and says what's wrong with them.
import unicode
import ./lines { GarmentLine, read_line }
import ./lists { Garment, Lists }

// An error stops the lists from being used, since a guess might send a garment to the wrong person.
// A warning is about a wish that can't be met, which is just left out.
pub type Severity = error | warning

pub data Problem { line_number: Size, severity: Severity, message: Text }
pub data Reading { lists: Lists, problems: List<Problem> }

pub fn Reading.error_count(self) -> Int { @problems.count(problem => problem.severity == :error) }

pub fn read_lists(text: Str) -> Reading {
  var reader = Reader { lists: Lists { text } }
  for index, line in text.lines() {
    reader.line_number = index + 1
    match read_line(line) {
      :blank => {}
      :member(name) => reader.start_member(name)
      :address(address) => reader.add_address(address)
      :garment(garment) => reader.add_garment(garment)
      :unreadable(reason) => reader.report_error(reason)
    }
  }

  reader.drop_impossible_wishes()
  Reading {
    lists: reader.lists,
    problems: reader.problems.sorted_by(problem => (Int(problem.severity), problem.line_number)),
  }
}

// How far a member's list has got. Their address may come before their garments, or after them.
type Section = top | garments | late_address

type Reader {
  lists: Lists,
  problems: List<Problem> = [],
  line_number: Size = 0,
  member: Text? = none,
  section: Section = :top,
  member_lines: Map<Text, Size> = Map(),
  garment_lines: Map<Text, Size> = Map(),
}

fn Reader.report_error(edit self, message: Str) {
  @problems.push(Problem { line_number: @line_number, severity: :error, message })
}

fn Reader.start_member(edit self, name: Str) {
  first_line = copy @member_lines.get_or_insert(unicode.name_key(name), @line_number)
  if first_line != @line_number {
    @report_error(
      "{name} is already on line {first_line}. Join the two lists, or tell the names apart."
    )
  }

  @member = name
  @section = :top
  @lists.addresses[name] = ""
}

fn Reader.add_address(edit self, line: Str) {
  member = @member else return @report_error("Put a “Member:” line above this address.")

  // Without their “Member:” line, someone's garments would be taken for the last member's.
  if @section == :garments {
    if not @lists.addresses[member].is_empty() {
      return @report_error("{member} already has an address. Is a “Member:” line missing?")
    }

    @section = :late_address
  }

  edit address = @lists.addresses[member]
  if not address.is_empty() { address.add("\n") }
  address.add(line)
}

fn Reader.add_garment(edit self, garment: GarmentLine) {
  owner = @member else return @report_error("Put a “Member:” line above this garment.")
  if @garment_lines.get(garment.code) is some(first_line) {
    return @report_error("{garment.code} is already the code of the garment on line {first_line}.")
  }

  if @section == :late_address {
    @report_error("An address comes between {owner}'s garments. Is a “Member:” line missing?")
  }

  @section = :garments
  @garment_lines[garment.code] = @line_number
  @lists.garments[garment.code] = Garment { owner, title: garment.title, accepts: garment.accepts }
}

fn Reader.drop_impossible_wishes(edit self) {
  for code, line_number in @garment_lines {
    var possible = List<Text>()
    for wanted in @lists.garments[code].accepts {
      match objection(@lists, code, wanted) {
        some(message) => @problems.push(Problem { line_number, severity: :warning, message })
        none => possible.push(wanted)
      }
    }

    @lists.garments[code].accepts = possible
  }
}

fn objection(lists: Lists, code: Str, wanted: Str) -> Text? {
  owner = lists.owner_of(wanted) else return "Nobody lists {wanted}, so that wish is left out."
  if lists.owner_of(code) != owner { return none }
  "{wanted} is {owner}'s own garment, so that wish is left out."
}
