// Reads a single line of the members' lists, which look like this:
//
//     Member: Ada Okafor
//     Address: 14 Alder Row, Portland, OR 97202
//     A1: Camel wool coat, M; accepts B2, C1
import unicode
import ./lists { Wish }
import ./wardrobe { kind_of }

pub data GarmentLine { code: Text, title: Text, accepts: List<Text> }

pub type Line =
  | blank
  | member(Text)
  | address(Text)
  | garment(GarmentLine)
  | unreadable(reason: Text)

const keyword = "accepts"
const run_together = "Two lines may have run together here. Give each its own line."

pub fn read_line(text: Str) -> Line {
  line = unicode.words(text).join(" ")
  if line is "" | "#" or line.starts_with("# ") {
    if unicode.trim(text).chars.any(is_line_break) { return :unreadable(run_together) }
    return :blank
  }

  (before, after) = line.cut(':')
  label = unicode.upper(before.trim())
  match after?.trim() {
    some("") if label == "MEMBER" => :unreadable("This member has no name.")
    some(rest) if label is "MEMBER" | "ADDRESS" and holds_another_line(rest) =>
      :unreadable(run_together)
    some(name) if label == "MEMBER" => :member(name)
    some(address) if label == "ADDRESS" => :address(address)
    some(details) if is_code(label) => read_garment(label, details)
    else => :unreadable("Start this line with “Member:”, “Address:” or a code such as “A1:”.")
  }
}

fn holds_another_line(rest: Str) -> Bool {
  squeezed = rest.lower_ascii().replace(" :", ":")
  has_garment = squeezed.cut(':').1 is some(details) and details.contains(keyword)
  has_garment or squeezed.contains("member:") or squeezed.contains("address:")
}

fn read_garment(code: Str, details: Str) -> Line {
  at = details.lower_ascii().find_bytes(keyword) else return :unreadable(
    "End this line with “accepts” and some codes, or with “accepts nothing”."
  )
  title = unicode.trim_where(details[..at], is_separator)
  if title.is_empty() {
    return :unreadable("Say what {code} is, as in “{code}: Blue coat”.")
  }

  if another_label(title, code) is some(label) {
    return :unreadable(
      "“{label}:” may begin another garment. Give each its own line, or take out that colon."
    )
  }

  if not ends_description(details[..at]) {
    word = title.cut_last(' ').1 else title
    return :unreadable(
      "“{word}” could change what “accepts” means. Write it as in “{code}: Blue coat; accepts B1”, with only what's wanted."
    )
  }

  var accepts = List<Text>()
  words = unicode.split_where(details[at + keyword.size..], is_separator)
    .filter(word => not word.is_empty())
  for word in words {
    wanted = unicode.upper(word)
    if wanted == "OR" or (wanted == "NOTHING" and words.size == 1) { continue }

    // Skipping unknown words would read "B1 but not B2" as accepting B2.
    if not is_code(wanted) {
      return :unreadable("“{word}” isn't a code. List only codes after “accepts”.")
    }

    if not accepts.has(wanted) { accepts.push(wanted) }
  }

  :garment(GarmentLine { code, title, accepts })
}

// Looks for a word before a colon that's like this garment's code. So after "A1:", "A2:" counts and
// "size 9:" doesn't.
fn another_label(title: Str, code: Str) -> Text? {
  (before, some(_)) = title.cut_last(':') else return none
  before.split(':')
    .list()
    .map(part => Text(unicode.split_suffix_where(part.trim(), is_code_char).1))
    .first_where(word => is_code(word) and word[0].is_digit() == code[0].is_digit())
}

// No list could have every word such as "never", so this looks for what's known to be harmless
// before "accepts": a mark, or the name of a garment.
fn ends_description(before: Str) -> Bool {
  trimmed = before.trim()
  last_word = unicode.split_suffix_where(trimmed, unicode.is_letter).1
  [",", ";", ":", ".", "|", " -", "–", "—"].any(mark => trimmed.ends_with(mark))
    or kind_of(last_word) != :other
}

// Rewrites the lists without these wishes. Other garments' lines stay as they were typed.
pub fn without_wishes(text: Str, refused: [Wish]) -> Text {
  lines = text.split('\n').list().map(line => match read_line(line) {
    :garment(garment) if refused.any(wish => wish.given == garment.code) => {
      accepts =
        garment.accepts.filter(received => not refused.has(Wish { given: garment.code, received }))
      write_garment(GarmentLine { ..garment, accepts })
    }
    else => Text(line)
  })

  lines.join("\n")
}

// Adds a wish at the end of its garment's line. Other wishes and lines stay as they were typed.
pub fn with_wish(text: Str, wish: Wish) -> Text {
  lines = text.split('\n').list().map(line => match read_line(line) {
    :garment(garment) if garment.code == wish.given => {
      if garment.accepts.is_empty() {
        return write_garment(GarmentLine { ..garment, accepts: [wish.received] })
      }

      typed = unicode.split_suffix_where(line, c => not is_code_char(c)).0
      "{typed}, {wish.received}"
    }
    else => Text(line)
  })

  lines.join("\n")
}

fn write_garment(garment: GarmentLine) -> Text {
  accepts: Text = if garment.accepts.is_empty() { "nothing" } else { garment.accepts.join(", ") }
  "{garment.code}: {garment.title}; {keyword} {accepts}"
}

// A code has a digit in it, which tells it from an ordinary word.
fn is_code(word: Str) -> Bool {
  word.chars.any(c => c.is_digit()) and word.chars.all(is_code_char)
}

fn is_code_char(c: Char) -> Bool { unicode.is_word_char(c) or c == '-' }

// These end a line in a word processor, but not in the page's field.
fn is_line_break(c: Char) -> Bool { c is '\u{b}' | '\u{c}' | '\u{85}' | '\u{2028}' | '\u{2029}' }

fn is_separator(c: Char) -> Bool { c is ' ' | ',' | ';' | ':' | '.' | '|' }

expect without_wishes("a1: Hat accepts b1\nA2:Cap accepts B1\n", [
  Wish { given: "A1", received: "B1" },
]) == "A1: Hat; accepts nothing\nA2:Cap accepts B1\n"
