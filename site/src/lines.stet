// Reads a single line of the members' lists, which look like this:
//
//     Member: Ada Okafor
//     Address: 14 Alder Row, Portland, OR 97202
//     A1: Camel wool coat, M; accepts B2, C1
import unicode

pub data Offer { code: Text, title: Text, accepts: List<Text> }

pub type Line = blank | member(Text) | address(Text) | offer(Offer) | unreadable(reason: Text)

const keyword = "accepts"

pub fn read_line(text: Str) -> Line {
  line = unicode.words(text).join(" ")
  if line is "" | "#" or line.starts_with("# ") { return :blank }

  (before, after) = line.cut(':')
  label = unicode.upper(before.trim())
  match after?.trim() {
    some("") if label == "MEMBER" => :unreadable("This member has no name.")
    some(name) if label == "MEMBER" => :member(name)
    some(address) if label == "ADDRESS" => :address(address)
    some(details) if is_code(label) => read_offer(label, details)
    else => :unreadable("Start this line with “Member:”, “Address:” or a code such as “A1:”.")
  }
}

fn read_offer(code: Str, details: Str) -> Line {
  at = details.lower_ascii().find_bytes(keyword) else return :unreadable(
    "End this line with “accepts” and some codes, or with “accepts nothing”."
  )
  title = unicode.trim_where(details[..at], is_separator)
  if title.is_empty() {
    return :unreadable("Say what {code} is, as in “{code}: Blue coat”.")
  }

  var accepts = List<Text>()
  words = unicode.split_where(details[at + keyword.size..], is_separator)
    .filter(word => not word.is_empty())
  for word in words {
    wanted = unicode.upper(word)
    if wanted == "OR" or (wanted == "NOTHING" and words.size == 1) { continue }

    // Skipping unknown words would read "B1 but not B2" as accepting B2.
    if not is_code(wanted) {
      return :unreadable("“{word}” isn't a code. List only codes after “accepts”.")
    }

    if not accepts.has(wanted) { accepts.push(wanted) }
  }

  :offer(Offer { code, title, accepts })
}

// Rewrites the lists so that one garment no longer accepts another. Other lines stay as they were
// typed.
pub fn without_wish(text: Str, code: Str, unwanted: Str) -> Text {
  lines = text.split('\n').list().map(line => match read_line(line) {
    :offer(offer) if offer.code == code =>
      write_offer(Offer { ..offer, accepts: offer.accepts.filter(other => other != unwanted) })
    else => Text(line)
  })

  lines.join("\n")
}

fn write_offer(offer: Offer) -> Text {
  accepts: Text = if offer.accepts.is_empty() { "nothing" } else { offer.accepts.join(", ") }
  "{offer.code}: {offer.title}; {keyword} {accepts}"
}

// A code has a digit in it, which tells it from an ordinary word.
fn is_code(word: Str) -> Bool {
  word.chars.any(c => c.is_digit()) and word.chars.all(c => unicode.is_word_char(c) or c == '-')
}

fn is_separator(c: Char) -> Bool { c is ' ' | ',' | ';' | ':' | '.' | '|' }

expect without_wish("a1: Hat accepts b1\nA2:Cap accepts B1\n", "A1", "B1")
  == "A1: Hat; accepts nothing\nA2:Cap accepts B1\n"
