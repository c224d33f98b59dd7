// Short names for the drawings, which tell every member apart.
import unicode

const max_width = 8

// `tag` is empty unless another member's first name would look the same.
pub data Label { first: Text, tag: Text }

pub fn Label.text(self) -> Text { "{@first} {@tag}".trim() }

// These are the ways to tell namesakes apart, with the shortest first.
type Way = no_tag | initial | later_names | ending

pub fn labels_for(names: [Text]) -> Map<Text, Label> {
  var namesakes = Map<Text, List<Text>>(), labels = Map<Text, Label>()
  for name in names {
    namesakes.get_or_insert(unicode.name_key(first_name(name)), []).push(name)
  }

  for _, group in namesakes {
    found = Way.all.first_where(way => {
      Set.of(group.map(name => unicode.name_key(tag_for(name, way)))).size == group.size
    })

    for place, name in group {
      tag: Text = if found is some(way) { tag_for(name, way) } else { "({place + 1})" }
      labels[name] = Label { first: first_name(name), tag }
    }
  }

  labels
}

fn first_name(name: Str) -> Text { unicode.truncate(name.cut(' ').0, max_width) }

fn tag_for(name: Str, way: Way) -> Text {
  last = name.cut_last(' ').1 else ""
  match way {
    :no_tag => ""
    :initial => if last.char_count() <= 2 { last } else { "{unicode.first_graphemes(last, 1)}." }
    :later_names => unicode.truncate(name.cut(' ').1 else "", max_width)
    :ending => unicode.truncate_start(name, max_width)
  }
}
