// Which of the page's tabs is showing.
pub table Screen | label: Str {
  lists          | "Lists"
  loops          | "Loops"
  waiting_for    | "Waiting for"
  to_tell        | "To tell"
  garments       | "Garments"
  slips          | "Slips"
}

pub var current = Screen.loops

pub fn show(screen: Screen) { @current = screen }
