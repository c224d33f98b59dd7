// Where the organizer pastes the members' lists, and sees how they were read.
import extra/code_view { CodeField, Mark }
import ./commands
import ./desk
import ./edits
import ./example { example_swap }
import ./lists { Lists }
import ./reading { Problem }
import ./spreadsheet { Sheet, read_sheet }

const max_problems_shown = 20
const lines_of_context = 5
const line_height = 20  // This is a CodeField's, in pixels.

const sample = """
  Member: Ada Okafor
  Address: 14 Alder Row, Portland
  A1: Camel coat; accepts B1, B2

  Member: Ben Lindqvist
  Address: 802 Harbor Lane, Duluth
  B1: Brown boots; accepts A1
  B2: Gray hat; accepts nothing
  """

pub view ListsScreen() {
  live sheet = read_sheet(edits.text)

  <div class="workbench">
    <Editor/>
    <aside class="stack">
      if @sheet is some(sheet) { <SpreadsheetVerdict sheet={sheet}/> } else { <Verdict/> }
      <Help/>
    </aside>
  </div>
}

view Editor() {
  // A CodeField can only edit a var, so these tasks keep one in step with the edits.
  var typed = edits.text

  // The browser's undo steps only fit the text that they were made in, so whenever the page
  // rewrites that, it replaces the field too.
  var rewrites = 0

  task follow_edits {
    restart on edits.text
    if @typed == edits.text { return }
    @typed = edits.text
    @rewrites += 1
    if Window.find("#lists", "id").any(((_, has_focus)) => has_focus) { Window.focus("lists") }
  }

  task save_edits {
    restart on @typed
    edits.set_text(@typed)
  }

  live lines = edits.text.lines().map(line => line.size)
  live marks = edits.reading.problems.map(problem => Mark {
    line: problem.line_number,
    start: 0,
    end: @lines[problem.line_number - 1],
  })

  <div id="editor">
    <CodeField
      key={@rewrites}
      id="lists"
      aria-label="Members' lists"
      placeholder="Paste the members' lists here."
      value={edit @typed}
      marks={@marks}
    />
  </div>
}

view SpreadsheetVerdict(sheet: Sheet) {
  <section class="panel stack">
    <h2>"That looks like a spreadsheet"</h2>
    match sheet {
      :unreadable(reason) => <p class="alert danger">{reason}</p>
      :converted(lists, left_out) => {
        if not left_out.is_empty() {
          <p class="alert warning">
            "This leaves out {left_out.join(", ")}. If you need one of those, name its column as below."
          </p>
        }
        <button class="primary" on.click={edits.set_text(lists)}>"Turn the rows into lists"</button>
      }
    }
    <DiscardButton/>
  </section>
}

view Verdict() {
  live lists = edits.reading.lists
  live errors = edits.reading.error_count()
  live withdrawn = desk.swap.withdrawn_in(@lists)

  <section class="panel stack">
    <h2>
      "{@lists.addresses.size.with_noun("member", "members")}, {@lists.garments.size.with_noun("garment", "garments")}"
    </h2>
    if @errors > 0 {
      <p class="danger">"Mend {@errors.with_noun("line", "lines")} to go on."</p>
    }
    if not @withdrawn.is_empty() {
      <p class="muted">"Still withdrawn: {@withdrawn.join(", ")}."</p>
    }
    <RefusedWishes lists={@lists}/>
    <div class="row">
      <button
        class="primary"
        disabled={@errors > 0 or @lists.garments.is_empty()}
        on.click={commands.find_loops()}
      >
        "Find loops"
      </button>
      if edits.text.is_blank() {
        <button on.click={edits.set_text(example_swap.lists.text)}>"Try the example"</button>
      }
      <DiscardButton/>
    </div>
    if not edits.reading.problems.is_empty() { <Problems problems={edits.reading.problems}/> }
  </section>
}

view DiscardButton() {
  if edits.is_changed {
    <button class="ghost" on.click={commands.discard_edits()}>"Discard edits"</button>
  }
}

view RefusedWishes(lists: Lists) {
  live wishes = desk.swap.left_out_of(lists)

  if not @wishes.is_empty() {
    <ul class="refusals" aria-label="Refused wishes">
      for wish in @wishes key (wish.given, wish.received) {
        member = lists.garments[wish.given].owner
        <li>
          <p>"{member} refused {wish.received} for {wish.given}, so that wish is left out."</p>
          <button
            class="link"
            aria-label="Take the no back: {wish.received} for {wish.given}"
            on.click={commands.take_back_no(wish, lists)}
          >
            "Take the no back"
          </button>
        </li>
      }
    </ul>
  }
}

view Problems(problems: [Problem]) {
  <ul class="problems">
    for index, problem in problems[..min(problems.size, max_problems_shown)] key index {
      <li class.blocking={problem.severity == :error}>
        <button class="link" on.click={go_to_line(problem.line_number)}>
          "Line {problem.line_number}"
        </button>
        " {problem.message}"
      </li>
    }
    if problems.size > max_problems_shown {
      <li>"And {problems.size - max_problems_shown} more."</li>
    }
  </ul>
}

fn go_to_line(number: Size) {
  Window.place_caret("lists", edits.text.lines()[..number].join("\n"))
  Window.focus("lists")
  Window.scroll("editor", 0, max(0, number - lines_of_context - 1) * line_height)
}

view Help() {
  <section class="panel stack">
    <h2>"How to write the lists"</h2>
    <pre>{sample}</pre>
    <p class="muted">
      "Give each garment its own code, with a digit in it. After “accepts”, list the garments that its owner would take for it. They'll get one of those, or keep what they have."
    </p>
    <p class="muted">
      "Or paste a spreadsheet, with the columns Member, Address, Code, Garment and Accepts. An address can go on in Address 2, City, State, Zip and Country."
    </p>
  </section>
}
