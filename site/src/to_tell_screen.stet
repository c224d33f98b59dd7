// The asked and locked loops that have been dissolved, whose members have yet to be told.
import ./commands
import ./copying { copy_message }
import ./desk
import ./dissolved { Dissolved, RememberedGarment }

pub view ToTellScreen() {
  <div class="workbench">
    <section class="panel stack" id="to-tell" aria-label="To tell" tabindex="-1">
      if desk.swap.to_tell.is_empty() {
        <p class="empty">"There's nobody to tell."</p>
      } else {
        <h2>"{desk.swap.to_tell.size.with_noun("loop is", "loops are")} off"</h2>
      }
      for entry in desk.swap.to_tell key entry.number { <Entry entry={entry}/> }
    </section>
    <aside class="muted">
      "When an asked or locked loop is dissolved, it stays here until you mark it as told. Its message doesn't say why it's off, or who caused that."
    </aside>
  </div>
}

view Entry(entry: Dissolved) {
  live name = "Loop {entry.number}"

  <article id="off-{entry.number}">
    <div>
      <h3>{@name}</h3>
      <p class="reason">{explain(entry)}</p>
      <ul>
        for garment in entry.garments key garment.code {
          <li><span class="code">{garment.code}</span>" {garment.owner}: {garment.title}"</li>
        }
      </ul>
    </div>
    <div class="row">
      <button
        aria-label="Copy message: {@name}"
        on.click={await copy_message(message_for(entry.number, entry.garments))}
      >
        "Copy message"
      </button>
      <button aria-label="Mark as told: {@name}" on.click={commands.mark_told(entry.number)}>
        "Mark as told"
      </button>
    </div>
  </article>
}

fn explain(entry: Dissolved) -> Text {
  match entry.reason {
    :no(code) => {
      garment =
        entry.garments.first_where(it => it.code == code) else panic("a no ends only its loop")
      "{garment.owner} said no."
    }
    :withdrawal(code) => "{code} was withdrawn."
    :new_lists => "New lists changed it."
    :called_off => "You called it off."
  }
}

// This isn't given the reason or any address, since its readers mustn't learn them.
fn message_for(number: Int, garments: [RememberedGarment]) -> Text {
  lines = garments.map(garment => "- {garment.code} ({garment.title}), from {garment.owner}")

  """
    Loop {number} of this month's clothing swap is off. It had these garments:

    {lines.join("\n")}

    Please don't mail anything for Loop {number}, and throw away any slip that you have for it.
    """
}
