// One loop's card, with its ring and who sends what to whom.
import icons { Icon }
import widgets/menus { Menu, MenuItem }
import widgets/toasts
import ./circle { Circle }
import ./clicks { is_repeat }
import ./commands
import ./copying { copy_message }
import ./desk
import ./labels { Label }
import ./lists { Lists }
import ./parcels { Parcel, parcels_of }
import ./ring { Ring }

pub view Card(number: Int, circle: Circle, lists: Lists, labels: Map<Text, Label>) {
  live parcels = parcels_of(lists, number, circle.codes)

  <article
    class="loop panel"
    class.asked={circle.stage() == :asked}
    class.locked={circle.is_locked}
    id="loop-{number}"
    aria-label="Loop {number}"
  >
    <header>
      <h3>"Loop {number}"</h3>
      <span class="state">{circle.stage().label}</span>
    </header>
    <Ring
      garments={circle.codes.map(code => lists.garments[code])}
      labels={labels}
      is_locked={circle.is_locked}
    />
    <ol>
      for parcel in @parcels key parcel.code {
        <Trade parcel={parcel} title={lists.garments[parcel.code].title}/>
      }
    </ol>
    if circle.was_asked or not circle.is_locked {
      <Yeses number={number} circle={circle} parcels={@parcels}/>
    }
    <footer>
      if circle.stage() == :proposed {
        <button aria-label="Mark as asked: Loop {number}" on.click={commands.mark_asked([number])}>
          "Mark as asked"
        </button>
      }
      <LockButton number={number} is_locked={circle.is_locked}/>
      <Menu class="icon" aria-label="More for Loop {number}">
        view label() { <Icon name={icons.ellipsis}/> }
        <MenuItem on.click={copy_invitation(number, message_for(number, @parcels, lists))}>
          "Copy a message for its members"
        </MenuItem>
        if not circle.is_locked {
          for parcel in @parcels key parcel.code {
            <MenuItem on.click={commands.record_no(parcel)}>"{parcel.sender} said no"</MenuItem>
          }
        }
        if circle.stage() == :asked {
          <MenuItem on.click={commands.call_off(number)}>"Call it off"</MenuItem>
        }
      </Menu>
    </footer>
  </article>
}

view Trade(parcel: Parcel, title: Str) {
  <li>
    <span class="code">{parcel.code}</span>
    <div>
      <span>{title}</span>
      <small class="muted">"{parcel.sender} → {parcel.recipient}"</small>
    </div>
    <button
      class="ghost icon small"
      aria-label="Withdraw {parcel.code}"
      data-tip="Withdraw this garment"
      on.click={if not is_repeat(event) { commands.withdraw(parcel.code) }}
    >
      <Icon name={icons.scissors}/>
    </button>
  </li>
}

view Yeses(number: Int, circle: Circle, parcels: [Parcel]) {
  live count = circle.codes.size - circle.unanswered().size

  <div class="yeses" role="group" aria-label="Yeses to Loop {number}">
    <p class="muted">"Said yes: " <b class="tally">"{@count} of {circle.codes.size}"</b></p>
    for parcel in parcels key parcel.code {
      has_said_yes = circle.yeses.has(parcel.code)
      <button
        class="small"
        aria-label="{parcel.sender} said yes to Loop {number}"
        aria-pressed={has_said_yes}
        disabled={circle.is_locked}
        on.click={
          if is_repeat(event) { return }
          if has_said_yes { commands.take_back_yes(parcel) } else { commands.record_yes(parcel) }
        }
      >
        <Icon name={if has_said_yes { icons.circle_check } else { icons.circle }}/>
        {parcel.sender}
      </button>
    }
  </div>
}

view LockButton(number: Int, is_locked: Bool) {
  live verb = if is_locked { "Unlock" } else { "Lock" }

  <button
    class="lock"
    aria-label="{@verb} Loop {number}"
    on.click={
      if is_repeat(event) { return }
      if is_locked { commands.unlock(number) } else { commands.lock(number) }
    }
  >
    <Icon name={if is_locked { icons.lock_open } else { icons.lock }}/>
    {@verb}
  </button>
}

// This leaves out the addresses, which members don't need until the loop is confirmed.
fn message_for(number: Int, parcels: [Parcel], lists: Lists) -> Text {
  trades = parcels.map(parcel => {
    "- {parcel.sender} sends {parcel.code} ({lists.garments[parcel.code].title}) to {parcel.recipient}."
  })

  """
    You're in Loop {number} of this month's clothing swap:

    {trades.join("\n")}

    Please reply to confirm, and don't mail anything until you have your slip.
    """
}

action copy_invitation(number: Int, message: Text) {
  overlap if running

  if not await copy_message(message) { return }
  commands.mark_asked([number])

  // A search may have ended while the browser was copying.
  if not desk.swap.circles.has(number) {
    toasts.show("Loop {number} has just gone, so don't send its message.", kind: :error)
  }
}
