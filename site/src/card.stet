// One loop's card, with its ring and who sends what to whom.
import icons { Icon }
import ./desk
import ./lists { Lists }
import ./parcels { parcels_of }
import ./ring { Ring }
import ./swap { Circle }

pub view Card(number: Int, circle: Circle, lists: Lists) {
  <article
    class="loop panel"
    class.locked={circle.is_locked}
    id="loop-{number}"
    aria-label="Loop {number}"
  >
    <header>
      <h3>"Loop {number}"</h3>
      <span class="state">
        if circle.is_locked { "Locked" } else { "Proposed" }
      </span>
    </header>
    <Ring garments={circle.codes.map(code => lists.garments[code])} is_locked={circle.is_locked}/>
    <ol>
      for parcel in parcels_of(lists, number, circle.codes) key parcel.code {
        <li>
          <span class="code">{parcel.code}</span>
          <div>
            <span>{lists.garments[parcel.code].title}</span>
            <small class="muted">"{parcel.sender} → {parcel.recipient}"</small>
          </div>
          <button
            class="ghost icon small"
            aria-label="Withdraw {parcel.code}"
            data-tip="Withdraw this garment"
            on.click={desk.withdraw(parcel.code)}
          >
            <Icon name={icons.scissors}/>
          </button>
        </li>
      }
    </ol>
    <footer><LockButton number={number} is_locked={circle.is_locked}/></footer>
  </article>
}

view LockButton(number: Int, is_locked: Bool) {
  live verb = if is_locked { "Unlock" } else { "Lock" }

  <button
    class="lock"
    aria-label="{@verb} Loop {number}"
    on.click={if is_locked { desk.unlock(number) } else { desk.lock(number) }}
  >
    <Icon name={if is_locked { icons.lock_open } else { icons.lock }}/>
    {@verb}
  </button>
}
