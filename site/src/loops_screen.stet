// The main screen, where the organizer searches for loops and locks them.
import icons { Icon }
import ./card { Card }
import ./desk
import ./market { max_circle_size }
import ./summary { locked_numbers, members_without_trade, traded_codes }

pub view LoopsScreen() {
  <div class="toolbar"><Figures/><SearchControls/></div>
  if desk.needs_search and not desk.search_again.running {
    <p class="alert warning">
      "Things have changed since the last search. Search again to look for new loops."
    </p>
  }
  <section class="cards" aria-label="Loops" tabindex="-1">
    for number, circle in desk.swap.circles {
      <Card number={number} circle={circle} lists={desk.swap.lists}/>
    }
    if desk.swap.circles.is_empty() {
      <p class="empty">
        "There are no loops yet. Allow longer ones, or ask members to accept a few more things."
      </p>
    }
  </section>
}

view Figures() {
  live members = desk.swap.lists.addresses.size
  live garments = desk.swap.lists.garments.count((code, _) => not desk.swap.withdrawn.has(code))

  <dl class="figures">
    <Figure
      label="Members trading"
      part={@members - members_without_trade(desk.swap).size}
      whole={@members}
    />
    <Figure label="Garments moving" part={traded_codes(desk.swap).size} whole={@garments}/>
    <Figure
      label="Loops locked"
      part={locked_numbers(desk.swap).size}
      whole={desk.swap.circles.size}
    />
  </dl>
}

view Figure(label: Str, part: Int, whole: Int) {
  <div><dt>{label}</dt><dd><b>"{part}"</b>" of {whole}"</dd></div>
}

view SearchControls() {
  <div class="row">
    <select aria-label="Longest loop" value={desk.longest} on.change={desk.set_longest(value)}>
      for size in 2..=max_circle_size {
        <option value="{size}">
          if size == 2 { "Pairs only" } else { "Up to {size} people a loop" }
        </option>
      }
    </select>
    <button class="primary" aria-busy={desk.search_again.running} on.click={desk.search_again()}>
      <Icon name={icons.refresh_cw}/>
      if desk.search_again.running { "Searching…" } else { "Search again" }
    </button>
  </div>
}
