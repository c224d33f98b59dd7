// The main screen, where the organizer searches for loops and locks them.
import icons { Icon }
import unicode
import widgets/combobox { Combobox }
import ./card { Card }
import ./commands
import ./desk
import ./hoop { Hoop }
import ./labels { labels_for }
import ./market { max_circle_size }
import ./no_trade { NoTrade }
import ./screens
import ./searching
import ./summary { locked_numbers, members_without_trade, numbers_at, numbers_with, traded_codes }

var query = ""
live labels = labels_for(desk.swap.lists.addresses.keys())
live chosen = if desk.swap.lists.addresses.has(@query) { some(@query) } else { none }

pub view LoopsScreen() {
  if desk.swap.lists.garments.is_empty() {
    <div class="empty">
      <h2>"No garments yet"</h2>
      <button on.click={screens.show(:lists)}>"Paste the members' lists"</button>
    </div>
  } else {
    <Results/>
  }
}

view Results() {
  <div class="toolbar"><Figures/><SearchControls/></div>
  if desk.needs_search and not searching.run.running {
    <p class="alert warning">
      "Things have changed since the last search. Search again to look for new loops."
    </p>
  }
  <div class="workbench">
    <Cards/>
    <aside class="stack"><Overview/><NoTrade swap={desk.swap} chosen={@chosen}/></aside>
  </div>
}

view Cards() {
  live numbers = if @chosen is some(name) {
    numbers_with(desk.swap, name)
  } else {
    desk.swap.circles.keys()
  }

  <section class="cards" aria-label="Loops" tabindex="-1">
    if @chosen is some(name) {
      <p class="filter row">
        <span>"{name} is in {@numbers.size.with_noun("loop", "loops")}."</span>
        <button class="link" on.click={@query = ""}>"Show everyone's"</button>
      </p>
    } else if @numbers.is_empty() {
      <p class="empty">
        if desk.needs_search {
          "There are no loops yet."
        } else {
          "No loops were found. Allow longer ones, or ask members to accept a few more things."
        }
      </p>
    }
    for number in @numbers {
      <Card
        number={number}
        circle={desk.swap.circles[number]}
        lists={desk.swap.lists}
        labels={@labels}
      />
    }
  </section>
}

view Overview() {
  <section class="panel stack">
    <h2>"The whole swap"</h2>
    <Hoop
      swap={desk.swap}
      labels={@labels}
      chosen={@chosen}
      on.choose={@query = if @query == value { "" } else { value }}
    />
    <p class="legend muted">
      "Blue threads are asked, and solid ones are locked. Hollow pins have no trade."
    </p>
  </section>
}

view MemberFinder() {
  live matches = desk.swap.lists.addresses.keys()
    .filter(name => unicode.name_key(name).contains(unicode.name_key(@query)))

  <div>
    <Combobox
      aria-label="Find a member"
      placeholder="Find a member's loops…"
      text={@query}
      options={@matches}
      mode={:auto_highlight}
      on.input={@query = value}
      on.pick={@query = value}
    >
      view row(name) { {name} }
    </Combobox>
  </div>
}

view Figures() {
  live members = desk.swap.lists.addresses.size
  live garments = desk.swap.lists.garments.count((code, _) => not desk.swap.withdrawn.has(code))

  <dl class="figures">
    <Figure
      label="Members trading"
      part={@members - members_without_trade(desk.swap).size}
      whole={@members}
    />
    <Figure label="Garments moving" part={traded_codes(desk.swap).size} whole={@garments}/>
    <Figure
      label="Loops locked"
      part={locked_numbers(desk.swap).size}
      whole={desk.swap.circles.size}
    />
  </dl>
}

view Figure(label: Str, part: Int, whole: Int) {
  <div><dt>{label}</dt><dd><b>"{part}"</b>" of {whole}"</dd></div>
}

view SearchControls() {
  live proposed = numbers_at(desk.swap, :proposed)

  <div class="row">
    <MemberFinder/>
    <select aria-label="Longest loop" value={desk.longest} on.change={commands.set_longest(value)}>
      for size in 2..=max_circle_size {
        <option value="{size}">
          if size == 2 { "Pairs only" } else { "Up to {size} people a loop" }
        </option>
      }
    </select>
    <button disabled={@proposed.is_empty()} on.click={commands.mark_asked(@proposed)}>
      "Mark all as asked"
    </button>
    <button class="primary" aria-busy={searching.run.running} on.click={commands.search_again()}>
      <Icon name={icons.refresh_cw}/>
      if searching.run.running { "Searching…" } else { "Search again" }
    </button>
  </div>
}
