// The panel "No trade yet", which says why each of those members has none, and gives them hints.
import ./clicks { is_repeat }
import ./commands
import ./pictures { Picture }
import ./standing { Standing, hint_for, standings }
import ./summary { members_without_trade }
import ./swap { Swap }

const first_shown = 6

pub view NoTrade(swap: Swap, chosen: Text?) {
  var shows_all = false
  live names = members_without_trade(swap).sorted_by(name => chosen != name)
  live shown = if @shows_all { @names.size } else { min(@names.size, first_shown) }
  live standing_of = standings(swap)

  <section class="panel stack" id="no-trade" tabindex="-1">
    <h2>
      if @names.is_empty() { "Everyone has a trade" } else { "No trade yet" }
    </h2>
    for name in @names[..@shown] {
      <Member name={name} swap={swap} standing_of={@standing_of}/>
    }
    if @shown < @names.size {
      <button on.click={@shows_all = true}>"Show all {@names.size}"</button>
    }
  </section>
}

view Member(name: Str, swap: Swap, standing_of: Map<Text, Standing>) {
  live codes = swap.lists.garments.keys().filter(code => swap.lists.garments[code].owner == name)

  <div class="member">
    <h3>{name}</h3>
    if @codes.is_empty() { <small class="muted">"Has listed no garments"</small> }
    for code in @codes {
      title = swap.lists.garments[code].title
      <div class="garment">
        <Picture title={title}/>
        <div>
          <span>"{code}: {title}"</span>
          <small class="muted">{standing_of[code].explain()}</small>
          if hint_for(code, swap) is some(hinted) {
            other = swap.lists.garments[hinted]
            <small class="hint">
              "Ask about {hinted} ({other.title}), which {other.owner} would give for it."
            </small>
            <button
              class="small"
              aria-label="{name} would take it: {hinted} for {code}"
              on.click={if not is_repeat(event) { commands.take_up_hint(code, hinted) }}
            >
              "{name} would take it"
            </button>
          }
        </div>
      </div>
    }
  </div>
}
