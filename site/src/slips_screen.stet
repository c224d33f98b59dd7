// The mailing slips, one for each garment in a locked loop.
import icons { Icon }
import unicode
import widgets/combobox { MultiSelect, Option }
import ./desk
import ./lists { Lists }
import ./parcels { Parcel, to_mail }
import ./pictures { Picture }
import ./screens
import ./summary { locked_numbers }

pub view SlipsScreen() {
  var picked = List<Option>()
  live options = locked_numbers(desk.swap).map(option_for)

  // A loop that was picked may have been unlocked since.
  live chosen = @picked.filter(option => @options.has(option))
  live parcels = to_mail(desk.swap)
    .filter(parcel => @chosen.is_empty() or @chosen.has(option_for(parcel.circle_number)))
    .sorted_by(parcel => unicode.name_key(parcel.sender))

  if @options.is_empty() {
    <div class="empty">
      <h2>"Nothing to mail yet"</h2>
      <p>"Lock a loop once its members have confirmed it, and its slips will be here."</p>
      <button on.click={screens.show(:loops)}>"Go to the loops"</button>
    </div>
  } else {
    <div class="toolbar screen-only">
      <div class="picker">
        <MultiSelect
          aria-label="Loops to print"
          placeholder="Print only some loops…"
          chosen={@chosen}
          options={@options}
          on.change={@picked = value}
        />
      </div>
      <button class="primary" on.click={Window.print()}>
        <Icon name={icons.printer}/>
        "Print {@parcels.size.with_noun("slip", "slips")}"
      </button>
    </div>
    <Cautions parcels={@parcels} unlocked={desk.swap.circles.size - @options.size}/>
    <div class="slips">
      for parcel in @parcels key parcel.code { <Slip parcel={parcel} lists={desk.swap.lists}/> }
    </div>
  }
}

fn option_for(number: Int) -> Option { Option { value: "{number}", label: "Loop {number}" } }

view Cautions(parcels: [Parcel], unlocked: Int) {
  live unaddressed = desk.swap.lists.addresses.keys().filter(name => {
    desk.swap.lists.addresses[name].is_empty() and parcels.any(parcel => parcel.recipient == name)
  })

  if not @unaddressed.is_empty() {
    <p class="alert warning screen-only">
      "There's no address for {@unaddressed.join(", ")}. Add an “Address:” line to the lists, or write it in by hand."
    </p>
  }
  if unlocked > 0 {
    <p class="muted screen-only">
      "This leaves out {unlocked.with_noun("loop that isn't", "loops that aren't")} locked."
    </p>
  }
}

view Slip(parcel: Parcel, lists: Lists) {
  live sent = lists.garments[parcel.code]
  live received = lists.garments[parcel.in_return]

  <article class="slip" aria-label="Slip for {parcel.code}">
    <Address label="From" name={parcel.sender} lists={lists} class="from"/>
    <div class="stamp"><Picture title={@sent.title}/>"Loop {parcel.circle_number}"</div>
    <Address label="To" name={parcel.recipient} lists={lists} class="to"/>
    <footer>
      <p><b>"Enclose {parcel.code}: {@sent.title}"</b></p>
      <p>
        "In return, the sender gets {parcel.in_return} ({@received.title}) from {@received.owner}."
      </p>
    </footer>
  </article>
}

view Address(label: Str, name: Str, lists: Lists, ...div) {
  live address = lists.addresses[name]

  <div ...>
    <small>{label}</small>
    <strong>{name}</strong>
    <p class="address" class.blank={@address.is_empty()}>{@address}</p>
  </div>
}
