// The whole swap as an embroidery hoop, with a pin for each member and a thread for each garment
// that moves.
import unicode
import ./geometry { Point, on_circle }
import ./labels { Label }
import ./parcels { Parcel, parcels_of }
import ./summary { members_without_trade }
import ./swap { Swap }

const pin_radius = 92.0
const label_radius = 114.0
const max_labels = 56  // Any more names than this would overlap.

pub view Hoop(swap: Swap, labels: Map<Text, Label>, chosen: Text?, on.choose: Text) {
  live angles = angles_of(swap.lists.addresses.keys())
  live without_trade = Set.of(members_without_trade(swap))

  <svg
    class="hoop"
    class.crowded={@angles.size > max_labels}
    viewBox={if @angles.size > max_labels { "-122 -122 244 244" } else { "-160 -160 320 320" }}
    role="img"
    aria-label="Every trade, as a thread between two members"
  >
    <circle class="frame" r="104"/>
    for number, circle in swap.circles {
      parcels = parcels_of(swap.lists, number, circle.codes)
      <g
        class="threads"
        class.asked={circle.stage() == :asked}
        class.locked={circle.is_locked}
        class.faint={chosen is some(name) and not parcels.any(parcel => parcel.sender == name)}
      >
        for parcel in parcels key parcel.code { <path d={thread_for(parcel, @angles)}/> }
      </g>
    }
    // A pin is a shortcut for the pointer. The field that finds a member does the same by keyboard.
    for name, angle in @angles {
      <g
        role="presentation"
        class="pin"
        class.no-trade={@without_trade.has(name)}
        class.chosen={chosen == name}
        data-tip={name}
        on.click={on.choose(name)}
      >
        <circle
          transform="translate({on_circle(pin_radius, angle).svg()})"
          r={min(5.0, 220.0 / F64(@angles.size))}
        />
        if @angles.size <= max_labels { <Spoke name={labels[name].text()} angle={angle}/> }
      </g>
    }
  </svg>
}

// Names run outward like spokes, and those on the left are turned over to stay upright. A long
// one is smaller, so that it stays in the panel.
view Spoke(name: Str, angle: F64) {
  live is_left = angle > 90.0

  <text
    transform="translate({on_circle(label_radius, angle).svg()}) rotate({if @is_left { angle - 180.0 } else { angle }})"
    text-anchor={if @is_left { "end" } else { "start" }}
    y="4"
    font-size={13.0 * min(1.0, 8.0 / F64(unicode.display_width(name)))}
  >
    {name}
  </text>
}

fn angles_of(names: [Text]) -> Map<Text, F64> {
  var angles = Map<Text, F64>()
  for place, name in names {
    angles[name] = 360.0 * (F64(place) + 0.5) / F64(names.size) - 90.0
  }

  angles
}

// A thread bows toward the center, and a little to one side, so that a pair's two threads both
// show.
fn thread_for(parcel: Parcel, angles: Map<Text, F64>) -> Text {
  from = on_circle(pin_radius, angles[parcel.sender])
  to = on_circle(pin_radius, angles[parcel.recipient])
  bend = Point {
    x: (from.x + to.x) * 0.3 + (to.y - from.y) * 0.08,
    y: (from.y + to.y) * 0.3 - (to.x - from.x) * 0.08,
  }

  "M{from.svg()}Q{bend.svg()} {to.svg()}"
}
