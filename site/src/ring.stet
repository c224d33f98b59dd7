// One loop drawn as a ring. Each garment sits by its owner's name, and travels one place clockwise.
import ./geometry { on_circle }
import ./labels { Label }
import ./lists { Garment }
import ./pictures { Shape }

const radius = 78.0
const line_height = 15.0

pub view Ring(garments: [Garment], labels: Map<Text, Label>, is_locked: Bool) {
  live step = 360.0 / F64(garments.size)
  live disc = if garments.size <= 4 { 32.0 } else { 25.0 }

  // This is how many degrees a thread leaves free for the disc at each of its ends.
  live gap = ((@disc + 5.0) / radius).to_degrees()

  <svg class="ring" class.locked={is_locked} viewBox="-172 -112 344 246" aria-hidden="true">
    for place, garment in garments key place {
      // The first trade goes over the top, from left to right.
      angle = (F64(place) - 0.5) * @step - 90.0
      <Thread from={angle + @gap} to={angle + @step - @gap}/>
      <Stop garment={garment} name={labels[garment.owner]} angle={angle} disc={@disc}/>
    }
    if is_locked {
      <path class="padlock" d="M-7 -3V-8A7 7 0 0 1 7 -8V-3M-11 -3H11V14H-11ZM0 3V8"/>
    }
  </svg>
}

view Thread(from: F64, to: F64) {
  live tip = on_circle(radius, to).svg()

  <path class="thread" d="M{on_circle(radius, from).svg()}A{radius} {radius} 0 0 1 {@tip}"/>
  <path class="arrow" d="M-7 -5L0 0L-7 5" transform="translate({@tip}) rotate({to + 87.0})"/>
}

view Stop(garment: Garment, name: Label, angle: F64, disc: F64) {
  live label = on_circle(disc + 8.0, angle)

  // A second line makes a name grow away from its disc.
  live lift = if name.tag.is_empty() {
    0.0
  } else {
    line_height * (1.0 - on_circle(1.0, angle).y) / 2.0
  }

  <g class="stop" transform="translate({on_circle(radius, angle).svg()})">
    <circle r={disc}/>
    <g transform="scale({disc / 31.0}) translate(-24 -24)"><Shape title={garment.title}/></g>
    <text x={@label.x} y={@label.y * 1.1 + 4.0 - @lift} text-anchor={@label.outward_anchor()}>
      {name.first}
      if not name.tag.is_empty() {
        " " <tspan x={@label.x} dy={line_height}>{name.tag}</tspan>
      }
    </text>
  </g>
}
