// The organizer's leave to dissolve locked loops. No other file can make a Consent that names one.
import widgets/dialog
import ./swap { Circle, Swap }

// A change to an address on one locked circle's slips. `to` is empty if the address is removed.
pub data Move { circle_number: Int, member: Text, from: Text, to: Text }

// These are as they were when she was asked. Another tab may change them meanwhile.
pub type Consent { pub readonly circles: Map<Int, Circle>, pub readonly moves: List<Move> = [] }

pub const no_consent = Consent { circles: Map() }

// Asks a question about the circles with these numbers. Returns none unless she says yes.
pub fn ask(swap: Swap, numbers: [Int], title: Str, detail: Str, accept: Str) -> Consent? {
  claim if result is some(consent) {
    every number, circle in consent.circles {
      numbers.has(number) and swap.circles.get(number) == circle
    }
  }

  var circles = copy swap.circles
  circles.retain((number, _) => numbers.has(number))
  is_sure = await dialog.confirm(title, detail: detail, accept: accept, is_destructive: true)
  if is_sure { Consent { circles } } else { none }
}

// Whether she agreed to lose each locked circle that's in `before` and not in `after`.
pub fn Consent.covers(self, before: Swap, after: Swap) -> Bool {
  before.circles.all((number, circle) => {
    not circle.is_locked
      or after.circles.get(number)?.codes == circle.codes
      or @circles.get(number) == circle
  })
}
