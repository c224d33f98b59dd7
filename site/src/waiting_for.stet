// Who owes an answer, and to which circles.
import unicode
import ./parcels { Parcel, parcels_of }
import ./swap { Swap }

// The parcels are those that the member would send, one for each circle that lacks their answer.
pub data WaitingFor { member: Text, parcels: List<Parcel> }

// Returns the members in order of name.
pub fn members_to_wait_for(swap: Swap) -> List<WaitingFor> {
  var by_member = Map<Text, List<Parcel>>()
  for number, circle in swap.circles {
    if circle.stage() != :asked { continue }
    for parcel in parcels_of(swap.lists, number, circle.codes) {
      if not circle.yeses.has(parcel.code) {
        by_member.get_or_insert(parcel.sender, []).push(parcel)
      }
    }
  }

  // Taking the accents apart from their letters puts Émile among the E's, and not after Zoe.
  by_member
    .map((member, parcels) => WaitingFor { member, parcels })
    .sorted_by(entry => unicode.nfd(unicode.name_key(entry.member)))
}
