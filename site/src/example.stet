// The made-up swap that a first visit shows.
import ./reading { read_lists }
import ./search { search }
import ./swap { Swap }
import ./wardrobe { kind_of }

const example_text: Str = embed "example.txt"

pub const example_swap = searched_example()

fn searched_example() -> Swap {
  var swap = Swap(read_lists(example_text).lists)
  swap.set_proposals(search(swap, 4, 0))
  swap
}

expect read_lists(example_text).problems.is_empty()
expect example_swap.lists.garments.all((_, garment) => kind_of(garment.title) != :other)
