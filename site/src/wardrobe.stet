// Guesses what a garment looks like from the words in its title, so that it can have a picture.
import unicode

pub type Kind =
  | coat
  | jacket
  | sweater
  | shirt
  | dress
  | skirt
  | trousers
  | shorts
  | boots
  | shoes
  | hat
  | beanie
  | scarf
  | bag
  | other

table nouns_for(kind: Kind) -> Str {
  :coat     => "coat raincoat overcoat peacoat parka trench anorak robe"
  :jacket   => "jacket blazer bomber windbreaker vest waistcoat suit"
  :sweater  => "sweater jumper cardigan hoodie pullover sweatshirt fleece turtleneck"
  :shirt    => "shirt tee blouse top polo tank tunic jersey"
  :dress    => "dress sundress gown frock jumpsuit"
  :skirt    => "skirt kilt"
  :trousers => "trousers pants jeans chinos leggings slacks joggers overalls dungarees"
  :shorts   => "shorts trunks"
  :boots    => "boots wellies"
  :shoes    => "shoes sneakers trainers loafers heels flats sandals clogs brogues"
  :hat      => "hat fedora"
  :beanie   => "beanie cap beret"
  :scarf    => "scarf shawl"
  :bag      => "bag tote satchel purse handbag backpack clutch"
  :other    => ""
}

pub table Dye | color: Literal | words: Str {
  undyed      | "#cfc3b0"      | ""
  black       | "#4a474f"      | "black"
  charcoal    | "#6b6d75"      | "charcoal"
  gray        | "#a6a8ad"      | "gray grey silver"
  white       | "#ffffff"      | "white"
  cream       | "#f3e6c8"      | "cream ivory beige oatmeal"
  camel       | "#cfa068"      | "camel tan khaki straw"
  brown       | "#96623f"      | "brown chocolate"
  rust        | "#c2633a"      | "rust copper"
  red         | "#d6473f"      | "red scarlet"
  burgundy    | "#96384f"      | "burgundy maroon wine"
  coral       | "#f58b73"      | "coral peach"
  pink        | "#f2a7bb"      | "pink rose blush"
  orange      | "#ef8d35"      | "orange"
  yellow      | "#f2c53d"      | "yellow mustard gold"
  olive       | "#8b9150"      | "olive"
  sage        | "#a5c0a0"      | "sage mint"
  green       | "#4f9a68"      | "green emerald"
  teal        | "#35989b"      | "teal turquoise"
  blue        | "#6596cf"      | "blue denim"
  navy        | "#42588c"      | "navy indigo"
  lilac       | "#c1a9e0"      | "lilac lavender"
  purple      | "#8d5a9e"      | "purple plum violet"
}

// The last noun before any comma decides, so a "shirt dress, worn with boots" is a dress.
pub fn kind_of(title: Str) -> Kind {
  kinds = words_of(title.cut(',').0)
    .filter_map(word => Kind.all.first_where(kind => has_word(nouns_for(kind), word)))
  kinds.last() else :other
}

pub fn dye_of(title: Str) -> Dye {
  dyes = words_of(title).filter_map(word => Dye.all.first_where(dye => has_word(dye.words, word)))
  dyes.first() else :undyed
}

fn words_of(title: Str) -> List<Text> {
  unicode.split_where(title, c => not unicode.is_letter(c)).map(word => word.lower_ascii())
}

fn has_word(words: Str, word: Str) -> Bool { words.words().any(other => other == word) }

expect kind_of("Shirt DRESS, worn with boots") == :dress
expect kind_of("T-shirt") == :shirt and kind_of("That thing") == :other
expect dye_of("Black denim jacket") == :black and dye_of("Tiered skirt") == :undyed
