import ./clothing { Kind, Part, Warmth }
import ./wearer { RequiredWarmth }

type Small = Int where 0 <= it <= 12

data Drawn { is_outerwear: Bool, sizes_up: Small, warmth: Warmth, cost: Small }

fn Drawn.offer(self, part: Part) -> Offer {
  kind = Kind.all.first_where(kind => kind.part == part and kind.is_outerwear == @is_outerwear)
    else panic("each part has both kinds")
  garment = Garment { kind, size: part.smallest + @sizes_up, warmth: @warmth }
  Offer { garment, lot: none, cost: @cost }
}

test "it's as cheap as trying every pair" (part: Part, warmth: RequiredWarmth, drawn: List<Drawn>) {
  need = Need { part, size: part.smallest + 1, largest: part.smallest + 11, warmth }
  offers = drawn.map(one => one.offer(part))

  var valid = List<Choice>()
  for outer in offers {
    if need.is_met_by(outer.garment) { valid.push(Choice { outer, under: none }) }
    for under in offers {
      if need.is_met_by(outer.garment, under.garment) { valid.push(Choice { outer, under }) }
    }
  }

  found = cheapest(need, offers)
  expect found.map(choice => choice.cost()) == valid.map(choice => choice.cost()).min()
  if found is some(choice) { expect valid.has(choice) }
}

test "the best partners go with any garment that another would" (
  part: Part,
  warmth: RequiredWarmth,
  drawn: List<Drawn>,
  other: Drawn,
) {
  need = Need { part, size: part.smallest, largest: part.largest, warmth }
  (offers, given) = (drawn.map(one => one.offer(part)), other.offer(part).garment)
  expect best_partners(offers).any(partner => are_layers(need, given, partner))
    == offers.any(offer => are_layers(need, given, offer.garment))
}

fn are_layers(need: Need, one: Garment, other: Garment) -> Bool {
  need.is_met_by(one, other) or need.is_met_by(other, one)
}
