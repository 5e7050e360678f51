// Gathers what a rack can offer a person, for layering.stet to choose from. A caller says what each
// lot costs, and gives none for a lot that isn't to be offered.
import ./clothing { Garment, max_warmth }
import ./layering { Choice, Offer }
import ./rack { Demand, Lot, Rack }
import ./wearer { Need }

// So one more garment wastes as much as two sizes too large, or four more points of warmth.
const waste_per_garment = 24
const waste_per_size_up = 12
const waste_per_warmth = 6

// What it costs to give a garment away. Fewer, closer and lighter garments leave more for others.
pub fn waste(need: Need, garment: Garment) -> Int {
  waste_per_garment
    + waste_per_size_up * (garment.size - need.size) / need.part.step
    + waste_per_warmth * garment.warmth
}

pub fn owned(demand: Demand) -> List<Offer> {
  demand.owned.map(garment => Offer { garment, lot: none, cost: 0 })
}

// The lots have to fit. It leaves out those that are closed to the person, or are too light even
// with the warmest layer.
pub fn add_lots(
  edit offers: List<Offer>,
  demand: Demand,
  lots: [Lot],
  cost_of: fn(Need, Lot) -> Int?,
) {
  offers.reserve(lots.size)
  for lot in lots {
    if lot.label.garment.warmth + max_warmth < demand.need.warmth { continue }
    if lot.label.is_open_to(demand.returned) and cost_of(demand.need, lot) is some(cost) {
      offers.push(Offer { garment: lot.label.garment, lot: lot.position, cost })
    }
  }
}

// Returns what the person owns, and what all the lots that fit them can offer.
pub fn all_offers(rack: Rack, person: Size, cost_of: fn(Need, Lot) -> Int?) -> List<Offer> {
  demand = rack.demands[person]
  var offers = owned(demand)
  add_lots(edit offers, demand, rack.lots_that_fit(demand.need), cost_of)
  offers
}

// Returns what the person owns, the garments that are spare, and those that `giver` holds.
pub fn spare_or_held(rack: Rack, person: Size, giver: Size) -> List<Offer> {
  held = rack.held_by(giver)
  all_offers(rack, person, (need, lot) => {
    if lot.spare() > 0 or held.has(lot.position) { waste(need, lot.label.garment) } else { none }
  })
}

pub fn cheapest_of_all(rack: Rack, person: Size, cost_of: fn(Need, Lot) -> Int?) -> Choice? {
  layering.cheapest_with(rack.gifts(person), rack.need(person), all_offers(rack, person, cost_of))
}
