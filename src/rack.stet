// The donations for one part of the body, and who is to get which. A person is known here by their
// position in the list of requests.
import random
import ./clothing { Garment, Part, max_warmth }
import ./layering { Choice, Gifts, Offer }
import ./plan { Layers, Piece, Request }
import ./sorting { Label }
import ./wearer { Need }

// Donations that are alike. Each holder gets the one at their own position.
pub type Lot {
  pub readonly label: Label,
  pub readonly ids: List<Int>,
  pub readonly price: Int = 0,
  pub readonly position: Size,
  pub readonly holders: Set<Size> = Set(),
  pub readonly is_stuck: Bool = false,  // None of its holders could be moved to something else.
}

// It's negative while the lot is oversold.
pub fn Lot.spare(self) -> Int { @ids.size - @holders.size }

// What one person asks of a rack.
pub data Demand {
  need: Need,
  owned: List<Garment>,
  returned: List<Int>,  // Only those that have a lot to themselves.
  gifts: Gifts = 0,     // Only the appeal counts on gifts.
}

// The lots are in order of size.
pub type Rack {
  pub readonly lots: List<Lot>,
  pub readonly demands: List<Demand>,
  choices: List<Choice?>,
}

pub fn Rack.new(part: Part, requests: [Request], sorted: Map<Label, List<Int>>) -> Rack {
  by_size = sorted.keys()
    .filter(label => label.garment.kind.part == part)
    .sorted_by(label => label.garment.size)
  lots = List.filled_by(by_size.size, position => {
    Lot { label: by_size[position], ids: sorted[by_size[position]], position }
  })

  set_apart = Set.of(by_size.filter_map(label => label.returned_id))
  demands = requests.map(request => {
    need = request.wearer.need(part)
    owned = (request.wearer.owns + request.received).filter(garment => need.fits(garment))
    Demand { need, owned, returned: request.returned.filter(id => set_apart.has(id)) }
  })

  Rack { lots, demands, choices: List.filled(requests.size, none) }
}

pub fn Rack.spare_for(self, people: [Size]) -> Rack {
  var lots = List<Lot>()
  for lot in @lots {
    if lot.spare() <= 0 { continue }
    lots.push(Lot { label: lot.label, ids: lot.ids[lot.holders.size..], position: lots.size })
  }

  demands = people.map(person => @demands[person])
  Rack { lots, demands, choices: List.filled(people.size, none) }
}

// What it costs to give a garment away. Fewer, closer and lighter garments leave more for others.
pub fn waste(need: Need, garment: Garment) -> Int {
  24 + 12 * (garment.size - need.size) / need.part.step + 6 * garment.warmth
}

fn Rack.lots_that_fit(self, need: Need) -> [Lot] {
  start = @lots.partition_point(lot => lot.label.garment.size < need.size)
  end = @lots.partition_point(lot => lot.label.garment.size <= need.largest)
  @lots[start..end]
}

fn Demand.own_offers(self) -> List<Offer> {
  @owned.map(garment => Offer { garment, lot: none, cost: 0 })
}

// The lots have to fit.
fn Demand.add_offers(self, edit offers: List<Offer>, lots: [Lot], cost_of: fn(Need, Lot) -> Int?) {
  offers.reserve(lots.size)
  for lot in lots {
    if lot.label.garment.warmth + max_warmth < @need.warmth { continue }
    if lot.label.is_open_to(@returned) and cost_of(@need, lot) is some(cost) {
      offers.push(Offer { garment: lot.label.garment, lot: lot.position, cost })
    }
  }
}

// Returns what the person owns and the lots that fit them and are open to them, apart from those
// that have no cost, or are too light even with the warmest layer.
pub fn Rack.offers(self, person: Size, cost_of: fn(Need, Lot) -> Int?) -> List<Offer> {
  demand = @demands[person]
  var offers = demand.own_offers()
  demand.add_offers(edit offers, @lots_that_fit(demand.need), cost_of)
  offers
}

// Returns what the person owns, the garments that are spare, and those that `giver` holds.
pub fn Rack.offers_with(self, person: Size, giver: Size) -> List<Offer> {
  held = @held_by(giver)
  @offers(person, (need, lot) => {
    if lot.spare() > 0 or held.has(lot.position) { waste(need, lot.label.garment) } else { none }
  })
}

pub fn Rack.cheapest(self, person: Size, cost_of: fn(Need, Lot) -> Int?) -> Choice? {
  layering.cheapest_with(@gifts(person), @need(person), @offers(person, cost_of))
}

// About `size` of the lots that fit someone, along with those of their `last` choice. They're drawn
// at random, since at even steps, two lots that make a good pair might never be seen together.
pub data Sample { size: Int, seed: u64, last: Choice? }

// It's quicker to draw neighbors together.
const lots_per_run = 10

// Like `cheapest`, but only asks the cost of the lots in the sample.
pub fn Rack.cheapest_in(
  self,
  sample: Sample,
  person: Size,
  cost_of: fn(Need, Lot) -> Int?,
) -> Choice? {
  demand = @demands[person]
  fitting = @lots_that_fit(demand.need)
  if fitting.size <= sample.size { return @cheapest(person, cost_of) }

  var offers = demand.own_offers(), rng = random.new(sample.seed)
  for run in fitting.chunks(lots_per_run) {
    if rng.below(fitting.size) < sample.size { demand.add_offers(edit offers, run, cost_of) }
  }

  for at in sample.last.map(choice => choice.lots()) else [] {
    demand.add_offers(edit offers, @lots[at..at + 1], cost_of)
  }

  layering.cheapest_with(demand.gifts, demand.need, offers)
}

pub fn Rack.set_choice(edit self, person: Size, choice: Choice?) {
  if replace(edit @choices[person], choice) is some(last) {
    for lot in last.lots() { @lots[lot].holders.swap_remove(person) }
  }

  if choice is some(next) {
    for lot in next.lots() { @lots[lot].holders.add(person) }
  }
}

pub fn Rack.mark_stuck(edit self, lot: Size) { @lots[lot].is_stuck = true }

pub fn Rack.add_gift(edit self, person: Size) { @demands[person].gifts += 1 }

pub fn Rack.gifts(self, person: Size) -> Gifts { @demands[person].gifts }

pub fn Rack.held_by(self, person: Size) -> List<Size> {
  @choices[person].map(choice => choice.lots()) else []
}

pub fn Rack.closed_to(self, person: Size) -> List<Size> {
  @lots.filter_map(lot => {
    if lot.label.is_open_to(@demands[person].returned) { none } else { lot.position }
  })
}

pub fn Rack.need(self, person: Size) -> Need { @demands[person].need }

pub fn Rack.choice(self, person: Size) -> Choice? { @choices[person] }

pub fn Rack.dressed_count(self) -> Int { @choices.count(choice => choice is not none) }

pub fn Rack.is_oversold(self, person: Size) -> Bool {
  @choices[person] is some(choice) and choice.lots().any(lot => @lots[lot].spare() < 0)
}

pub fn Rack.set_prices(edit self, price_of: fn(Lot) -> Int) {
  for edit lot in @lots { lot.price = price_of(lot) }
}

// Settles which donation each holder gets. It has to come after the last choice, and before
// `piece`.
pub fn Rack.hand_out(edit self, requests: [Request]) {
  for edit lot in @lots { sorting.trade(edit lot.ids, lot.holders.keys(), requests) }
}

pub fn Rack.piece(self, person: Size, offer: Offer) -> Piece {
  donation_id = offer.lot.map(at => {
    @lots[at].ids[@lots[at].holders.position(person) else panic("a choice's lots are held")]
  })

  Piece { garment: offer.garment, donation_id }
}

pub fn Rack.layers(self, person: Size) -> Layers? {
  Choice { outer, under } = try @choices[person]
  Layers { outer: @piece(person, outer), under: under.map(offer => @piece(person, offer)) }
}
