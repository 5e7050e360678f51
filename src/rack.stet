// The donations for one part of the body, and who is to get which. A person is known here by their
// position in the list of requests.
import ./clothing { Garment, Part }
import ./layering { Choice, Gifts, Offer }
import ./plan { Layers, Piece, Request }
import ./sorting { Label }
import ./wearer { Need }

// Donations that are alike. Each holder gets the one at their own position.
pub type Lot {
  pub readonly label: Label,
  pub readonly ids: List<Int>,
  pub readonly price: Int = 0,
  pub readonly position: Size,
  pub readonly holders: Set<Size> = Set(),
  pub readonly is_stuck: Bool = false,  // None of its holders could be moved to something else.
}

// It's negative while the lot is oversold.
pub fn Lot.spare(self) -> Int { @ids.size - @holders.size }

// What one person asks of a rack.
pub data Demand {
  need: Need,
  owned: List<Garment>,
  returned: List<Int>,  // Only those that have a lot to themselves.
  gifts: Gifts = 0,     // Only the appeal counts on gifts.
}

// The lots are in order of size.
pub type Rack {
  pub readonly lots: List<Lot>,
  pub readonly demands: List<Demand>,
  choices: List<Choice?>,
}

pub fn Rack.new(part: Part, requests: [Request], sorted: Map<Label, List<Int>>) -> Rack {
  by_size = sorted.keys()
    .filter(label => label.garment.kind.part == part)
    .sorted_by(label => label.garment.size)
  lots = List.filled_by(by_size.size, position => {
    Lot { label: by_size[position], ids: sorted[by_size[position]], position }
  })

  set_apart = Set.of(by_size.filter_map(label => label.returned_id))
  demands = requests.map(request => {
    need = request.wearer.need(part)
    owned = (request.wearer.owns + request.received).filter(garment => need.fits(garment))
    Demand { need, owned, returned: request.returned.filter(id => set_apart.has(id)) }
  })

  Rack { lots, demands, choices: List.filled(requests.size, none) }
}

pub fn Rack.spare_for(self, people: [Size]) -> Rack {
  var lots = List<Lot>()
  for lot in @lots {
    if lot.spare() <= 0 { continue }
    lots.push(Lot { label: lot.label, ids: lot.ids[lot.holders.size..], position: lots.size })
  }

  demands = people.map(person => @demands[person])
  Rack { lots, demands, choices: List.filled(people.size, none) }
}

pub fn Rack.lots_that_fit(self, need: Need) -> [Lot] {
  start = @lots.partition_point(lot => lot.label.garment.size < need.size)
  end = @lots.partition_point(lot => lot.label.garment.size <= need.largest)
  @lots[start..end]
}

pub fn Rack.set_choice(edit self, person: Size, choice: Choice?) {
  if replace(edit @choices[person], choice) is some(last) {
    for lot in last.lots() { @lots[lot].holders.swap_remove(person) }
  }

  if choice is some(next) {
    for lot in next.lots() { @lots[lot].holders.add(person) }
  }
}

pub fn Rack.mark_stuck(edit self, lot: Size) { @lots[lot].is_stuck = true }

pub fn Rack.add_gift(edit self, person: Size) { @demands[person].gifts += 1 }

pub fn Rack.gifts(self, person: Size) -> Gifts { @demands[person].gifts }

pub fn Rack.held_by(self, person: Size) -> List<Size> {
  @choices[person].map(choice => choice.lots()) else []
}

pub fn Rack.closed_to(self, person: Size) -> List<Size> {
  @lots.filter_map(lot => {
    if lot.label.is_open_to(@demands[person].returned) { none } else { lot.position }
  })
}

pub fn Rack.need(self, person: Size) -> Need { @demands[person].need }

pub fn Rack.choice(self, person: Size) -> Choice? { @choices[person] }

pub fn Rack.dressed_count(self) -> Int { @choices.count(choice => choice is not none) }

pub fn Rack.is_oversold(self, person: Size) -> Bool {
  @choices[person] is some(choice) and choice.lots().any(lot => @lots[lot].spare() < 0)
}

pub fn Rack.set_prices(edit self, price_of: fn(Lot) -> Int) {
  for edit lot in @lots { lot.price = price_of(lot) }
}

// Settles which donation each holder gets. It has to come after the last choice, and before
// `piece`.
pub fn Rack.hand_out(edit self, requests: [Request]) {
  for edit lot in @lots { sorting.trade(edit lot.ids, lot.holders.keys(), requests) }
}

pub fn Rack.piece(self, person: Size, offer: Offer) -> Piece {
  donation_id = offer.lot.map(at => {
    @lots[at].ids[@lots[at].holders.position(person) else panic("a choice's lots are held")]
  })

  Piece { garment: offer.garment, donation_id }
}

pub fn Rack.layers(self, person: Size) -> Layers? {
  Choice { outer, under } = try @choices[person]
  Layers { outer: @piece(person, outer), under: under.map(offer => @piece(person, offer)) }
}
