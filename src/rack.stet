// The donations for one part of the body, and who is to get which. A person is known here by their
// position in the list of requests.
import ./clothing { Garment, Part }
import ./layering { Choice, Offer }
import ./plan { Layers, Piece, Request, Stock }
import ./wearer { Need }

// Donations that are alike. Each holder gets the one at their own position.
type Lot { garment: Garment, ids: List<Int>, holders: Set<Size> = Set() }

fn Lot.spare(self) -> Int { @ids.size - @holders.size }

data Demand { need: Need, owned: List<Garment> }

pub type Rack { lots: List<Lot>, demands: List<Demand>, choices: List<Choice?> }

pub fn Rack.new(part: Part, requests: [Request], stock: Stock) -> Rack {
  var alike = Map<Garment, List<Int>>()
  for id, garment in stock {
    if garment.kind.part == part { alike.get_or_insert(garment, []).push(id) }
  }

  lots = alike.map((garment, ids) => Lot { garment, ids }).sorted_by(lot => lot.garment.size)
  demands = requests.map(request => {
    need = request.wearer.need(part)
    Demand { need, owned: request.wearer.owns.filter(garment => need.fits(garment)) }
  })

  Rack { lots, demands, choices: List.filled(requests.size, none) }
}

// What it costs to give a garment away. Fewer, closer and lighter garments leave more for others.
fn waste(need: Need, garment: Garment) -> Int {
  24 + 12 * (garment.size - need.size) / need.part.step + 6 * garment.warmth
}

fn Rack.best_choice(self, person: Size) -> Choice? {
  Demand { need, owned } = @demands[person]
  var offers = owned.map(garment => Offer { garment, lot: none, cost: 0 })
  for at, lot in @lots {
    if lot.spare() > 0 and need.fits(lot.garment) {
      offers.push(Offer { garment: lot.garment, lot: at, cost: waste(need, lot.garment) })
    }
  }

  layering.cheapest(need, offers)
}

fn Rack.set_choice(edit self, person: Size, choice: Choice?) {
  if replace(edit @choices[person], choice) is some(last) {
    for lot in last.lots() { @lots[lot].holders.swap_remove(person) }
  }

  if choice is some(next) {
    for lot in next.lots() { @lots[lot].holders.add(person) }
  }
}

// Returns false if there's nothing to keep the person warm.
pub fn Rack.dress(edit self, person: Size) -> Bool {
  choice = @best_choice(person) else return false
  @set_choice(person, choice)
  true
}

pub fn Rack.release(edit self, person: Size) { @set_choice(person, none) }

fn Rack.piece(self, person: Size, offer: Offer) -> Piece {
  donation_id = offer.lot.map(at => {
    @lots[at].ids[@lots[at].holders.position(person) else panic("a choice's lots are held")]
  })

  Piece { garment: offer.garment, donation_id }
}

pub fn Rack.layers(self, person: Size) -> Layers? {
  Choice { outer, under } = try @choices[person]
  Layers { outer: @piece(person, outer), under: under.map(offer => @piece(person, offer)) }
}
