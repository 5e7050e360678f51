// The check that every outfit passes before it's saved. The planner only proposes outfits.
import ./clothing { Garment, Kind, Part }
import ./wearer { Wearer }

pub data Request {
  id: Int,
  wearer: Wearer,
  received: List<Garment> = [],  // What they've kept of earlier outfits, which counts as their own.
  returned: List<Int> = [],  // The donations that they've sent back, which they never get again.
}

// The donations that a round may give out, by id. They're in no outfit, and nobody has kept them.
pub type Stock = Map<Int, Garment>

// A piece with no donation is one that the person already has.
pub data Piece { garment: Garment, donation_id: Int? }

// What's worn on one part of the body.
pub data Layers { outer: Piece, under: Piece? }

pub data Outfit { request: Request, layers: List<Layers> }

pub fn Layers.pieces(self) -> List<Piece> {
  if @under is some(under) { [@outer, under] } else { [@outer] }
}

fn Outfit.pieces(self) -> List<Piece> { @layers.flat_map(layers => layers.pieces()) }

pub spec fn has_donation(outfit: Outfit, id: Int) -> Bool {
  any layers in outfit.layers {
    layers.outer.donation_id == id or layers.under?.donation_id == id
  }
}

pub fn Outfit.donation_ids(self) -> List<Int> {
  claim every id: Int { result.has(id) == has_donation(self, id) }

  @pieces().filter_map(piece => piece.donation_id)
}

pub spec fn has_own(outfit: Outfit, garment: Garment) -> Bool {
  own = Piece { garment, donation_id: none }
  any layers in outfit.layers { layers.outer == own or layers.under == own }
}

pub fn Outfit.own_garments(self) -> List<Garment> {
  claim every garment: Garment { result.has(garment) == has_own(self, garment) }

  @pieces().filter(piece => piece.donation_id is none).map(piece => piece.garment)
}

// ## The rules
// The spec functions read the request's own fields, and don't call the rules in wearer.stet.

pub type Plan { pub readonly outfits: List<Outfit> }
  claim every outfit in @outfits { has_right_sizes(outfit) }
  claim every outfit in @outfits { is_warm_all_over(outfit) }
  claim every outfit in @outfits { outfit.layers.size == 5 }
  // Nobody is given a garment that they returned.
  claim every outfit in @outfits {
    every id in outfit.request.returned { not has_donation(outfit, id) }
  }
  // Each donation goes into at most one outfit, and nobody gets two outfits.
  claim @outfits.flat_map(outfit => outfit.donation_ids()).all_distinct(id => id)
  claim every id: Int { @outfits.count(outfit => has_donation(outfit, id)) <= 1 }
  claim @outfits.all_distinct(outfit => outfit.request.id)

pub spec fn serves(plan: Plan, request_id: Int) -> Bool {
  any outfit in plan.outfits { outfit.request.id == request_id }
}

pub spec fn gives(plan: Plan, donation_id: Int) -> Bool {
  any outfit in plan.outfits { has_donation(outfit, donation_id) }
}

// Returns the requests that would still be waiting, and the donations that would still be in stock.
pub fn Plan.leaves(self, requests: [Request], take stock: Stock) -> (List<Request>, Stock) {
  claim result.0 == requests.filter(request => not serves(self, request.id))
  claim every id: Int {
    result.1.get(id) == if gives(self, id) { none } else { (old stock).get(id) }
  }

  served = Set.of(@outfits.map(outfit => outfit.request.id))
  given = Set.of(@outfits.flat_map(outfit => outfit.donation_ids()))
  stock.retain((id, _) => not given.has(id))
  (requests.filter(request => not served.has(request.id)), stock)
}

// Nothing is too small, and nothing exceeds the extra room for its part.
spec fn is_right_size(garment: Garment, wearer: Wearer) -> Bool {
  (sizes, room) = (wearer.sizes, wearer.extra_room)
  match garment.kind {
    :hat | :balaclava => 0 <= garment.size - sizes.head <= room.head
    :coat | :sweater => 0 <= garment.size - sizes.torso <= room.torso
    :trousers | :leggings => 0 <= garment.size - sizes.legs <= room.legs
    :mittens | :liners => 0 <= garment.size - sizes.hands <= room.hands
    :boots | :socks => 0 <= garment.size - sizes.feet <= room.feet
  }
}

// The planner and the appeal only see a person's needs, which take just the right sizes.
claim every wearer: Wearer {
  every garment: Garment {
    wearer.need(garment.kind.part).fits(garment) == is_right_size(garment, wearer)
  }
}

spec fn has_right_sizes(outfit: Outfit) -> Bool {
  every layers in outfit.layers {
    is_right_size(layers.outer.garment, outfit.request.wearer)
      and if layers.under is some(under) {
        is_right_size(under.garment, outfit.request.wearer)
      } else {
        true
      }
  }
}

spec fn goes_over(outer: Garment, under: Garment) -> Bool {
  match (outer.kind, under.kind) {
    (:hat, :balaclava) | (:coat, :sweater) | (:trousers, :leggings) => outer.size >= under.size
    (:mittens, :liners) | (:boots, :socks) => outer.size >= under.size
    (:hat, :hat) => outer.size >= under.size + 2
    (:coat, :coat) | (:trousers, :trousers) => outer.size >= under.size + 6
    (:mittens, :mittens) => outer.size >= under.size + 1
    else => false
  }
}

spec fn has_warm(outfit: Outfit, kind: Kind, required: Int) -> Bool {
  any layers in outfit.layers {
    outer = layers.outer.garment
    outer.kind == kind and match layers.under {
      none => outer.warmth >= required
      some(under) =>
        goes_over(outer, under.garment) and outer.warmth + under.garment.warmth >= required
    }
  }
}

spec fn is_warm_all_over(outfit: Outfit) -> Bool {
  required = outfit.request.wearer.warmth
  has_warm(outfit, :hat, required.head)
    and has_warm(outfit, :coat, required.torso)
    and has_warm(outfit, :trousers, required.legs)
    and has_warm(outfit, :mittens, required.hands)
    and has_warm(outfit, :boots, required.feet)
}

pub spec fn exists(piece: Piece, request: Request, stock: Stock) -> Bool {
  if piece.donation_id is some(id) {
    stock.get(id) == piece.garment and not request.returned.has(id)
  } else {
    request.wearer.owns.has(piece.garment) or request.received.has(piece.garment)
  }
}

spec fn is_made_of_real_pieces(outfit: Outfit, stock: Stock) -> Bool {
  every layers in outfit.layers {
    exists(layers.outer, outfit.request, stock)
      and not (layers.under is some(under) and not exists(under, outfit.request, stock))
  }
}

// There are five parts to keep warm, so an outfit has nothing besides.
pub spec fn is_whole(outfit: Outfit) -> Bool {
  has_right_sizes(outfit) and is_warm_all_over(outfit) and outfit.layers.size == 5
}

pub spec fn is_valid(outfits: [Outfit], requests: [Request], stock: Stock) -> Bool {
  every outfit in outfits {
    requests.has(outfit.request) and is_whole(outfit) and is_made_of_real_pieces(outfit, stock)
  }
    and outfits.flat_map(outfit => outfit.donation_ids()).all_distinct(id => id)
    and outfits.all_distinct(outfit => outfit.request.id)
}

// ## The check

pub fn Plan.checked(take outfits: List<Outfit>, requests: [Request], stock: Stock) -> Plan? {
  // It accepts every valid plan and no other, and leaves the outfits as they are.
  claim (result is not none) == is_valid(old outfits, requests, stock)
  claim if result is some(plan) { plan.outfits == old outfits }

  asked = Set.of(requests)
  if not outfits.all(outfit => asked.has(outfit.request)) { return none }
  if not outfits.all(outfit => outfit.is_complete() and outfit.is_made_from(stock)) { return none }
  if has_repeats(outfits.flat_map(outfit => outfit.donation_ids())) { return none }
  if has_repeats(outfits.map(outfit => outfit.request.id)) { return none }
  prove every id: Int { outfits.count(outfit => has_donation(outfit, id)) <= 1 } by {
    counted_in_each(outfits, id)
  }

  Plan { outfits }
}

proof fn counted_in_each(outfits: [Outfit], id: Int) {
  require every outfit in outfits { outfit.donation_ids() returns _ }
  claim outfits.count(outfit => has_donation(outfit, id))
    <= outfits.flat_map(outfit => outfit.donation_ids()).count_of(id)
}

// The outfit's request is waiting with the same measurements, and its donations are all in stock.
pub spec fn can_be_made(outfit: Outfit, requests: [Request], stock: Stock) -> Bool {
  requests.has(outfit.request) and is_made_of_real_pieces(outfit, stock)
}

// Returns what's left of the plan, now that the requests and the stock may have changed.
pub fn Plan.narrowed_to(self, requests: [Request], stock: Stock) -> Plan {
  claim result.outfits == @outfits.filter(outfit => can_be_made(outfit, requests, stock))
  claim is_valid(result.outfits, requests, stock)

  asked = Set.of(requests)
  kept = @outfits.filter(outfit => asked.has(outfit.request) and outfit.is_made_from(stock))
  Plan.checked(kept, requests, stock) else panic("leaving outfits out of a plan breaks no rule")
}

fn Layers.part(self) -> Part { @outer.garment.kind.part }

fn Layers.suit(self, wearer: Wearer) -> Bool {
  wearer.need(@part()).is_met_by(@outer.garment, @under?.garment)
}

fn Outfit.is_complete(self) -> Bool {
  claim result == is_whole(self)

  @layers.size == Part.all.size
    and Part.all.all(part => @layers.any(layers => layers.part() == part))
    and @layers.all(layers => layers.suit(@request.wearer))
}

// Two layers that fit are never alike, so this can't count one owned garment twice.
fn Outfit.is_made_from(self, stock: Stock) -> Bool {
  claim result == is_made_of_real_pieces(self, stock)

  @layers.all(layers => layers.pieces().all(piece => piece.is_at_hand(@request, stock)))
}

pub fn Piece.is_at_hand(self, request: Request, stock: Stock) -> Bool {
  match @donation_id {
    some(id) => stock.get(id) == @garment and not request.returned.has(id)
    none => request.wearer.owns.has(@garment) or request.received.has(@garment)
  }
}

pub fn has_repeats(ids: [Int]) -> Bool {
  claim result == not ids.all_distinct(id => id)

  var seen = Set<Int>()
  for id in ids {
    if not seen.add(id) { return true }
  }

  false
}
