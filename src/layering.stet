// Chooses the cheapest one or two garments that keep one part of the body warm.
import ./clothing { Garment, kind_for, max_warmth }
import ./wearer { Need, smallest_size_over }

// A garment that could be worn. One that has no lot is the person's own, or a gift.
pub data Offer { garment: Garment, lot: Size?, cost: Int }

pub data Choice { outer: Offer, under: Offer? }

pub fn Choice.cost(self) -> Int { @outer.cost + (@under?.cost else 0) }

pub fn Choice.lots(self) -> List<Size> { [@outer.lot, @under?.lot].filter_map(lot => lot) }

// Trying every pair would be too slow for a full storeroom. So this goes through the outerwear from
// small to large, and remembers the cheapest garment so far that adds each amount of warmth.
pub fn cheapest(need: Need, offers: [Offer]) -> Choice? {
  unders = worth_wearing_under(need, offers)
  var best: Choice? = none, passed = 0
  var cheapest_adding: [Offer?; max_warmth] = [none; max_warmth]
  for (size, at) in outerwear_by_size(offers) {
    while passed < unders.size and unders[passed].0 <= size {
      under = offers[unders[passed].1]
      for edit kept in cheapest_adding[..under.garment.warmth] {
        if not (kept is some(rival) and rival.rank() <= under.rank()) { kept = under }
      }

      passed += 1
    }

    outer = offers[at]
    if not need.fits(outer.garment) { continue }
    missing = need.warmth - outer.garment.warmth
    if missing <= 0 {
      keep_cheaper(edit best, Choice { outer, under: none })
    } else if missing <= max_warmth and cheapest_adding[missing - 1] is some(under) {
      keep_cheaper(edit best, Choice { outer, under })
    }
  }

  best
}

// Of two garments that cost the same, the lighter comes first.
fn Offer.rank(self) -> (Int, Int) { (@cost, @garment.warmth) }

// Returns each one's size and position.
fn outerwear_by_size(offers: [Offer]) -> List<(Int, Size)> {
  var outers = List<(Int, Size)>()
  outers.reserve(offers.size)
  for at, offer in offers {
    if offer.garment.kind.is_outerwear { outers.push((offer.garment.size, at)) }
  }

  outers.sort_by_int(((size, _)) => size)
  outers
}

// Returns the smallest size that goes over each, and its position, in that order. It leaves out a
// garment if the last of the same warmth costs no more and is as easy to layer. Offers mostly come
// from small to large, so few are left.
fn worth_wearing_under(need: Need, offers: [Offer]) -> List<(Int, Size)> {
  var unders = List<(Int, Size)>()
  var last_sizes = [Int.max_value(); max_warmth], last_costs = [0; max_warmth]
  for at, offer in offers {
    slot = offer.garment.warmth - 1
    if last_costs[slot] <= offer.cost and last_sizes[slot] <= offer.garment.size { continue }
    if not need.fits(offer.garment) { continue }
    size = smallest_size_over(offer.garment) else continue
    (last_sizes[slot], last_costs[slot]) = (size, offer.cost)
    unders.push((size, at))
  }

  unders.sort_by_int(((size, _)) => size)
  unders
}

fn keep_cheaper(edit best: Choice?, choice: Choice) {
  if not (best is some(rival) and rival.cost() <= choice.cost()) { best = choice }
}

// How many of a part's layers are still to be donated.
pub type Gifts = Int where 0 <= it <= 2

// Like `cheapest`, for someone who will also get gifts, which are as warm and as easy to layer as
// can be.
pub fn cheapest_with(gifts: Gifts, need: Need, offers: [Offer]) -> Choice? {
  if gifts == 0 { return cheapest(need, offers) }
  (outer, base) = (best_gift(need, is_outerwear: true), best_gift(need, is_outerwear: false))
  if gifts == 2 { return Choice { outer, under: base } }
  if need.warmth <= max_warmth { return Choice { outer, under: none } }

  partner = try offers
    .filter(offer => need.fits(offer.garment) and offer.garment.warmth + max_warmth >= need.warmth)
    .min_by(offer => offer.cost)
  with_gift(need, partner)
}

pub fn with_gift(need: Need, partner: Offer) -> Choice {
  if partner.garment.kind.is_outerwear {
    Choice { outer: partner, under: best_gift(need, is_outerwear: false) }
  } else {
    Choice { outer: best_gift(need, is_outerwear: true), under: partner }
  }
}

fn best_gift(need: Need, is_outerwear: Bool) -> Offer {
  size = if is_outerwear { need.largest } else { need.size }
  garment = Garment { kind: kind_for(need.part, is_outerwear), size, warmth: max_warmth }
  Offer { garment, lot: none, cost: 0 }
}

// Returns the easiest garment of each warmth to wear over another, and the easiest to wear under
// one. Whatever can be layered with one of the offers can be layered as warmly with one of these.
pub fn best_partners(offers: [Offer]) -> List<Garment> {
  var partners = List<Garment>()
  for _, alike in offers.map(offer => offer.garment).group_by(garment => garment.warmth) {
    outers = alike.filter(garment => garment.kind.is_outerwear)
    if outers.max_by(garment => garment.size) is some(outer) { partners.push(outer) }

    unders = alike.filter_map(garment => (garment, try smallest_size_over(garment)))
    if unders.min_by(((_, size)) => size) is some((under, _)) { partners.push(under) }
  }

  partners
}
