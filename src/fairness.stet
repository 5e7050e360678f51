// The auction only counts outfits. This decides who gets them and how well they fit, and never
// lowers the count.
import ./clothing { Garment }
import ./draft { Draft }
import ./layering { Choice, Offer }
import ./offering
import ./rack { Rack }
import ./wearer { Need }

// Each change adds an outfit, moves one up the queue or makes one cheaper, so this ends.
pub fn settle(edit draft: Draft) {
  loop {
    var has_changed = false
    for person in 0..draft.people {
      improved = if draft.is_dressed(person) {
        reduce_waste(edit draft, person)
      } else {
        serve(edit draft, person)
      }

      if improved { has_changed = true }
    }

    if not has_changed { return }
  }
}

fn choose_with(rack: Rack, person: Size, giver: Size) -> Choice? {
  layering.cheapest(rack.need(person), offering.spare_or_held(rack, person, giver))
}

// Swaps a person's garments for spare ones that waste less.
fn reduce_waste(edit draft: Draft, person: Size) -> Bool {
  var has_changed = false
  for edit each in draft.racks {
    worn = each.choice(person) else panic("someone who's dressed has a choice in every rack")
    best = choose_with(each, person, giver: person) else panic("they can keep what they have")
    if best.cost() < worn.cost() {
      each.set_choice(person, best)
      has_changed = true
    }
  }

  has_changed
}

// Dresses a person from what's spare, or else in place of the latest request whose outfit will do.
fn serve(edit draft: Draft, person: Size) -> Bool {
  giver = find_giver(draft, person) else return false
  choices = draft.choose(each => choose_with(each, person, giver))
    else panic("the giver's outfit makes up every shortfall")
  draft.release(giver)
  draft.give(person, choices)
  true
}

// A rack whose spare garments can't keep a person warm, and the best of them to layer with another.
data Shortfall { rack: Size, need: Need, partners: List<Garment>, closed_lots: List<Size> }

// Returns the person themselves if what's spare is enough. This may look at everyone later, so it
// mustn't search a rack for each of them.
fn find_giver(draft: Draft, person: Size) -> Size? {
  var shortfalls = List<Shortfall>()
  for at, each in draft.racks {
    (need, spare) = (each.need(person), offering.spare_or_held(each, person, giver: person))
    if layering.cheapest(need, spare) is none {
      partners = layering.best_partners(spare)
      shortfalls.push(Shortfall { rack: at, need, partners, closed_lots: each.closed_to(person) })
    }
  }

  if shortfalls.is_empty() { return person }
  for giver in reverse person + 1..draft.people {
    if shortfalls.all(
      short => draft.racks[short.rack].choice(giver) is some(held) and short.is_made_up_by(held)
    ) {
      return giver
    }
  }

  none
}

fn Shortfall.is_made_up_by(self, held: Choice) -> Bool {
  if @is_ended_by(held.outer) { return true }
  under = held.under else return false
  can_take_both = @can_take(held.outer) and @can_take(under)
  @is_ended_by(under) or (can_take_both and @need.is_met_by(held.outer.garment, under.garment))
}

fn Shortfall.can_take(self, offer: Offer) -> Bool {
  offer.lot is some(lot) and not @closed_lots.has(lot)
}

fn Shortfall.is_ended_by(self, offer: Offer) -> Bool {
  given = offer.garment
  if not (@need.fits(given) and @can_take(offer)) { return false }
  @need.is_met_by(given)
    or @partners.any(partner => @need.is_met_by(given, partner) or @need.is_met_by(partner, given))
}
