// The auction only counts outfits. This decides who gets them and how well they fit, and never
// lowers the count.
import ./draft { Draft }
import ./layering { Choice }
import ./rack { Rack, waste }

// Each change adds an outfit, moves one up the queue or makes one cheaper, so this ends.
pub fn settle(edit draft: Draft) {
  loop {
    var has_changed = false
    for person in 0..draft.people {
      improved = if draft.is_dressed(person) {
        refit(edit draft, person)
      } else {
        serve(edit draft, person)
      }

      if improved { has_changed = true }
    }

    if not has_changed { return }
  }
}

// Chooses from the garments that are spare, and those that `giver` holds.
fn choose_with(rack: Rack, person: Size, giver: Size) -> Choice? {
  held = rack.choice(giver).map(choice => choice.lots()) else []
  rack.cheapest(person, (need, lot) => {
    if lot.spare() > 0 or held.has(lot.position) { waste(need, lot.garment) } else { none }
  })
}

// Swaps a person's garments for spare ones that waste less.
fn refit(edit draft: Draft, person: Size) -> Bool {
  var has_changed = false
  for edit each in draft.racks {
    worn = each.choice(person) else panic("someone who's dressed has a choice in every rack")
    best = choose_with(each, person, giver: person) else panic("they can keep what they have")
    if best.cost() < worn.cost() {
      each.set_choice(person, best)
      has_changed = true
    }
  }

  has_changed
}

// Dresses a person from what's spare, or else in place of the latest request whose outfit will do.
fn serve(edit draft: Draft, person: Size) -> Bool {
  if draft.choose(each => choose_with(each, person, giver: person)) is some(choices) {
    draft.give(person, choices)
    return true
  }

  is_short = draft.racks.map(each => choose_with(each, person, giver: person) is none)
  for giver in reverse person + 1..draft.people {
    if may_help(draft, person, giver, is_short)
        and draft.choose(each => choose_with(each, person, giver)) is some(choices) {
      draft.release(giver)
      draft.give(person, choices)
      return true
    }
  }

  false
}

// A quick test, which rules out most givers.
fn may_help(draft: Draft, person: Size, giver: Size, is_short: [Bool]) -> Bool {
  for at, each in draft.racks {
    if not is_short[at] { continue }
    Choice { outer, under } = each.choice(giver) else return false
    fits = [some(outer), under].any(held => {
      held is some(offer) and offer.lot is not none and each.need(person).fits(offer.garment)
    })

    if not fits { return false }
  }

  true
}
