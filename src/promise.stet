// The outfits that an appeal has promised, for the next round to propose. The planner's own search
// can miss one when the donations are only just enough, and this finds it if they've all come.
import json { Json }
import ./clothing { Garment, max_warmth }
import ./draft { Draft }
import ./plan { Request, Stock }
import ./sorting { Label }
import ./wish { Wish }

// A wish for each donation that would be in one person's outfit, whether or not it has come yet.
pub data Promise { request_id: Int, wishes: List<Wish> }
pub Promise is Json { is_saved = true }

// Which lot each wish gets a garment from. A wish is known here by its position.
type Matching {
  wishes: List<(Wish, List<Int>)> = [],  // Each is with the donations that its person returned.
  given: List<Label?> = [],
  lots: Map<Label, Lot> = Map(),
  labels: Map<Garment, List<Label>> = Map(),
}

type Lot {
  size: Int,
  holders: Set<Size> = Set(),
  is_stuck: Bool = false,  // None of its holders can be moved, now or after later wishes.
}

fn Matching.new(requests: [Request], stock: Stock) -> Matching {
  var matching = Matching {}
  for label, ids in sorting.lots(requests, stock) {
    matching.lots[label] = Lot { size: ids.size }
    matching.labels.get_or_insert(label.garment, []).push(label)
  }

  matching
}

fn Matching.offers(self, at: Size) -> List<Label> {
  (wanted, returned) = @wishes[at]
  var found = List<Label>()
  for warmth in wanted.min_warmth..=max_warmth {
    for size in wanted.min_size..=wanted.max_size {
      labels = @labels.get(Garment { kind: wanted.kind, size, warmth }) else continue
      for label in labels {
        if label.is_open_to(returned) and not @lots[label].is_stuck { found.push(label) }
      }
    }
  }

  found
}

fn Matching.give(edit self, at: Size, label: Label) {
  if replace(edit @given[at], label) is some(last) { @lots[last].holders.swap_remove(at) }
  @lots[label].holders.add(at)
}

// A search for an augmenting path. Unlike a rack's, it never branches, so it can't miss a way.
fn Matching.grant(edit self, at: Size, edit tried: Set<Label>) -> Bool {
  offers = @offers(at)
  if offers.first_where(offer => @lots[offer].holders.size < @lots[offer].size) is some(spare) {
    @give(at, spare)
    return true
  }

  for offer in offers {
    if not tried.add(offer) { continue }
    for holder in @lots[offer].holders.keys() {
      // allow(may-not-terminate): each level takes a lot that hasn't been tried yet.
      if @grant(holder, edit tried) {
        @give(at, offer)
        return true
      }
    }
  }

  false
}

// An earlier wish may change its garment for this one, but never loses it.
fn Matching.add(edit self, wanted: Wish, returned: [Int]) {
  @wishes.push((wanted, copy returned))
  @given.push(none)

  var tried = Set<Label>()
  if @grant(@wishes.size - 1, edit tried) { return }
  for label in tried { @lots[label].is_stuck = true }
}

// If the stock can grant all the wishes of the first few promises, those people are dressed. A
// request may have changed since, so each outfit is chosen again from the garments that it gets.
pub fn keep(promises: [Promise], requests: [Request], stock: Stock) -> Draft {
  var people = Map<Int, Size>(), spans = List<(Size, Size, Size)>()
  var matching = Matching(requests, stock)
  for person, request in requests { people[request.id] = person }
  for promise in promises {
    person = people.swap_remove(promise.request_id) else continue
    spans.push((person, matching.wishes.size, promise.wishes.size))
    for wanted in promise.wishes { matching.add(wanted, requests[person].returned) }
  }

  var kept = Draft(requests, stock)
  for (person, start, count) in spans {
    kept.dress_from(person, matching.given[start..start + count].filter_map(given => given))
  }

  kept
}
