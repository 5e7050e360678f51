// Works out which donations would finish the most outfits.
//
// What's left in stock is set aside for those who are waiting, starting with whoever then lacks the
// fewest garments. So the appeal never counts on one garment for two outfits. That's only on paper,
// and the next round is free to use the stock better. The search isn't trusted, since forecast.stet
// checks its answer.
import json { Json }
import ./clothing { Kind, Part, Warmth }
import ./forecast { Prospect, Sketch, Slot }
import ./layering { Offer }
import ./plan { Piece, Request, Stock }
import ./promise { Promise }
import ./rack { Rack, waste }
import ./wearer { Need }
import ./wish { Wish }

pub data Line {
  quantity: Int,
  kind: Kind,
  min_size: Int,
  max_size: Int,
  size_unit: Text,
  min_warmth: Warmth,
}

// The outfits that each lack the same number of garments, and the garments that would finish them.
pub data Group { outfits: Int, items_per_outfit: Int, items: List<Line> }
pub Group is Json { is_saved = true }

// How one part of a person would be dressed, and the lots that it would draw on.
data Gap { sketch: Sketch, lots: List<Size> = [] }

// A rack, and how much of each lot hasn't been set aside.
type Shelf { rack: Rack, left: List<Int> }

fn Shelf.new(take rack: Rack) -> Shelf { Shelf { left: rack.lots.map(lot => lot.ids.size), rack } }

fn Shelf.set_aside(edit self, gap: Gap) {
  for lot in gap.lots { @left[lot] -= 1 }
}

fn Shelf.offers(self, person: Size) -> List<Offer> {
  @rack.offers(person, (need, lot) => if @left[lot.position] > 0 {
    waste(need, lot.garment)
  } else {
    none
  })
}

// A donation from a lot is the one that would be set aside next.
fn Shelf.slot(self, offer: Offer) -> Slot {
  donation_id = offer.lot.map(at => @rack.lots[at].ids[@left[at] - 1])
  :held(Piece { garment: offer.garment, donation_id })
}

// Returns the single donation that's easiest to find: the lightest, and then the one with the most
// sizes.
fn Shelf.easiest_gap(self, need: Need, partners: [Offer]) -> Gap? {
  var options = List<(Wish, Offer?)>()
  if wish.alone(need) is some(wanted) { options.push((wanted, none)) }
  for partner in partners {
    if wish.over(need, partner.garment) is some(wanted) { options.push((wanted, partner)) }
    if wish.under(need, partner.garment) is some(wanted) { options.push((wanted, partner)) }
  }

  (easiest, partner) =
    try options.min_by(((wanted, _)) => (wanted.min_warmth, wanted.min_size - wanted.max_size))
  offer = partner else return Gap { sketch: Sketch { outer: :wished(easiest), under: none } }
  sketch = if easiest.kind.is_outerwear {
    Sketch { outer: :wished(easiest), under: @slot(offer) }
  } else {
    Sketch { outer: @slot(offer), under: :wished(easiest) }
  }

  Gap { sketch, lots: if offer.lot is some(at) { [at] } else { [] } }
}

// Asks for as few donations as it can, and only uses stock if that saves one.
fn Shelf.smallest_gap(self, person: Size) -> Gap {
  (need, offers) = (@rack.need(person), @offers(person))
  if layering.cheapest(need, offers) is some(choice) {
    sketch = Sketch { outer: @slot(choice.outer), under: choice.under.map(offer => @slot(offer)) }
    return Gap { sketch, lots: choice.lots() }
  }

  if @easiest_gap(need, offers.filter(offer => offer.lot is none)) is some(gap) { return gap }
  if @easiest_gap(need, offers) is some(gap) { return gap }
  (outer, base) = wish.pair(need)
  Gap { sketch: Sketch { outer: :wished(outer), under: :wished(base) } }
}

// A light garment that nobody has a use for can still make a wish easier to grant.
fn Shelf.eased(edit self, person: Size, gap: Gap) -> Sketch {
  if gap.sketch.wishes().size != 1 or not gap.lots.is_empty() { return gap.sketch }
  easier = @easiest_gap(@rack.need(person), @offers(person)) else panic("it needed no stock")
  @set_aside(easier)
  easier.sketch
}

data Unfinished { person: Size, gaps: List<Gap> }

// Setting stock aside never makes anyone lack less, so one pass for each count finds them in order.
fn nearest_first(edit shelves: [Shelf], people: Size) -> List<Unfinished> {
  var found = List<Unfinished>(), lacks_at_least = List.filled(people, 0)
  for count in 0..=2 * shelves.size {
    for person in 0..people {
      if lacks_at_least[person] != count { continue }
      gaps = shelves.map(shelf => shelf.smallest_gap(person))
      lacks_at_least[person] = gaps.sum(gap => gap.sketch.wishes().size)
      if lacks_at_least[person] > count { continue }
      for at, edit shelf in shelves { shelf.set_aside(gaps[at]) }
      found.push(Unfinished { person, gaps })
    }
  }

  found
}

// Returns a prospect for each request, in the same order.
fn propose(waiting: [Request], stock: Stock) -> List<Prospect> {
  var shelves = Part.all.map(part => Shelf(Rack(part, waiting, stock)))
  var prospects = List.filled(waiting.size, Prospect { sketches: [] })
  for Unfinished { person, gaps } in nearest_first(edit shelves, waiting.size) {
    for at, edit shelf in shelves {
      prospects[person].sketches.push(shelf.eased(person, gaps[at]))
    }
  }

  prospects
}

// Some wishes that share a line, and a wish for the garments that would grant them all.
data Share { common: Wish, members: List<Wish> }

fn Share.line(self) -> Line {
  Wish { kind, min_size, max_size, min_warmth } = @common
  Line { quantity: @members.size, kind, min_size, max_size, size_unit: kind.part.unit, min_warmth }
}

// Any garment that matches the line grants the wish.
spec fn is_within(line: Line, one: Wish) -> Bool {
  line.kind == one.kind
    and one.min_size <= line.min_size <= line.max_size <= one.max_size
    and line.min_warmth >= one.min_warmth
}

// Each wish is in exactly one share, and a share's line asks for a garment for each of its members.
spec fn is_shared_out(items: [Line], wishes: [Wish], shares: [Share]) -> Bool {
  items.size == shares.size
    and every at, share in shares {
      items[at].quantity == share.members.size
        and every one in share.members { is_within(items[at], one) }
    }
    and every one: Wish {
      shares.sum(share => share.members.count_of(one)) == wishes.count_of(one)
    }
}

// The garments that the lines ask for can be paired off with the wishes, so that each grants its
// own.
spec fn grants_all(items: [Line], wishes: [Wish]) -> Bool {
  any shares: List<Share> { is_shared_out(items, wishes, shares) }
}

// Wishes that start less than a size apart share a line. The most wanted come first.
fn lines(wishes: [Wish]) -> List<Line> {
  claim grants_all(result, wishes)

  // Each wish has a line that grants it, and a line grants as many wishes as it asks for garments.
  claim every one in wishes {
    any line in result { is_within(line, one) }
  }

  claim every line in result { wishes.count(one => is_within(line, one)) >= line.quantity }
  claim result.sum(line => line.quantity) == wishes.size

  var shares = List<Share>(), line_start = 0
  sorted = wishes.sorted_by(one => (Int(one.kind), one.min_warmth, one.min_size, one.max_size))
  for at, next in sorted {
    invariant every share in shares {
      every one in share.members { is_within(share.line(), one) }
    }

    invariant every one: Wish {
      shares.sum(share => share.members.count_of(one)) == sorted[..at].count_of(one)
    }

    invariant every one in sorted[..at] {
      any share in shares { is_within(share.line(), one) }
    }

    invariant every share in shares {
      sorted[..at].count(one => is_within(share.line(), one)) >= share.members.size
    }

    invariant shares.sum(share => share.members.size) == at

    if shares.last() is some(last)
        and next.min_warmth == last.common.min_warmth
        and next.min_size < line_start + next.kind.part.step
        and last.common.overlap(next) is some(both) {
      edit share = shares[shares.size - 1]
      share.common = both
      share.members.push(next)
    } else {
      shares.push(Share { common: next, members: [next] })
      line_start = next.min_size
    }
  }

  shares.sort_by(share => -share.members.size)
  items = shares.map(share => share.line())
  prove is_shared_out(items, wishes, shares)
  items
}

// The group counts the people who lack its number of garments, and asks for just what they lack.
spec fn is_group_of(group: Group, lacking: [List<Wish>]) -> Bool {
  members = lacking.filter(wishes => wishes.size == group.items_per_outfit)
  group.outfits == members.size and grants_all(group.items, members.flat_map(wishes => wishes))
}

// Everyone is in one group, and those who lack the fewest garments come first.
spec fn are_groups_of(found: [Group], lacking: [List<Wish>]) -> Bool {
  every group in found { is_group_of(group, lacking) }
    and every at in 1..found.size { found[at - 1].items_per_outfit < found[at].items_per_outfit }
    and found.sum(group => group.outfits) == lacking.size
}

// Takes what each person lacks. The groups come in order of how many outfits a donation finishes.
fn groups(lacking: [List<Wish>]) -> List<Group> {
  claim are_groups_of(result, lacking)

  most = lacking.map(wishes => wishes.size).max() else return []
  var found = List<Group>()
  for count in 0..most + 1 {
    invariant every group in found {
      is_group_of(group, lacking) and group.items_per_outfit < count
    }

    invariant found.sum(group => group.outfits) == lacking.count(wishes => wishes.size < count)

    members = lacking.filter(wishes => wishes.size == count)
    if members.is_empty() { continue }
    items = lines(members.flat_map(wishes => wishes))
    found.push(Group { outfits: members.size, items_per_outfit: count, items })
  }

  found
}

// The groups ask for just what's missing from some way to dress everyone who's waiting.
pub spec fn would_finish(found: [Group], waiting: [Request], stock: Stock) -> Bool {
  any prospects: List<Prospect> {
    forecast.is_sound(prospects, waiting, stock)
      and are_groups_of(found, prospects.map(prospect => prospect.wishes()))
  }
}

// The groups are published, and the promises are for the next round. Both are in the same order.
pub data Wanted { groups: List<Group>, promises: List<Promise> }

pub fn wanted(waiting: [Request], stock: Stock) -> Wanted {
  claim would_finish(result.groups, waiting, stock)
  claim result.groups.sum(group => group.outfits) == waiting.size

  prospects = propose(waiting, stock)
  if not forecast.passes(prospects, waiting, stock) {
    panic("the appeal wouldn't finish the outfits that it says")
  }

  lacking = prospects.map(prospect => prospect.wishes())
  promises = List.filled_by(waiting.size, at => at).sorted_by(at => lacking[at].size).map(at => {
    Promise { request_id: waiting[at].id, wishes: prospects[at].donations() }
  })

  Wanted { groups: groups(lacking), promises }
}
