// Works out which donations would finish the most outfits.
//
// What's left in stock is set aside for those who are waiting, starting with whoever then lacks the
// fewest garments. So the appeal never counts on one garment for two outfits. That's only on paper,
// and the next round is free to use the stock better. The search isn't trusted, since forecast.stet
// checks its answer.
import json { Json }
import ./auction
import ./clothing { Kind, Warmth }
import ./draft { Draft }
import ./dressing
import ./forecast { Prospect, Sketch, Slot }
import ./layering { Offer }
import ./offering
import ./plan { Request, Stock }
import ./promise { Promise }
import ./rack { Rack }
import ./wearer { Need }
import ./wish { Wish }

pub data Line {
  quantity: Int,
  kind: Kind,
  min_size: Int,
  max_size: Int,
  size_unit: Text,
  min_warmth: Warmth,
}

// The outfits that each lack the same number of garments, and the garments that would finish them.
pub data Group { outfits: Int, items_per_outfit: Int, items: List<Line> }
pub Group is Json { is_saved = true }

// Dresses everyone on paper, with as few gifts as it can. Setting stock aside never makes anyone
// lack less, so one pass for each count finds them in order.
fn set_aside(waiting: [Request], stock: Stock) -> Draft {
  var paper = Draft(waiting, stock)
  everyone: List<Size> = List.filled_by(paper.people, person => person)

  // There's an auction for each count, so they get fewer cycles than the planner's.
  cycles = (200 / (waiting.size + 1)).clamp(1, 15)
  for count in 0..=2 * paper.racks.size {
    rivals = everyone.filter(person => paper.gifts(person) == count)
    (sold, _) = auction.run(paper.spare_for(rivals), cycles)
    for at, person in rivals {
      if sold.is_dressed(at) { paper.dress_from(person, sold.donations(at)) }
    }

    // The rest may yet manage, if others move to different garments.
    for person in rivals {
      if paper.is_dressed(person) { continue }
      for edit each in paper.racks { dressing.dress_with_gifts(edit each, person) }
      if paper.gifts(person) > count { paper.release(person) }
    }
  }

  paper
}

// Returns the single gift that's easiest to find, and what it's to be worn with. That's the
// lightest, and then the one with the most sizes.
fn easiest_wish(need: Need, partners: [Offer]) -> (Wish, Offer?) {
  var options = List<(Wish, Offer?)>()
  if wish.alone(need) is some(wanted) { options.push((wanted, none)) }
  for partner in partners {
    if wish.over(need, partner.garment) is some(wanted) { options.push((wanted, partner)) }
    if wish.under(need, partner.garment) is some(wanted) { options.push((wanted, partner)) }
  }

  options.min_by(((wanted, _)) => (wanted.min_warmth, wanted.min_size - wanted.max_size))
    else panic("one gift was found to be enough")
}

// A garment that nobody has a use for can still make a wish easier to grant.
fn ease(edit rack: Rack, person: Size) {
  if rack.gifts(person) != 1 { return }
  need = rack.need(person)
  if easiest_wish(need, offering.spare_or_held(rack, person, giver: person)) is (_, some(partner)) {
    rack.set_choice(person, layering.with_gift(need, partner))
  }
}

fn sketch_of(rack: Rack, person: Size) -> Sketch {
  if rack.gifts(person) == 0 {
    layers = rack.layers(person) else panic("everyone is dressed on paper")
    return Sketch { outer: :held(layers.outer), under: layers.under.map(piece => Slot.held(piece)) }
  }

  if rack.gifts(person) == 2 {
    (outer, base) = wish.pair(rack.need(person))
    return Sketch { outer: :wished(outer), under: :wished(base) }
  }

  held = rack.held_by(person)
  at_hand =
    offering.all_offers(rack, person, (_, lot) => if held.has(lot.position) { 0 } else { none })
  (wanted, partner) = easiest_wish(rack.need(person), at_hand)
  offer = partner else return Sketch { outer: :wished(wanted), under: none }
  if wanted.kind.is_outerwear {
    Sketch { outer: :wished(wanted), under: :held(rack.piece(person, offer)) }
  } else {
    Sketch { outer: :held(rack.piece(person, offer)), under: :wished(wanted) }
  }
}

// Returns a prospect for each request, in the same order.
fn propose(waiting: [Request], stock: Stock) -> List<Prospect> {
  var paper = set_aside(waiting, stock)
  everyone = List.filled_by(paper.people, person => person)
  for person in everyone.sorted_by(person => paper.gifts(person)) {
    for edit each in paper.racks { ease(edit each, person) }
  }

  for edit each in paper.racks { each.hand_out(waiting) }
  everyone.map(person => Prospect { sketches: paper.racks.map(each => sketch_of(each, person)) })
}

// Some wishes that share a line, and a wish for the garments that would grant them all.
data Share { common: Wish, members: List<Wish> }

fn Share.line(self) -> Line {
  Wish { kind, min_size, max_size, min_warmth } = @common
  Line { quantity: @members.size, kind, min_size, max_size, size_unit: kind.part.unit, min_warmth }
}

// Any garment that matches the line grants the wish.
spec fn is_within(line: Line, one: Wish) -> Bool {
  line.kind == one.kind
    and one.min_size <= line.min_size <= line.max_size <= one.max_size
    and line.min_warmth >= one.min_warmth
}

// Each wish is in exactly one share, and a share's line asks for a garment for each of its members.
spec fn is_shared_out(items: [Line], wishes: [Wish], shares: [Share]) -> Bool {
  items.size == shares.size
    and every at, share in shares {
      items[at].quantity == share.members.size
        and every one in share.members { is_within(items[at], one) }
    }
    and every one: Wish {
      shares.sum(share => share.members.count_of(one)) == wishes.count_of(one)
    }
}

// The garments that the lines ask for can be paired off with the wishes, so that each grants its
// own.
spec fn grants_all(items: [Line], wishes: [Wish]) -> Bool {
  any shares: List<Share> { is_shared_out(items, wishes, shares) }
}

// Wishes that start less than a size apart share a line. The most wanted come first.
fn lines(wishes: [Wish]) -> List<Line> {
  claim grants_all(result, wishes)

  var shares = List<Share>(), line_start = 0
  sorted = wishes.sorted_by(one => (Int(one.kind), one.min_warmth, one.min_size, one.max_size))
  for at, next in sorted {
    invariant every share in shares {
      every one in share.members { is_within(share.line(), one) }
    }

    invariant every one: Wish {
      shares.sum(share => share.members.count_of(one)) == sorted[..at].count_of(one)
    }

    if shares.last() is some(last)
        and next.min_warmth == last.common.min_warmth
        and next.min_size < line_start + next.kind.part.step
        and last.common.overlap(next) is some(both) {
      edit share = shares[shares.size - 1]
      share.common = both
      share.members.push(next)
    } else {
      shares.push(Share { common: next, members: [next] })
      line_start = next.min_size
    }
  }

  shares.sort_by(share => -share.members.size)
  items = shares.map(share => share.line())
  prove is_shared_out(items, wishes, shares)  // These are the shares that `grants_all` asks for.
  items
}

// The group counts the people who lack its number of garments, and asks for just what they lack.
spec fn is_group_of(group: Group, lacking: [List<Wish>]) -> Bool {
  members = lacking.filter(wishes => wishes.size == group.items_per_outfit)
  group.outfits == members.size and grants_all(group.items, members.flat_map(wishes => wishes))
}

// Everyone is in one group, and those who lack the fewest garments come first.
spec fn are_groups_of(found: [Group], lacking: [List<Wish>]) -> Bool {
  every group in found { is_group_of(group, lacking) }
    and every at in 1..found.size { found[at - 1].items_per_outfit < found[at].items_per_outfit }
    and found.sum(group => group.outfits) == lacking.size
}

// Takes what each person lacks. The groups come in order of how many outfits a donation finishes.
fn groups(lacking: [List<Wish>]) -> List<Group> {
  claim are_groups_of(result, lacking)

  most = lacking.map(wishes => wishes.size).max() else return []
  var found = List<Group>()
  for count in 0..most + 1 {
    invariant every group in found {
      is_group_of(group, lacking) and group.items_per_outfit < count
    }

    invariant found.sum(group => group.outfits) == lacking.count(wishes => wishes.size < count)

    members = lacking.filter(wishes => wishes.size == count)
    if members.is_empty() { continue }
    items = lines(members.flat_map(wishes => wishes))
    found.push(Group { outfits: members.size, items_per_outfit: count, items })
  }

  found
}

// The groups ask for just what's missing from some way to dress everyone who's waiting.
pub spec fn would_finish(found: [Group], waiting: [Request], stock: Stock) -> Bool {
  any prospects: List<Prospect> {
    forecast.is_sound(prospects, waiting, stock)
      and are_groups_of(found, prospects.map(prospect => prospect.wishes()))
  }
}

// The groups are published, and the promises are for the next round. Both are in the same order.
pub data Wanted { groups: List<Group>, promises: List<Promise> }

pub fn wanted(waiting: [Request], stock: Stock) -> Wanted {
  claim would_finish(result.groups, waiting, stock)
  claim result.groups.sum(group => group.outfits) == waiting.size

  prospects = propose(waiting, stock)
  if not forecast.passes(prospects, waiting, stock) {
    panic("the appeal wouldn't finish the outfits that it says")
  }

  lacking = prospects.map(prospect => prospect.wishes())
  promises = List.filled_by(waiting.size, at => at).sorted_by(at => lacking[at].size).map(at => {
    Promise { request_id: waiting[at].id, wishes: prospects[at].donations() }
  })

  Wanted { groups: groups(lacking), promises }
}
