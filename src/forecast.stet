// The check that every appeal passes before it's published. Behind an appeal is a forecast, which
// dresses each waiting person on paper, from what's at hand and what's still to be donated.
import ./clothing { Garment, Part }
import ./plan { Layers, Outfit, Piece, Request, Stock, has_repeats }
import ./wearer { Need }
import ./wish { Wish }

pub type Slot = held(Piece) | wished(Wish)

// What would be worn on one part of the body.
pub data Sketch { outer: Slot, under: Slot? }

// One person's outfit on paper, with a sketch for each of `Part.all`.
pub data Prospect { sketches: List<Sketch> }

pub fn Sketch.wishes(self) -> List<Wish> {
  var wishes = List<Wish>()
  if @outer is :wished(wanted) { wishes.push(wanted) }
  if @under is some(:wished(wanted)) { wishes.push(wanted) }
  wishes
}

fn Sketch.donation_ids(self) -> List<Int> {
  var ids = List<Int>()
  if @outer is :held(piece) and piece.donation_id is some(id) { ids.push(id) }
  if @under is some(:held(piece)) and piece.donation_id is some(id) { ids.push(id) }
  ids
}

pub fn Prospect.wishes(self) -> List<Wish> {
  claim every wanted: Wish {
    result.count_of(wanted)
      == @sketches.sum(sketch => sketch.count(slot => slot == :wished(wanted)))
  }

  @sketches.flat_map(sketch => sketch.wishes())
}

fn Prospect.donation_ids(self) -> List<Int> {
  claim every id: Int {
    result.count_of(id) == @sketches.sum(
      sketch => sketch.count(slot => slot is :held(piece) and piece.donation_id == id)
    )
  }

  @sketches.flat_map(sketch => sketch.donation_ids())
}

// Describes each donation that the outfit would have, including those that are already in stock.
pub fn Prospect.donations(self) -> List<Wish> {
  @sketches.flat_map(sketch => [some(sketch.outer), sketch.under].filter_map(slot => match slot {
    some(:wished(wanted)) => some(wanted)
    some(:held(Piece { garment, donation_id: some(_) })) => some(wish.like(garment))
    else => none
  }))
}

// ## The rules

spec fn Sketch.count(self, is_it: fn(Slot) -> Bool) -> Int {
  (if is_it(@outer) { 1 } else { 0 }) + if @under is some(under) and is_it(under) { 1 } else { 0 }
}

spec fn fills(garment: Garment, slot: Slot) -> Bool {
  match slot {
    :held(piece) => garment == piece.garment
    :wished(wanted) => wish.grants(garment, wanted)
  }
}

// What's held is in stock or the person's own, and what's wished for could be donated.
spec fn is_real(slot: Slot, request: Request, stock: Stock) -> Bool {
  match slot {
    :held(piece) => plan.exists(piece, request, stock)
    :wished(wanted) =>
      wanted.kind.part.has_size(wanted.min_size) and wanted.kind.part.has_size(wanted.max_size)
  }
}

// The need is met by whichever garments the donors choose.
spec fn always_meets(sketch: Sketch, need: Need) -> Bool {
  every outer: Garment {
    if fills(outer, sketch.outer) {
      match sketch.under {
        none => need.is_met_by(outer)
        some(slot) => every under: Garment {
          if fills(under, slot) { need.is_met_by(outer, under) }
        }
      }
    }
  }
}

spec fn is_sound_for(sketch: Sketch, request: Request, part: Part, stock: Stock) -> Bool {
  is_real(sketch.outer, request, stock)
    and not (sketch.under is some(under) and not is_real(under, request, stock))
    and always_meets(sketch, request.wearer.need(part))
}

spec fn would_dress(prospect: Prospect, request: Request, stock: Stock) -> Bool {
  prospect.sketches.size == Part.all.size
    and every at, sketch in prospect.sketches { is_sound_for(sketch, request, Part.all[at], stock) }
}

// Each waiting person has one prospect, which would dress them, and no donation is counted twice.
pub spec fn is_sound(prospects: [Prospect], waiting: [Request], stock: Stock) -> Bool {
  prospects.size == waiting.size
    and every at, prospect in prospects { would_dress(prospect, waiting[at], stock) }
    and prospects.flat_map(prospect => prospect.donation_ids()).all_distinct(id => id)
}

spec fn follows(layers: Layers, sketch: Sketch) -> Bool {
  fills(layers.outer.garment, sketch.outer) and match (layers.under, sketch.under) {
    (some(under), some(slot)) => fills(under.garment, slot)
    (none, none) => true
    else => false
  }
}

// Any garments that match a prospect make an outfit that keeps the plan's own rules.
pub proof fn gifts_finish_the_outfit(prospect: Prospect, outfit: Outfit, stock: Stock) {
  require would_dress(prospect, outfit.request, stock)
  require outfit.layers.size == prospect.sketches.size
  require every at, layers in outfit.layers { follows(layers, prospect.sketches[at]) }

  claim plan.is_whole(outfit)

  prove every at in 0..5 {
    layers = outfit.layers[at]
    outfit.request.wearer.need(Part.all[at]).is_met_by(layers.outer.garment, layers.under?.garment)
  }

  prove outfit.layers[0].outer.garment.kind == :hat
  prove outfit.layers[1].outer.garment.kind == :coat
  prove outfit.layers[2].outer.garment.kind == :trousers
  prove outfit.layers[3].outer.garment.kind == :mittens
  prove outfit.layers[4].outer.garment.kind == :boots
}

// ## The check

pub fn passes(prospects: [Prospect], waiting: [Request], stock: Stock) -> Bool {
  claim result == is_sound(prospects, waiting, stock)

  if prospects.size != waiting.size { return false }
  for at, prospect in prospects {
    if not prospect.dresses(waiting[at], stock) { return false }
  }

  not has_repeats(prospects.flat_map(prospect => prospect.donation_ids()))
}

fn Prospect.dresses(self, request: Request, stock: Stock) -> Bool {
  claim result == would_dress(self, request, stock)

  if @sketches.size != Part.all.size { return false }
  for at, sketch in @sketches {
    if not sketch.suits(request, Part.all[at], stock) { return false }
  }

  true
}

// Returns the smallest and the largest garment that could fill the slot, at the least warmth.
fn Slot.extremes(self, request: Request, stock: Stock) -> (Garment, Garment)? {
  match self {
    :held(piece) => if piece.is_at_hand(request, stock) {
      (piece.garment, piece.garment)
    } else {
      none
    }
    :wished(Wish { kind, min_size, max_size, min_warmth: warmth }) => {
      if not (kind.part.has_size(min_size) and kind.part.has_size(max_size)) { return none }
      (Garment { kind, size: min_size, warmth }, Garment { kind, size: max_size, warmth })
    }
  }
}

// If the tightest pair of layers and the loosest will do, so will any between.
fn Sketch.suits(self, request: Request, part: Part, stock: Stock) -> Bool {
  claim result == is_sound_for(self, request, part, stock)

  need = request.wearer.need(part)
  (smallest, largest) = @outer.extremes(request, stock) else return false
  under = @under else return need.is_met_by(smallest) and need.is_met_by(largest)
  (smallest_under, largest_under) = under.extremes(request, stock) else return false
  need.is_met_by(smallest, largest_under) and need.is_met_by(largest, smallest_under)
}
