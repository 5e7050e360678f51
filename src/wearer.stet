// A person's measurements, and the rules for what fits them and keeps them warm.
import json { Json }
import ./clothing { Garment, Part, max_warmth }

pub data Sizes { head: Int, torso: Int, legs: Int, hands: Int, feet: Int }
  where Part.head.has_size(head)
      and Part.torso.has_size(torso)
      and Part.legs.has_size(legs)
      and Part.hands.has_size(hands)
      and Part.feet.has_size(feet), "has a size that isn't on the scale for its part"

// Two layers can't give more than this.
pub type RequiredWarmth = Int where 1 <= it <= 2 * max_warmth

pub data Warmths {
  head: RequiredWarmth = 3,
  torso: RequiredWarmth = 5,
  legs: RequiredWarmth = 3,
  hands: RequiredWarmth = 3,
  feet: RequiredWarmth = 4,
}

pub type Room = Int where 0 <= it <= 200
pub type BootRoom = Int where 0 <= it <= 4

// How much larger than the person a garment may be.
pub data ExtraRoom {
  head: Room = 4,
  torso: Room = 18,
  legs: Room = 12,
  hands: Room = 2,
  feet: BootRoom = 2,
}

const default_room = ExtraRoom {}

// The extra room as a request or a saved row gives it. A part that's left out has its default, and
// so does a null for any but the feet.
pub data GivenRoom {
  head: Room? = none,
  torso: Room? = none,
  legs: Room? = none,
  hands: Room? = none,
  feet: BootRoom = default_room.feet,
}

pub ExtraRoom is StandIn {
  fn stand_in(self) -> GivenRoom {
    GivenRoom { head: @head, torso: @torso, legs: @legs, hands: @hands, feet: @feet }
  }

  fn from_stand_in(take given: GivenRoom) -> ExtraRoom? {
    ExtraRoom {
      head: given.head else default_room.head,
      torso: given.torso else default_room.torso,
      legs: given.legs else default_room.legs,
      hands: given.hands else default_room.hands,
      feet: given.feet,
    }
  }
}

pub type Wardrobe = List<Garment> where it.size <= 50

pub data Wearer {
  sizes: Sizes,
  warmth: Warmths = Warmths {},
  extra_room: ExtraRoom = ExtraRoom {},
  owns: Wardrobe = [],
}

pub Wearer is Json { is_saved = true }

// What one part of one person's body needs. A garment's size has to be from `size` to `largest`.
pub data Need { part: Part, size: Int, largest: Int, warmth: RequiredWarmth }

fn Need.new(part: Part, size: Int, room: Room, warmth: RequiredWarmth) -> Need {
  Need { part, size, largest: min(size + room, part.largest), warmth }
}

pub fn Wearer.need(self, part: Part) -> Need {
  match part {
    :head => Need(part, @sizes.head, @extra_room.head, @warmth.head)
    :torso => Need(part, @sizes.torso, @extra_room.torso, @warmth.torso)
    :legs => Need(part, @sizes.legs, @extra_room.legs, @warmth.legs)
    :hands => Need(part, @sizes.hands, @extra_room.hands, @warmth.hands)
    :feet => Need(part, @sizes.feet, @extra_room.feet, @warmth.feet)
  }
}

pub fn Need.fits(self, garment: Garment) -> Bool {
  garment.kind.part == @part and @size <= garment.size <= @largest
}

// Returns the smallest outerwear that fits over a garment, or none if nothing does. Outerwear is
// cut to go over a base layer of its own size, and has to be a size up to go over more outerwear.
pub fn smallest_size_over(under: Garment) -> Int? {
  if under.kind == :boots { return none }
  if under.kind.is_outerwear { under.size + under.kind.part.step } else { under.size }
}

pub fn Need.is_met_by(self, outer: Garment, under: Garment? = none) -> Bool {
  if not (outer.kind.is_outerwear and @fits(outer)) { return false }
  layer = under else return outer.warmth >= @warmth
  @fits(layer)
    and smallest_size_over(layer) is some(smallest)
    and outer.size >= smallest
    and outer.warmth + layer.warmth >= @warmth
}
