// The kinds of clothes, and how they're measured.
import json { Json }
import sql { Row }

// Each part of the body has its own scale of sizes, on which `step` is one size up. The ranges run
// from a baby to a very large adult, and catch a size that was given on another scale.
pub table Part | smallest: Int | largest: Int | step: Int | unit: Str {
  head         | 30            | 70           | 2         | "cm around the head"
  torso        | 44            | 230          | 6         | "cm of height"
  legs         | 44            | 230          | 6         | "cm of height"
  hands        | 0             | 14           | 1         | "glove size"
  feet         | 14            | 54           | 1         | "EU shoe size"
}

pub fn Part.has_size(self, size: Int) -> Bool { @smallest <= size <= @largest }

// Each part has one kind that faces the weather, and one that's only worn underneath.
pub table Kind | part: Part | is_outerwear: Bool {
  hat          | :head      | true
  balaclava    | :head      | false
  coat         | :torso     | true
  sweater      | :torso     | false
  trousers     | :legs      | true
  leggings     | :legs      | false
  mittens      | :hands     | true
  liners       | :hands     | false
  boots        | :feet      | true
  socks        | :feet      | false
}

pub Kind is Json
pub Kind is Row

pub table kind_for(part: Part, is_outerwear: Bool) -> Kind {
  :head  | true  => :hat
  :head  | false => :balaclava
  :torso | true  => :coat
  :torso | false => :sweater
  :legs  | true  => :trousers
  :legs  | false => :leggings
  :hands | true  => :mittens
  :hands | false => :liners
  :feet  | true  => :boots
  :feet  | false => :socks
}

pub const max_warmth = 5

pub type Warmth = Int where 1 <= it <= max_warmth

pub data Garment { kind: Kind, size: Int, warmth: Warmth }
  where kind.part.has_size(size), "has a size that isn't on the scale for its kind"

pub Garment is Json
pub Garment is Row
