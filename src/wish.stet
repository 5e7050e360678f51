// What to ask donors for, so that any garment that answers the description will do.
import ./clothing { Garment, Kind, Warmth, kind_for }
import ./wearer { Need, smallest_size_over }

pub data Wish { kind: Kind, min_size: Int, max_size: Int, min_warmth: Warmth }
  where min_size <= max_size

pub spec fn grants(garment: Garment, wish: Wish) -> Bool {
  garment.kind == wish.kind
    and wish.min_size <= garment.size <= wish.max_size
    and garment.warmth >= wish.min_warmth
}

// Asks for one garment that's warm enough by itself, if any is.
pub fn alone(need: Need) -> Wish? {
  claim every given: Garment {
    if result is some(wish) and grants(given, wish) { need.is_met_by(given) }
  }

  min_warmth = try Warmth.of(need.warmth)
  Wish {
    kind: kind_for(need.part, is_outerwear: true),
    min_size: need.size,
    max_size: need.largest,
    min_warmth,
  }
}

// Asks for this garment, or a warmer one of its kind and size.
pub fn like(garment: Garment) -> Wish {
  Garment { kind, size, warmth } = garment
  Wish { kind, min_size: size, max_size: size, min_warmth: warmth }
}

// A second layer has some warmth, even if the first leaves none to make up.
fn warmth_to_add(need: Need, partner: Garment) -> Warmth? {
  Warmth.of(max(need.warmth - partner.warmth, 1))
}

// Asks for outerwear to wear over a garment.
pub fn over(need: Need, partner: Garment) -> Wish? {
  claim every given: Garment {
    if result is some(wish) and grants(given, wish) { need.is_met_by(given, partner) }
  }

  min_size = try smallest_size_over(partner)
  if not need.fits(partner) or min_size > need.largest { return none }
  min_warmth = try warmth_to_add(need, partner)
  Wish {
    kind: kind_for(need.part, is_outerwear: true),
    min_size,
    max_size: need.largest,
    min_warmth,
  }
}

// Asks for a base layer to wear under a garment.
pub fn under(need: Need, partner: Garment) -> Wish? {
  claim every given: Garment {
    if result is some(wish) and grants(given, wish) { need.is_met_by(partner, given) }
  }

  if not (partner.kind.is_outerwear and need.fits(partner)) { return none }
  min_warmth = try warmth_to_add(need, partner)
  Wish {
    kind: kind_for(need.part, is_outerwear: false),
    min_size: need.size,
    max_size: partner.size,
    min_warmth,
  }
}

// Asks for outerwear and a base layer. Their sizes only touch, so any two fit over each other.
pub fn pair(need: Need) -> (Wish, Wish) {
  claim every outer: Garment {
    every base: Garment {
      if grants(outer, result.0) and grants(base, result.1) { need.is_met_by(outer, base) }
    }
  }

  middle = min(need.size + need.part.step, need.largest)
  outer = Wish {
    kind: kind_for(need.part, is_outerwear: true),
    min_size: middle,
    max_size: need.largest,
    min_warmth: need.warmth.ceil_div(2),
  }

  base = Wish {
    kind: kind_for(need.part, is_outerwear: false),
    min_size: need.size,
    max_size: middle,
    min_warmth: max(need.warmth / 2, 1),
  }

  (outer, base)
}

// Returns a wish for the garments that would grant both, if there are any.
pub fn Wish.overlap(self, other: Wish) -> Wish? {
  claim every given: Garment {
    (result is some(wish) and grants(given, wish)) == (grants(given, self) and grants(given, other))
  }

  (min_size, max_size) = (max(@min_size, other.min_size), min(@max_size, other.max_size))
  if @kind != other.kind or min_size > max_size { return none }
  Wish { kind: @kind, min_size, max_size, min_warmth: max(@min_warmth, other.min_warmth) }
}
