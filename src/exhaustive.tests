// Slow searches that try everything, for the planner and the appeal to be compared with.
import ./clothing { Part }
import ./plan { Piece, Request, Stock }

// Returns the donations of every way to keep one part warm.
pub fn ways_to_dress(request: Request, part: Part, stock: Stock) -> List<List<Int>> {
  Request { wearer, received, returned, .. } = request
  pieces = (wearer.owns + received).map(own => Piece { garment: own, donation_id: none })
    + stock.filter_map((id, donated) => {
      if returned.has(id) { none } else { Piece { garment: donated, donation_id: id } }
    })

  var ways = List<List<Int>>()
  for outer in pieces {
    if wearer.need(part).is_met_by(outer.garment) {
      ways.push([outer.donation_id].filter_map(id => id))
      continue
    }

    for under in pieces {
      if wearer.need(part).is_met_by(outer.garment, under.garment) {
        ways.push([outer.donation_id, under.donation_id].filter_map(id => id))
      }
    }
  }

  if ways.any(way => way.is_empty()) { [[]] } else { ways }
}

pub fn can_dress_all(ways_for_each: [List<List<Int>>], used: [Int]) -> Bool {
  ways = ways_for_each.first() else return true
  ways.any(way => not way.any(id => used.has(id)) and can_dress_all(ways_for_each[1..], way + used))
}
