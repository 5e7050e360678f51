// Proposes outfits. Nothing here is trusted, since plan.stet checks them all.
import ./clothing { Part }
import ./plan { Outfit, Plan, Request, Stock }
import ./rack { Rack }

// The requests have to be in the order that they came in.
pub fn assemble(requests: [Request], stock: Stock) -> Plan {
  var racks = Part.all.map(part => Rack(part, requests, stock))
  for person in 0..requests.size { dress(edit racks, person) }

  var outfits = List<Outfit>()
  for person, request in requests {
    layers = racks.filter_map(each => each.layers(person))
    if not layers.is_empty() { outfits.push(Outfit { request, layers }) }
  }

  Plan.checked(outfits, stock) else panic("the planner proposed outfits that break a rule")
}

// Someone who can't be dressed all over holds nothing, so that it can complete another outfit.
fn dress(edit racks: [Rack], person: Size) {
  if not racks.all(each => each.may_dress(person)) { return }
  for at in 0..racks.size {
    if not racks[at].dress(person) {
      for edit each in racks { each.release(person) }
      return
    }
  }
}
