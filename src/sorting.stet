// Sorts the stock into lots, so that a search only has to count how many of each it gives out.
//
// Garments that are alike make one lot, even if some were returned, so long as it's large enough
// that its holders can always trade. Setting every returned one apart would make a round slow.
import ./clothing { Garment }
import ./plan { Request, Stock }

// A lot that has a `returned_id` is just that donation, and is closed to whoever returned it.
pub data Label { garment: Garment, returned_id: Int? }

pub fn Label.is_open_to(self, returned: [Int]) -> Bool {
  not (@returned_id is some(id) and returned.has(id))
}

// Returns the ids in each lot.
pub fn lots(requests: [Request], stock: Stock) -> Map<Label, List<Int>> {
  var returners = Map<Int, List<Int>>(), alike = Map<Garment, List<Int>>()
  for request in requests {
    for id in request.returned { returners.get_or_insert(id, []).push(request.id) }
  }

  for id, garment in stock { alike.get_or_insert(garment, []).push(id) }

  var sorted = Map<Label, List<Int>>()
  for garment, ids in alike {
    is_one_lot = can_always_trade(ids, returners)
    for id in ids {
      returned_id = if is_one_lot or not returners.has(id) { none } else { some(id) }
      sorted.get_or_insert(Label { garment, returned_id }, []).push(id)
    }
  }

  sorted
}

// Someone who holds a garment that they returned can trade it for any other, except the ones that
// they returned too, and those whose holders returned the same garment.
fn can_always_trade(ids: [Int], returners: Map<Int, List<Int>>) -> Bool {
  var returns_by = Map<Int, Int>(), most_by_one_person = 0, most_of_one_garment = 0
  for id in ids {
    people = returners.get(id) else continue
    most_of_one_garment = max(most_of_one_garment, people.size)
    for person in people {
      returns_by.increment(person)
      most_by_one_person = max(most_by_one_person, returns_by[person])
    }
  }

  ids.size >= most_by_one_person + most_of_one_garment
}

// Reorders a lot, so that no holder has returned the id at their own position. A holder is known by
// their position in `requests`.
pub fn trade(edit ids: List<Int>, holders: [Size], requests: [Request]) {
  for at, holder in holders {
    if not requests[holder].returned.has(ids[at]) { continue }
    var other = 0
    while requests[holder].returned.has(ids[other])
        or (other < holders.size and requests[holders[other]].returned.has(ids[at])) {
      other += 1
    }

    ids.swap(at, other)
  }
}
