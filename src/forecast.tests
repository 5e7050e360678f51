import ./clothing { Kind, Warmth }
import ./samples { full_set, garment, lacking, requests_of, stock_of }

fn held(worn: Garment, donation_id: Int? = none) -> Slot {
  :held(Piece { garment: worn, donation_id })
}

fn wished(kind: Kind, min_size: Int, max_size: Int, min_warmth: Warmth) -> Slot {
  :wished(Wish { kind, min_size, max_size, min_warmth })
}

// A prospect for `lacking([:torso])`.
fn with_torso(outer: Slot, under: Slot? = none) -> Prospect {
  var sketches = full_set().map(own => Sketch { outer: held(own), under: none })
  sketches[1] = Sketch { outer, under }
  Prospect { sketches }
}

// There's one sweater in stock, whose id is 1.
fn accepts(prospects: [Prospect], people: Size = 1) -> Bool {
  waiting = requests_of(List.filled(people, lacking([:torso])))
  passes(prospects, waiting, stock_of([garment(:sweater, 146, 2)]))
}

test "every coat that a wish allows has to fit, and be warm enough" {
  expect accepts([with_torso(wished(:coat, 140, 158, 5))])
  expect not accepts([with_torso(wished(:coat, 139, 158, 5))])
  expect not accepts([with_torso(wished(:coat, 140, 159, 5))])
  expect not accepts([with_torso(wished(:coat, 140, 158, 4))])
  expect not accepts([with_torso(wished(:sweater, 140, 158, 5))])
}

test "the smallest coat that's wished for has to go over the largest sweater" {
  expect accepts([with_torso(wished(:coat, 146, 158, 3), wished(:sweater, 140, 146, 2))])
  expect not accepts([with_torso(wished(:coat, 145, 158, 3), wished(:sweater, 140, 146, 2))])
}

test "a forecast can't leave a person out, or count one twice" {
  prospect = with_torso(wished(:coat, 140, 158, 5))
  count = each(0..4)
  expect accepts(List.filled(count, prospect), people: 2) == (count == 2)
}

test "a forecast can't count on a garment twice, or on one that isn't there" {
  (coat, sweater) = (wished(:coat, 146, 158, 3), garment(:sweater, 146, 2))
  layered = with_torso(coat, held(sweater, 1))
  expect accepts([layered, with_torso(wished(:coat, 140, 158, 5))], people: 2)
  expect not accepts([layered, layered], people: 2)
  expect not accepts([with_torso(coat, held(sweater, 2))])
  expect not accepts([with_torso(coat, held(sweater))])
}

test "a forecast can't count on a garment for the person who returned it" {
  sweater = garment(:sweater, 146, 2)
  request = Request { id: 1, wearer: lacking([:torso]), returned: [1] }
  id = each(1, 2)
  layered = with_torso(wished(:coat, 146, 158, 3), held(sweater, id))
  expect passes([layered], [request], stock_of([sweater, sweater])) == (id == 2)
}
