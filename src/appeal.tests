import ./clothing { Garment }
import ./planner
import ./samples { garment, lacking, requests_of, stock_of }
import ./wearer { Wearer }

fn asks(wearers: [Wearer], garments: [Garment] = []) -> List<Text> {
  wanted(requests_of(wearers), stock_of(garments)).map(group => {
    items = group.items.map(
      line => "{line.quantity} {line.kind.name} {line.min_size}-{line.max_size} warmth {line.min_warmth}"
    )
    "{group.outfits} from {items.join(", ")}"
  })
}

expect asks([]).is_empty()

test "garments that finish an outfit each come first, with the most wanted at the top" {
  expect asks([lacking([:head, :hands]), lacking([:torso]), lacking([:feet]), lacking([:feet])])
    == [
      "3 from 2 boots 34-36 warmth 4, 1 coat 140-230 warmth 5",
      "1 from 1 hat 54-70 warmth 3, 1 mittens 5-14 warmth 3",
    ]
}

test "one coat in stock isn't counted for two people" {
  expect asks([lacking([:torso, :feet]), lacking([:torso, :feet])], [garment(:coat, 140, 5)])
    == ["1 from 1 boots 34-36 warmth 4", "1 from 1 coat 140-230 warmth 5, 1 boots 34-36 warmth 4"]
}

test "stock is counted for whoever it brings nearest to an outfit" {
  wearers = [lacking([:torso, :hands, :feet]), lacking([:torso, :feet])]
  expect asks(wearers, [garment(:coat, 140, 5)])[0] == "1 from 1 boots 34-36 warmth 4"
}

test "a sweater that's owned or in stock makes a lighter coat do" {
  sweater = garment(:sweater, 140, 3)
  expect asks([lacking([:torso], [sweater])]) == ["1 from 1 coat 140-230 warmth 2"]
  expect asks([lacking([:torso]), lacking([:torso])], [sweater])
    == ["2 from 1 coat 140-230 warmth 2, 1 coat 140-230 warmth 5"]
}

test "people of nearly the same height share a line, which fits them all" {
  wearers = [137, 140, 143].map(height => {
    var wearer = lacking([:torso])
    wearer.sizes.torso = height
    wearer
  })

  expect asks(wearers) == ["3 from 2 coat 140-230 warmth 5, 1 coat 143-230 warmth 5"]
}

test "donating what the first groups ask for finishes their outfits" (
  seed: u64,
  gives_largest: Bool,
) {
  set_time_limit(120s)
  (requests, stock) = samples.random_drive(seed, 12, 30, ages: 3)
  (waiting, left) = planner.assemble(requests, stock).plan.leaves(requests, stock)

  var with_gifts = copy left, promised = 0, next_id = 1_000
  for group in wanted(waiting, left) {
    expect group.items_per_outfit >= 1
    expect group.items.sum(line => line.quantity) == group.outfits * group.items_per_outfit
    for line in group.items {
      for _ in 0..line.quantity {
        size = if gives_largest { line.max_size } else { line.min_size }
        with_gifts[next_id] = garment(line.kind, size, line.min_warmth)
        next_id += 1
      }
    }

    promised += group.outfits
    expect planner.assemble(waiting, with_gifts).plan.outfits.size >= promised
  }

  expect promised == waiting.size
}
