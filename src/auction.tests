import ./samples { garment, lacking, requests_of, stock_of }

fn run_with_samples_of(sample_size: Int, bids: Draft) -> (Draft, Int) {
  run(Draft { ..bids, sample_size }, cycles: 1)
}

test "an auction for a few of a large drive's people has that drive's small samples" {
  crowd = Draft(requests_of(List.filled(9_999, lacking([:head]))), stock_of([]))
  expect crowd.sample_size == 200 and crowd.spare_for([0, 1]).sample_size == 200
}

test "bids on small samples dress as many as bids on everything, to within one" {
  set_time_limit(120s)
  var (requests, stock) = samples.random_drive(each(1, 2), 150, 800, ages: 13)
  for edit request in requests { request.wearer.extra_room.torso = 200 }

  (whole, _) = run_with_samples_of(stock.size, Draft(requests, stock))
  (sampled, most_possible) = run_with_samples_of(20, Draft(requests, stock))
  expect sampled.outfit_count() >= whole.outfit_count() - 1
  expect most_possible >= max(sampled.outfit_count(), whole.outfit_count())
}

// Everyone needs a warmth of 8, which only the two piles give. Half of them also need the only
// hats, so the queue alone would dress too few.
test "bids on samples find the one pair of lots that's warm enough" {
  set_time_limit(120s)
  var wearers = List.filled(20, lacking([:torso, :head]))
    + List.filled(20, lacking([:torso]))
    + List.filled(20, lacking([:head]))
  for edit wearer in wearers[..40] { (wearer.warmth.torso, wearer.extra_room.torso) = (8, 200) }

  var garments = List.filled_by(90, at => garment(:coat, 140 + at, 3))
  for pile in [
    garment(:coat, 228, 4),
    garment(:sweater, each(160, 170, 180), 4),
    garment(:hat, 54, 3),
  ] {
    garments += List.filled(20, pile)
  }

  (sold, most_possible) = run_with_samples_of(30, Draft(requests_of(wearers), stock_of(garments)))
  expect sold.outfit_count() == 40 and most_possible == 40
}
