import ./samples

test "bids on small samples dress as many as bids on everything, to within one" {
  set_time_limit(120s)
  var (requests, stock) = samples.random_drive(each(1, 2), 150, 800, ages: 13)
  for edit request in requests { request.wearer.extra_room.torso = 200 }

  (whole, _) = run(Draft(requests, stock), cycles: 1, sample_size: stock.size)
  (sampled, most_possible) = run(Draft(requests, stock), cycles: 1, sample_size: 20)
  expect sampled.outfit_count() >= whole.outfit_count() - 1
  expect most_possible >= max(sampled.outfit_count(), whole.outfit_count())
}
