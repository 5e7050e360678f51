import ./samples { child, garment }

test "a coat may be three sizes up, but never too small or too light" {
  torso = child().need(:torso)
  expect torso.is_met_by(garment(:coat, each(140, 141, 158), 5))
  expect not torso.is_met_by(garment(:coat, 159, 5))
  expect not torso.is_met_by(garment(:coat, 139, 5))
  expect not torso.is_met_by(garment(:coat, 140, 4))
  expect not torso.is_met_by(garment(:trousers, 140, 5))
}

test "boots may be two sizes up" {
  size = each(32..=38)
  expect child().need(:feet).is_met_by(garment(:boots, size, 4)) == [34, 35, 36].has(size)
}

test "a caseworker can set the extra room" {
  snug = Wearer { ..child(), extra_room: ExtraRoom { torso: 12, feet: 0 } }
  expect snug.need(:torso).is_met_by(garment(:coat, 152, 5))
  expect not snug.need(:torso).is_met_by(garment(:coat, 153, 5))
  expect not snug.need(:feet).is_met_by(garment(:boots, 35, 5))
}

test "two light layers add up if one fits over the other" {
  torso = child().need(:torso)
  expect torso.is_met_by(garment(:coat, 140, 3), garment(:sweater, 140, 2))
  expect not torso.is_met_by(garment(:coat, 140, 3), garment(:sweater, 140, 1))
  expect not torso.is_met_by(garment(:coat, 140, 3), garment(:sweater, 141, 2))
  expect not torso.is_met_by(garment(:coat, 140, 3), garment(:sweater, 139, 2))
  expect torso.is_met_by(garment(:coat, 146, 3), garment(:coat, 140, 2))
  expect not torso.is_met_by(garment(:coat, 145, 3), garment(:coat, 140, 2))
}

test "socks don't stand in for boots, and boots don't go inside boots" {
  feet = child().need(:feet)
  expect feet.is_met_by(garment(:boots, 35, 2), garment(:socks, 34, 2))
  expect not feet.is_met_by(garment(:socks, 34, 5))
  expect not feet.is_met_by(garment(:socks, 36, 5), garment(:socks, 34, 5))
  expect not feet.is_met_by(garment(:boots, 36, 2), garment(:boots, 34, 2))
}
