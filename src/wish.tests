import ./samples { child, garment }

fn wish(kind: Kind, min_size: Int, max_size: Int, min_warmth: Warmth) -> Wish {
  Wish { kind, min_size, max_size, min_warmth }
}

test "a wish for boots keeps to the extra room" {
  feet = child().need(:feet)
  expect alone(feet) == wish(:boots, 34, 36, 4)
  expect over(feet, garment(:socks, 35, 5)) == wish(:boots, 35, 36, 1)
  expect over(feet, garment(:boots, 34, 2)) is none
  expect under(feet, garment(:boots, 37, 2)) is none
}

test "a light coat can be made up from under it or from over it" {
  torso = child().need(:torso)
  expect under(torso, garment(:coat, 146, 3)) == wish(:sweater, 140, 146, 2)
  expect over(torso, garment(:coat, 146, 3)) == wish(:coat, 152, 158, 2)
  expect under(torso, garment(:sweater, 146, 3)) is none
}

test "more warmth than one garment has takes two" {
  torso = Need { ..child().need(:torso), warmth: 7 }
  expect alone(torso) is none and under(torso, garment(:coat, 140, 1)) is none
  expect pair(torso) == (wish(:coat, 146, 158, 4), wish(:sweater, 140, 146, 3))
}
