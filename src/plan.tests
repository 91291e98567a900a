import ./samples { short, small_ship, voyage_of }

test "a plan is refused if support is missing on any one leg" {
  gap = each(0, 1, 2, 3)
  bases = [0, 1, 2].filter(leg => leg != gap).map(leg => short("{leg}", 1, 1, leg, leg + 1))
  plan = accept(small_ship().hull, voyage_of(bases + [short("top", 1, 2, 0, 3)]))
  expect (plan is none) == (gap < 3)
}
