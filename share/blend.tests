// Each pair is a grower's seeds and plants.
fn blend_of(counts: [(Int, Int)], size: Int, fewest_plants: Int = 1) -> Blend {
  offers =
    counts.map(((seeds, plants)) => Offer { grower_id: "", harvest: Harvest { seeds, plants } })
  Blend(Target { seeds: size, fewest_plants }, offers)
}

test "a blend needs every one of its plants" {
  expect blend_of([(500, 10), (500, 20)], 600, fewest_plants: 30).meets_target()
  short = blend_of([(500, 10), (500, 20)], 600, fewest_plants: 31)
  expect not short.meets_target() and short.missing_plants() == 1 and short.missing_seeds() == 0
}

test "a blend needs every one of its seeds" {
  expect blend_of([(500, 10), (100, 20)], 600).meets_target()
  short = blend_of([(500, 10), (100, 20)], 601)
  expect not short.meets_target() and short.missing_seeds() == 1 and short.missing_plants() == 0
}

test "a plant only counts if a seed can be drawn from it" {
  expect blend_of([(900, 1), (900, 99)], 10).parent_plants() == 10
}

test "a lopsided blend is worth fewer plants than it has" {
  expect blend_of([(500, 10), (500, 20)], 600).effective_plants() == 30

  // 1,000² / (900² / 5 + 100² / 50) is 6.2.
  lopsided = blend_of([(2_000, 5), (100, 50)], 1_000)
  expect lopsided.parent_plants() == 55 and lopsided.effective_plants() == 6
  expect lopsided.largest_even_size() == 110
}

test "rounding alone doesn't make a blend lopsided" {
  expect not blend_of(List.filled(20, (100, 1)), 30, fewest_plants: 20).is_lopsided()
  expect blend_of([(2_000, 5), (100, 50)], 1_000, fewest_plants: 7).is_lopsided()
  expect not blend_of([(2_000, 5), (100, 50)], 1_000, fewest_plants: 6).is_lopsided()
}

test "a blend of nothing has no plants" {
  empty = blend_of([], 600, fewest_plants: 20)
  expect (empty.missing_seeds(), empty.missing_plants()) == (600, 20)
  expect empty.what_it_lacks() == "600 seeds and 20 plants"
  expect (empty.effective_plants(), empty.largest_even_size()) == (0, 0)
}

test "no plant is left out of a batch that has room for it" (counts: List<(u8, u8)>, size: u16) {
  blend = blend_of(
    counts.map(((plants, spare)) => (Int(plants) + spare + 1, Int(plants) + 1)),
    Int(size) + 1,
  )
  expect blend.parent_plants() == min(Int(size) + 1, blend.shares.sum(it => it.harvest.plants))
}
