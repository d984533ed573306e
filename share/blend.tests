// Each pair is a grower's seeds and plants.
fn blend_of(counts: [(Int, Int)], size: Int, fewest_plants: Int = 1) -> Blend {
  offers =
    counts.map(((seeds, plants)) => Offer { grower_id: "", harvest: Harvest { seeds, plants } })
  Blend(Target { seeds: size, fewest_plants }, offers)
}

test "a blend needs every one of its plants" {
  expect blend_of([(500, 10), (500, 20)], 600, fewest_plants: 30).meets_target()
  short = blend_of([(500, 10), (500, 20)], 600, fewest_plants: 31)
  expect not short.meets_target() and short.missing_plants() == 1 and short.missing_seeds() == 0
}

test "a blend needs every one of its seeds" {
  expect blend_of([(500, 10), (100, 20)], 600).meets_target()
  short = blend_of([(500, 10), (100, 20)], 601)
  expect not short.meets_target() and short.missing_seeds() == 1 and short.missing_plants() == 0
}

test "a plant only counts if a seed can be drawn from it" {
  expect blend_of([(900, 1), (900, 99)], 10).parent_plants() == 10
}

test "a lopsided blend is worth fewer plants than it has" {
  expect blend_of([(500, 10), (500, 20)], 600).effective_plants() == 30

  // 1,000² / (900² / 5 + 100² / 50) is 6.2.
  lopsided = blend_of([(2_000, 5), (100, 50)], 1_000)
  expect lopsided.parent_plants() == 55 and lopsided.effective_plants() == 6
  expect lopsided.largest_even_size() == 110
}

test "rounding alone doesn't make a blend lopsided" {
  expect not blend_of(List.filled(20, (100, 1)), 30, fewest_plants: 20).is_lopsided()
  expect blend_of([(2_000, 5), (100, 50)], 1_000, fewest_plants: 7).is_lopsided()
  expect not blend_of([(2_000, 5), (100, 50)], 1_000, fewest_plants: 6).is_lopsided()
}

test "a blend of nothing has no plants" {
  empty = blend_of([], 600, fewest_plants: 20)
  expect (empty.missing_seeds(), empty.missing_plants()) == (600, 20)
  expect empty.what_it_lacks() == "600 seeds and 20 plants"
  expect (empty.effective_plants(), empty.largest_even_size()) == (0, 0)
}

test "no plant is left out of a batch that has room for it" (counts: List<(u8, u8)>, size: u16) {
  blend = blend_of(
    counts.map(((plants, spare)) => (Int(plants) + spare + 1, Int(plants) + 1)),
    Int(size) + 1,
  )
  expect blend.parent_plants() == min(Int(size) + 1, blend.shares.sum(it => it.harvest.plants))
}

// ## Seed that's held back

// Ann saved 5,000 seeds from 10 plants, Bo 380 from 20, and Cy 150 from 30.
fn beans_holding(held_back: [Int], fewest_plants: Int = 20) -> Blend {
  counts: [(Int, Int)] = [(5_000, 10), (380, 20), (150, 30)]
  offers = List.filled_by(3, i => Offer {
    grower_id: "",
    harvest: Harvest { seeds: counts[i].0, plants: counts[i].1 },
    held_back: held_back[i],
  })

  Blend(Target { seeds: 600, fewest_plants }, offers)
}

fn Blend.draws(self) -> List<Int> { @shares.map(share => share.drawn) }

test "others make up for seed that's held back" {
  expect beans_holding([0, 0, 0]).draws() == [150, 300, 150]
  expect beans_holding([0, 0, 50]).draws() == [167, 333, 100]
  expect beans_holding([0, 100, 50]).draws() == [220, 280, 100]
  expect beans_holding([4_000, 0, 0]).draws() == [150, 300, 150]
  expect beans_holding([0, 0, 150]).draws() == [220, 380, 0]
  expect beans_holding([4_950, 100, 50]).what_it_lacks() == "170 seeds"
}

test "a plant doesn't count if all its seed is held back" {
  expect beans_holding([0, 0, 138], fewest_plants: 42).meets_target()
  expect beans_holding([0, 0, 139], fewest_plants: 42).what_it_lacks() == "1 plant"
}

test "the largest even size is of what's offered, by those who offer any" {
  expect beans_holding([0, 0, 50]).largest_even_size() == 200
  expect beans_holding([0, 0, 150]).largest_even_size() == 570
  nothing = beans_holding([5_000, 380, 150])
  expect (nothing.seeds_offered(), nothing.plants_offered(), nothing.largest_even_size())
    == (0, 0, 0)
}
