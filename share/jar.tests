import ./blend { Offer }
import ./seeds { Harvest }

// Each pair is a grower's seeds and plants, and their ids are "0", "1" and so on.
fn jar_for(counts: [(Int, Int)], size: Int) -> Jar {
  offers = List.filled_by(counts.size, i => Offer {
    grower_id: "{i}",
    harvest: Harvest { seeds: counts[i].0, plants: counts[i].1 },
  })

  Jar(Blend(Target { seeds: size, fewest_plants: 1 }, offers))
}

fn Jar.with_counts(take self, came: [Int]) -> Jar {
  for i, seeds in came { @parts[i].tally.came = seeds }
  self
}

fn Jar.asks(self) -> List<Int> { @parts.map(part => part.tally.asked) }

fn beans() -> Jar { jar_for([(5_000, 10), (380, 20), (150, 30)], 600) }

test "a top-up draws the missing seeds by plants, and others make up a shortage" {
  expect beans().with_counts([150, 300, 120]).topped_up(Set(), Map()).asks() == [10, 20, 0]
  expect beans().with_counts([150, 300, 0]).topped_up(Set(), Map()).asks() == [70, 80, 0]
}

test "a grower with fewer seeds left than plants is still weighed by all their plants" {
  jar = jar_for([(5_000, 10), (205, 20), (900, 30)], 600).with_counts([100, 200, 294])
  expect jar.topped_up(Set(), Map()).asks() == [2, 4, 0]
}

test "a top-up leaves out whoever is disabled, and then may not fill the jar" {
  next = beans().with_counts([150, 300, 0]).topped_up(Set.of(["0"]), Map())
  expect next.asks() == [0, 80, 0] and next.contents().missing_seeds() == 70
}

test "a top-up draws only on what isn't held back" {
  jar = beans().with_counts([150, 300, 0])
  expect jar.topped_up(Set(), Map.of([("1", 50)], it => it)).asks() == [120, 30, 0]
  next = jar.topped_up(Set(), Map.of([("0", 4_800), ("1", 50)], it => it))
  expect next.asks() == [50, 30, 0] and next.contents().missing_seeds() == 70
}

test "whoever came short is never asked again" {
  second = beans()
    .with_counts([150, 300, 0])
    .topped_up(Set(), Map())
    .with_counts([70, 30])
    .topped_up(Set(), Map())
  expect second.asks() == [50, 0, 0] and second.round == 2
  expect second.parts.map(part => part.tally.top_ups.size) == [2, 1, 0]
  expect second.contents().shares.map(share => share.drawn) == [270, 330, 0]
}

test "the largest counts don't overflow" {
  jar = jar_for(List.filled(500, (100_000_000, 100_000)), 100_000_000)
  next = jar.with_counts(List.filled(250, 0) + List.filled(250, 200_000)).topped_up(Set(), Map())
  expect next.asks() == List.filled(250, 0) + List.filled(250, 200_000)
}

// In each round, one grower brings half of what they were asked for, and the rest bring it all.
test "however often a jar is topped up, it's never overfull and nobody gives more than they saved" (
  counts: List<(u8, u8)>,
  size: u8,
  let_downs: List<u8>,
) {
  saved = counts.map(((plants, spare)) => (Int(plants) % 9 + spare + 1, Int(plants) % 9 + 1))
  var jar = jar_for(saved, Int(size) + 1), given = List.filled(saved.size, 0)
  for let_down in let_downs {
    var came = jar.asks()
    if not came.is_empty() { came[let_down % came.size] /= 2 }
    for i, seeds in came { given[i] += seeds }
    jar = jar.with_counts(came)
    expect jar.contents().shares.map(share => share.drawn) == given
    expect given.sum() <= Int(size) + 1
    for i, (seeds, _) in saved { expect given[i] <= seeds }
    if not jar.is_short() { return }
    jar = jar.topped_up(Set(), Map())
  }
}
