test "a sample includes its own paper, and nothing twice" {
  sample = Sample(:delivery_notes, 9, [9, 1, 9], [:invoice, :invoice])
  expect sample.items == [1, 9] and sample.papers == [:delivery_note, :invoice]
  expect sample.minutes() == 60
  expect Sample(:orders, 9, [2], []).minutes() == 15
}

expect Sample(:ledger, 9, [], [:order]) fails :no_items
expect Sample(:ledger, 9, [1], []) fails :no_papers
expect Sample(:ledger, 9, [1, each(0, 10)], [:order]) fails :no_such_item

fn drawn(size: Size, count: Size, seed: Int) -> List<Int> {
  chosen_items(NewTest { source: :invoices, items: none, random: size }, count, u64(seed))
}

// A fair count is within five standard deviations of its mean. The seeds are fixed, so these tests
// can't fail by chance.
fn is_fair(count: Int, draws: Int, chance: F64) -> Bool {
  mean = F64(draws) * chance
  (F64(count) - mean).abs() <= 5.0 * (mean * (1.0 - chance)).sqrt()
}

test "a random sample is as likely to have any item as any other" {
  (size, count) = each((20, 224), (120, 240), (1, 7), (6, 7), (7, 7))
  var times = List.filled(count, 0)
  for seed in 0..2000 {
    for item in drawn(Size(size), Size(count), seed) { times[item - 1] += 1 }
  }

  expect times.all(it => is_fair(it, 2000, F64(size) / F64(count)))
}

// A run of neighbors from a random start would pass the test above.
test "every random sample of one size is as likely as any other" {
  var times = Map<List<Int>, Int>()
  for seed in 0..4000 { times.increment(drawn(3, 6, seed).sorted()) }
  expect times.size == 20 and times.all((_, it) => is_fair(it, 4000, 1.0 / 20.0))
}
