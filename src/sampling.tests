test "a sample includes its own paper, and nothing twice" {
  sample = Sample(:delivery_notes, 9, [9, 1, 9], [:invoice, :invoice])
  expect sample.items == [1, 9] and sample.papers == [:delivery_note, :invoice]
  expect sample.minutes() == 60
  expect Sample(:orders, 9, [2], []).minutes() == 15
}

expect Sample(:ledger, 9, [], [:order]) fails :no_items
expect Sample(:ledger, 9, [1], []) fails :no_papers
expect Sample(:ledger, 9, [1, each(0, 10)], [:order]) fails :no_such_item
