import ./books { Source }
import ./evidence { Paper }
import ./samples { on, small_firm, start, tested }

fn sample(source: Source, items: [Int], papers: [Paper]) -> Sample {
  Sample(source, 7, items, papers)
}

test "one error is one discovery, however many papers, entries and tests expose it" {
  var firm = small_firm()
  firm.plant(1, :duplicate(on("2026-03-10")))
  firm.plant(4, :omitted)
  duel = tested([
    sample(:invoices, [3], []),
    sample(:ledger, [1, 2, 3], [:order, :invoice]),
    sample(:delivery_notes, [1, 2, 3], []),
  ])

  books = Books(firm)
  wrong = duel.tests.map(test => examine(books, test.sample).filter(it => it.disagrees()))
  expect wrong.map(found => found.map(it => it.order)) == [[4], [1, 1], [1, 4]]
  expect discoveries_so_far(duel, books, start + 24h) == [4, 1]
  expect discoveries_so_far(duel, books, start + 24h - 1us) == []
}
