import ./mistake { Booked }
import ./samples { small_firm, start, tested }
import ./sampling { Sample }

const next_day = start + 24h

test "any discovery is evidence, even a small one that she can't measure, but a clean test isn't" {
  var firm = small_firm()
  firm.plant(1, :omitted)
  firm.plant(4, :wrong_amount(Booked { net: 250.2 }))
  note = each(1, 2)
  var duel = tested([Sample(:delivery_notes, 6, [note], [])], materiality: 100)
  duel.submit(150, next_day)
  expect decide(duel, firm, next_day) == if note == 1 { :close_enough } else { :no_evidence }
}

test "material errors that cancel out need no evidence" {
  var firm = small_firm(), duel = tested([], materiality: 100)
  for order in [1, 2] { firm.plant(order, :wrong_amount(Booked { net: 200.1 })) }
  duel.submit(0, start)
  expect decide(duel, firm, start) == :close_enough
}

test "nobody wins until the end of the week is saved" {
  var duel = tested([], materiality: 100)
  end = start + 168h
  expect decide(duel, small_firm(), end) is none
  duel.catch_up(end)
  expect decide(duel, small_firm(), each(start, end)) == :no_estimate
}
