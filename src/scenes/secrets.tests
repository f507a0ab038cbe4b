// What each player can and can't learn of the other's secret, from any route.
import server/scenarios { TestClient, day, wait }
import server/two_worlds
import ../main { with_server }
import ../mistake { Booked, Dated, Priced }
import ../paperwork { Price }
import ./helpers {
  DealSeen, Table, Terms, duplicate, omitted, roomy_materiality, sample_of, set_up_duel,
}

with scenarios

// The auditor's reply from each of a duel's routes.
fn auditors_replies(duel: Table, order: Int) -> List<Text> {
  Table { auditor, path, .. } = duel
  reads = ["", "/deals", "/errors", "/books", "/ledger", "/tests", "/differences", "/report"]
  var replies = reads.map(part => auditor.get("{path}{part}"))
  replies.extend([
    auditor.get("/duels"),
    auditor.put("{path}/errors/{order}", omitted),
    auditor.delete("{path}/errors/{order}"),
    auditor.post("{path}/tests", `{"source":"ledger","items":[225],"papers":["order"]}`),
    auditor.post("{path}/estimate", `{"misstatement":0}`),
  ])

  replies.map(reply => "{reply.status()} {reply.body}")
}

test "before the handover, the auditor can't tell that an error was planted" {
  with_server(() => {
    duel = set_up_duel(Terms { materiality: each(none, some(roomy_materiality)) })
    order = duel.midyear_sale().order
    unplanted = auditors_replies(duel, order)
    expect duel.planter.put("{duel.path}/errors/{order}", duplicate).status() == 200
    expect auditors_replies(duel, order) == unplanted
  })
}

// Two deals whose entries differ only in their dates, and a third with another party. All three
// were delivered in the audited year.
fn Table.twins_and_another(self) -> (DealSeen, DealSeen, DealSeen) {
  deals = @deals_of_the_year()
  for at, first in deals {
    party = first.ordered.party
    twin = deals[at + 1..].first_where(it => it.ordered.party == party and it.net == first.net)
    other = deals.first_where(it => it.ordered.party != party) else panic("there are 15 parties")
    if twin is some(second) { return (first, second, other) }
  }

  panic("half of a party's orders are alike")
}

// two_worlds would try every pair of words from the deals in these paths, which comes to over a
// million requests. So its scenes send them by `try_planting` and `try_replacing`.
const two_part_writes: [Str] = [
  "PUT /duels/:id/errors/:order",
  "DELETE /duels/:id/errors/:order",
  "PUT /duels/:id/players/:role",
]

fn try_planting(client: TestClient, path: Str, order: Int) {
  _ = client.put("{path}/errors/{order}", omitted)
  _ = client.delete("{path}/errors/{order}")
}

fn try_replacing(client: TestClient, duel: Table) {
  for role in ["planter", "auditor"] {
    for name in ["pia", "ada", "nobody"] { _ = duel.give_seat(role, name, by: client) }
  }
}

// One world has three errors and the other has one, but they have the same ledger. These tests find
// each route by themselves.
test "during fieldwork, the auditor learns nothing from papers that she hasn't been sent" {
  set_time_limit(5m)

  two_worlds.run(with_server, except: two_part_writes, worlds => {
    duel = set_up_duel(Terms { materiality: roomy_materiality })
    Table { planter, auditor, path, .. } = duel
    (first, twin, other) = duel.twins_and_another()
    unit_price = Price(other.ordered.unit_price + 1)
    _ = worlds.secretly_either(
      owner: planter,
      outsiders: [auditor],
      () => {
        _ = duel.plant(first.order, :omitted)
        _ = duel.plant(twin.order, :duplicate(Dated {
          date: first.delivered_on else panic("it was delivered"),
        }))

        duel.plant(other.order, :wrong_price(Priced { unit_price }))
      },
      () => duel.plant(other.order, :wrong_amount(Booked {
        net: unit_price * other.ordered.quantity,
      })),
    )

    // She finds the error that both have, without the invoice that would tell them apart.
    duel.hand_over()
    duel.request(sample_of("orders", [other.order], ["delivery_note"]))
    wait(day)
    expect auditor.get("{path}/tests").json_at("discoveries") == "[{other.order}]"

    // The papers that would tell are still on their way.
    for deal in [first, twin, other] {
      duel.request(sample_of("orders", [deal.order], ["invoice"]))
    }

    expect auditor.post("{path}/estimate", `{"misstatement":0}`).status() == 409
    for deal in [first, twin, other] { try_planting(auditor, path, deal.order) }
    try_replacing(auditor, duel)
  })
}

test "the planter can't tell whether the auditor has made a test" {
  set_time_limit(5m)

  two_worlds.run(with_server, except: two_part_writes, worlds => {
    duel = set_up_duel(Terms { materiality: roomy_materiality })
    Table { planter, auditor, path, .. } = duel
    order = duel.midyear_sale().order
    _ = planter.put("{path}/errors/{order}", duplicate)
    duel.hand_over()
    _ = worlds.secretly(
      owner: auditor,
      outsiders: [planter],
      () => duel.try_request(sample_of("orders", [order], ["delivery_note"])),
    )
    wait(day)
    try_planting(planter, path, order)
    try_replacing(planter, duel)
  })
}
