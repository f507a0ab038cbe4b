// The steps that the scenes share.
import json { Json }
import time { Date }
import server/scenarios { Reply, TestClient, anonymous, as_user }
import ../ledger { Money }
import ../mistake { Booked, Mistake }
import ../paperwork { Order }
import ../samples { date }

// Accounts

pub fn password_of(name: Str) -> Text { "{name} picked this one" }

pub fn post_login(path: Str, name: Str, password: Str) -> Reply {
  anonymous().post(path, "name={name}&password={password}", :form)
}

pub fn sign_up(name: Str) -> TestClient {
  as_user(name).with_login(post_login("/join", name, password_of(name)))
}

pub fn close_account(client: TestClient, password: Str) -> Reply {
  client.call("DELETE", "/me", json.object().put("password", password).finish())
}

pub fn with_key(client: TestClient, key: Str) -> TestClient {
  client.with_header("idempotency-key", key)
}

// Replies and the clock

pub fn is_refused(reply: Reply, code: Str, status: Int = 409) -> Bool {
  reply.status() == status and reply.text_at("error") == code
}

pub fn cents(reply: Reply, path: Str) -> Int {
  (Money.read(reply.json_at(path)) else panic("that's an amount")).units
}

pub fn set_clock(to: Moment) {
  scenarios.move_clock(to - Moment.from_ms(scenarios.checkpoint().at))
}

// Setting up a duel

// What a trainer sends to set up a duel. A field that's none is left out. The types are wider than
// the server's, so that a test can send what it has to refuse.
pub data Terms is Json {
  planter: Text = "pia",
  auditor: Text = "ada",
  hours: Int? = none,
  materiality: F64? = none,
  starts_at: Text? = none,
  day_seconds: Int? = none,
}

// Its limit has room for the whole of any order.
pub const roomy_materiality = 10_000.0

pub fn post_duel(trainer: TestClient, terms: Terms = Terms {}) -> Reply {
  trainer.post("/duels", json.encode(terms))
}

pub fn path_of(made: Reply) -> Text { "/duels/{made.text_at("id")}" }

// The three people in a duel, and its path.
pub data Table { trainer: TestClient, planter: TestClient, auditor: TestClient, path: Text }

// Signs up three people, and sets up their duel. By default Tess trains, Pia plants and Ada audits.
pub fn set_up_duel(terms: Terms = Terms {}, trainer_name: Str = "tess") -> Table {
  trainer = sign_up(trainer_name)
  (planter, auditor) = (sign_up(terms.planter), sign_up(terms.auditor))
  Table { trainer, planter, auditor, path: path_of(post_duel(trainer, terms)) }
}

// The same people at a new duel.
pub fn Table.another(self, terms: Terms = Terms {}) -> Table {
  Table { ..self, path: path_of(post_duel(@trainer, terms)) }
}

pub fn Table.people(self) -> List<TestClient> { [@trainer, @planter, @auditor] }

// Choosing a deal

pub data DealSeen { order: Int, ordered: Order, net: Money, delivered_on: Date? }
data DealsSeen is Json { deals: List<DealSeen> }

pub fn Table.deals(self) -> List<DealSeen> {
  body = @planter.get("{@path}/deals").body
  json.try_decode<DealsSeen>(body)?.deals else panic("the planter is shown the deals")
}

// Those that were delivered in the audited year, which in a scene is 2026.
pub fn Table.deals_of_the_year(self) -> List<DealSeen> {
  @deals().filter(deal => deal.delivered_on?.year == 2026)
}

pub fn Table.canceled_deals(self) -> List<DealSeen> {
  @deals().filter(deal => deal.delivered_on is none)
}

// The last sale that was delivered before July.
pub fn Table.midyear_sale(self) -> DealSeen {
  july = date("2026-07-01")
  @deals().last_where(deal => {
    deal.ordered.side is :sale and deal.delivered_on is some(delivery) and delivery < july
  }) else panic("no sale was delivered in half a year")
}

// Two sales and a purchase, all delivered in the audited year.
pub fn Table.sales_and_purchase(self) -> (DealSeen, DealSeen, DealSeen) {
  deals = @deals_of_the_year()
  sales = deals.filter(deal => deal.ordered.side is :sale)
  (sales[0], sales[1], deals.filter(deal => deal.ordered.side is :purchase)[0])
}

// The planter's moves

pub const omitted = `{"kind":"omitted"}`
pub const duplicate = `{"kind":"duplicate","date":"2026-07-01"}`

pub fn Table.try_plant(self, order: Int, mistake: Mistake) -> Reply {
  @planter.put("{@path}/errors/{order}", json.encode(mistake))
}

pub fn Table.plant(self, order: Int, mistake: Mistake) -> Reply {
  reply = @try_plant(order, mistake)
  expect reply.status() == 200
  reply
}

pub fn Table.book_too_high(self, deal: DealSeen, excess: Money) -> Reply {
  @try_plant(deal.order, :wrong_amount(Booked { net: deal.net + excess }))
}

pub fn Table.try_handover(self, by: TestClient? = none) -> Reply {
  (by else @planter).post("{@path}/handover", "")
}

pub fn Table.hand_over(self) { expect @try_handover().status() == 204 }

// The auditor's moves

pub const one_invoice = `{"source":"invoices","items":[1]}`
pub const first_order = `{"source":"orders","items":[1]}`
pub const no_misstatement = `{"misstatement":0}`

pub fn sample_of(source: Str, items: List<Int>, papers: List<Text> = []) -> Text {
  json.object().put("source", source).put("items", items).put("papers", papers).finish()
}

pub fn Table.try_request(self, sample: Str, key: Str? = none) -> Reply {
  (key.map(it => with_key(@auditor, it)) else @auditor).post("{@path}/tests", sample)
}

pub fn Table.request(self, sample: Str) { expect @try_request(sample).status() == 201 }

pub fn Table.estimate(self, misstatement: Money) {
  body = json.object().put("misstatement", misstatement).finish()
  expect @auditor.post("{@path}/estimate", body).status() == 204
}

pub fn Table.schedule(self) -> Reply { @auditor.get("{@path}/differences") }

pub fn Table.must_have_paid_for_one_invoice(self) {
  tests = @auditor.get("{@path}/tests")
  expect tests.int_at("tests.size") == 1 and tests.int_at("minutes_left") == 1790
}

// The winner

pub fn result_in(reply: Reply, prefix: Str = "") -> Text {
  "{reply.json_at("{prefix}winner")} {reply.json_at("{prefix}why")}".replace(`"`, "")
}

// The winner and why, as all three people are shown it. It has to be their newest duel.
pub fn Table.result(self) -> Text {
  shown = result_in(@trainer.get("{@path}/report"))
  is_over = @trainer.get(@path).text_at("stage") == "finished"
  for client in @people() {
    expect result_in(client.get(@path)) == shown
    expect result_in(client.get("/duels"), "duels.0.") == shown
    if is_over { expect result_in(client.get("{@path}/report")) == shown }
  }

  shown
}

// Seats

pub fn Table.give_seat(self, role: Str, name: Str, by: TestClient? = none) -> Reply {
  (by else @trainer).put("{@path}/players/{role}", json.object().put("name", name).finish())
}

// Signs up a newcomer, gives them the seat, and returns the table with them at it.
pub fn Table.with_new(self, role: Str, name: Str) -> Table {
  newcomer = sign_up(name)
  expect @give_seat(role, name).status() == 200
  if role == "planter" {
    Table { ..self, planter: newcomer }
  } else {
    Table { ..self, auditor: newcomer }
  }
}

// What there is to read under a duel's path, apart from the duel itself.
pub const duel_parts: [Str] = [
  "deals", "errors", "books", "ledger", "tests", "differences", "report",
]

pub fn Table.must_shut_out(self, client: TestClient) {
  var replies = duel_parts.map(part => client.get("{@path}/{part}"))
  replies.extend([
    client.get(@path),
    client.put("{@path}/errors/1", omitted),
    client.delete("{@path}/errors/1"),
    @try_handover(by: client),
    client.post("{@path}/tests", first_order),
    client.post("{@path}/estimate", no_misstatement),
    @give_seat("auditor", "ada", by: client),
    client.delete(@path),
  ])

  for reply in replies { expect reply.status() == 404 }
  expect client.get("/duels").int_at("duels.size") == 0
}

pub fn Table.must_be_listed_once(self, client: TestClient, role: Str) {
  listed = client.get("/duels")
  expect listed.int_at("duels.size") == 1 and "/duels/{listed.text_at("duels.0.id")}" == @path
  expect listed.text_at("duels.0.your_role") == role
}
