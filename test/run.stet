// Plays the largest duels on the built server, with real sockets, files and time.
import exec
import json { Json }
import settings
import tasks
import unix
import web

type Money = Decimal(2)

data Login is Json { name: Text, password: Text }
data Joined is Json { token: Text }
data Duel is Json { id: Text }
data Deal { order: Int, delivered_on: Text? }
data Deals is Json { deals: List<Deal> }
data Test is Json { number: Int, arrives_at: Moment }
data Tests is Json { minutes_left: Int, discoveries: List<Int> }
data Schedule is Json { net: Money, unmeasured: Int }
data Report is Json { stage: Text, found: Int, missed: Int, off_by: Money, winner: Text }

data People { trainer: web.Client, planter: web.Client, auditor: web.Client }

// Starts the server, and waits until it says that it's ready.
fn start() -> exec.Child {
  program = settings.program("PROGRAM") else panic("PROGRAM isn't set")
  options = exec.Start { output: :pipe, error: :inherit, overrides: exec.any_environment() }
  :started(server) = exec.start(program, options) else panic("the server didn't start")
  if Exec.stream(server, :output)?.next() is none { panic("the server didn't start") }
  server
}

fn join(name: Str) -> web.Client {
  url = settings.url("URL") else panic("URL isn't set")
  var api = web.Client { site: web.site(url) }
  login = Login { name, password: "a long password" }
  api.auth = web.bearer_from_secret(api.post_json<Joined>("/join", json.encode(login)).token, url)
  api
}

fn check(holds: Bool, what: Literal) {
  if not holds { panic(what) }
}

fn send(client: web.Client, method: Str, path: Url, body: Str) {
  _ = client.request(path, web.Request { method, body: :json(body) })
}

// Returns the id of a duel with the most hours and the most errors, just after its handover.
fn largest_duel(people: People, day_seconds: Int) -> Text {
  terms = json.object()
    .put("planter", "pia")
    .put("auditor", "ada")
    .put("hours", 168)
    .put("materiality", 1_000_000)
    .put("day_seconds", day_seconds)
  id = people.trainer.post_json<Duel>("/duels", terms.finish()).id
  deals = people.planter.get_json<Deals>("/duels/{id}/deals").deals
  for deal in deals.filter(it => it.delivered_on is not none)[..5] {
    send(people.planter, "PUT", "/duels/{id}/errors/{deal.order}", `{"kind":"omitted"}`)
  }

  send(people.planter, "POST", "/duels/{id}/handover", `{}`)
  id
}

fn main() {
  var server = start()
  people = People { trainer: join("tess"), planter: join("pia"), auditor: join("ada") }
  auditor = people.auditor

  // The hours go on as many tests as they can.
  busy = largest_duel(people, 86_400)
  for _ in 0..1008 {
    send(auditor, "POST", "/duels/{busy}/tests", `{"source":"invoices","random":1}`)
  }

  newcomer = join("bea")
  send(people.trainer, "PUT", "/duels/{busy}/players/auditor", `{"name":"bea"}`)

  // They go on as many papers as they can, which includes every invoice.
  thorough = largest_duel(people, 8)
  var arrival = Clock.now()
  for size in [224, 224, 224, 224, 112] {
    sample = json.object().put("source", "invoices").put("random", size).finish()
    arrival = auditor.post_json<Test>("/duels/{thorough}/tests", sample).arrives_at
  }

  // All of that is really on the disk.
  _ = exec.stop(server, :kill, 0s)
  server = start()
  check(newcomer.get_json<Tests>("/duels/{busy}/tests").minutes_left == 0, "a test is lost")

  while Clock.now() < arrival { check(tasks.sleep(100ms) is :woke, "the wait was cut short") }
  check(
    auditor.get_json<Tests>("/duels/{thorough}/tests").discoveries.size == 5,
    "an error isn't found",
  )

  // She has found everything, so her schedule gives the misstatement to the cent.
  schedule = auditor.get_json<Schedule>("/duels/{thorough}/differences")
  check(schedule.unmeasured == 0, "an invoice didn't give its price")
  estimate = json.object().put("misstatement", schedule.net).finish()
  send(auditor, "POST", "/duels/{thorough}/estimate", estimate)
  report = people.planter.get_json<Report>("/duels/{thorough}/report")
  expected = Report { stage: "finished", found: 5, missed: 0, off_by: 0, winner: "auditor" }
  check(report == expected, "the report is wrong")

  // On Windows, :term is a kill.
  stopped = exec.stop(server, :term, 10s)
  check(stopped is :exited(0) or Process.system() is :windows, "the server didn't stop cleanly")
}
