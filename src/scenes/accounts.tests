// Joining, logging in and closing an account.
import json
import server/scenarios { TestClient, as_user, becomes_true, kill, start, wait }
import ../main { with_server }
import ./helpers { Table, close_account, password_of, post_login, set_up_duel, sign_up }

with scenarios

test "logging out ends only that session, and a restart doesn't bring it back" {
  with_server(() => {
    first = sign_up("ada")
    second = as_user("ada").with_login(post_login("/login", "ada", password_of("ada")))
    expect post_login("/login", "ada", "not her password").status() == 401
    expect second.get("/duels").status() == 200

    expect second.post("/logout", "").status() == 204
    expect second.get("/duels").status() == 401 and first.get("/duels").status() == 200
    kill()
    start([])
    expect second.get("/duels").status() == 401 and first.get("/duels").status() == 200
  })
}

test "a duel outlasts a player's account, but not its trainer's" {
  with_server(() => {
    Table { trainer, planter, auditor, path } = set_up_duel()
    expect close_account(planter, password_of("pia")).status() == 204
    wait(1m)
    expect auditor.get(path).json_at("planter") == "null"
    expect close_account(trainer, password_of("tess")).status() == 204
    expect becomes_true(1m, () => auditor.get(path).status() == 404)
  })
}

// The client has only just logged in.
fn Table.must_keep_account(self, client: TestClient) {
  shown = @people().map(person => person.get(@path).body)
  wait(1s)
  expect close_account(client, "not my password").status() == 403
  expect client.delete("/me").status() == 403
  wait(1m)
  expect @people().map(person => person.get(@path).body) == shown
}

test "a trainer who has just logged in needs her password to close her account" {
  with_server(() => {
    duel = set_up_duel()
    Table { trainer, planter, auditor, path } = duel
    duel.must_keep_account(trainer)
    for client in duel.people() { expect client.get(path).status() == 200 }

    expect close_account(trainer, password_of("tess")).status() == 204
    wait(1m)
    for player in [planter, auditor] { expect player.get(path).status() == 404 }
  })
}

test "an auditor who has just logged in needs her password to close her account" {
  with_server(() => {
    duel = set_up_duel()
    Table { trainer, auditor, path, .. } = duel
    duel.must_keep_account(auditor)
    expect trainer.get(path).text_at("auditor") == "ada"

    expect close_account(auditor, password_of("ada")).status() == 204
    wait(1m)
    expect trainer.get(path).json_at("auditor") == "null"
    duel.hand_over()
  })
}

// How far the clock has moved since a login, which may be backward. A session lasts 30 days.
type SecondsSinceLogin = Int where -86_400 <= it <= 29 * 86_400

type NotHerPassword = no_body | no_field | null | anothers | in_capitals | guessed(Text)

fn NotHerPassword.body(self) -> Text {
  password = match self {
    :no_body => return ""
    :no_field => return `{}`
    :null => return `{"password":null}`
    :anothers => password_of("bob")
    :in_capitals => password_of("ann").upper_ascii()
    :guessed(text) => copy text
  }

  json.object().put("password", password).finish()
}

test "at any time after a login, only a member's own password closes their account" (
  since_login: SecondsSinceLogin,
  is_restarted: Bool,
  sent: NotHerPassword,
) {
  with_server(() => {
    (ann, _) = (sign_up("ann"), sign_up("bob"))
    scenarios.move_clock(Duration.from_seconds(since_login))
    if is_restarted {
      kill()
      start([])
    }

    expect ann.call("DELETE", "/me", sent.body()).status() == 403
    wait(1m)
    expect ann.get("/duels").status() == 200
    expect close_account(ann, password_of("ann")).status() == 204
    expect ann.get("/duels").status() == 401
  })
}
