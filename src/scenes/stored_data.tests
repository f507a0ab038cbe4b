// The server on data that earlier builds saved, all on 9 January 2027. The tokens, hashes and
// numbers below are from those builds' replies, and the accounts exist only in these files.
import codec
import sha256
import server/scenarios { Reply, TestClient, as_user }
import ../main { with_stored_data }
import ./helpers { Table, Terms, first_order, is_refused, no_misstatement, one_invoice, post_duel }

with scenarios

fn with_token(name: Str, token: Str) -> TestClient {
  as_user(name).with_header("authorization", "Bearer {token}")
}

fn hash_of(reply: Reply) -> Text { codec.hex(sha256.sha256(reply.body)) }

// From a build before materiality. It has a duel that starts on 30 January, whose firm has the
// old fixed prices, and whose auditor has already requested one order.
const test_before_the_start = embed "stored/test_before_the_start/"

test "a stored duel keeps its firm, and a test that was requested before the start" {
  with_stored_data(test_before_the_start, now: "2027-01-09T02:00:00Z", () => {
    path = "/duels/066498becf7ee05e51f04fcb14d6c693"
    planter = with_token("pia", "s_3624152d8fb35e4b7da778f36f14f3b4")
    auditor = with_token("ada", "s_4a2e1a0bfa7a79e5a450e399d8b99a5f")
    expect hash_of(planter.get("{path}/deals"))
      == "ad2d8e669d6bb7c5000d798a53cbca09cf8b192877b32217be3a94e7de47e329"
    expect hash_of(auditor.get("{path}/ledger"))
      == "538a50fa88f57910dab48ae45d29bcd845d424b2425df2527936a721890f4770"

    expect is_refused(auditor.post("{path}/tests", first_order), "not_started")
    expect is_refused(auditor.post("{path}/estimate", no_misstatement), "not_started")
    tests = auditor.get("{path}/tests")
    expect tests.int_at("tests.size") == 1 and tests.int_at("minutes_left") == 1785
    expect tests.text_at("tests.0.arrives_at") == "2027-01-31T02:00:00.000Z"

    // It was saved before there was any materiality.
    for field in ["materiality", "winner", "why"] {
      expect auditor.get(path).json_at(field) == "null"
    }

    errors = planter.get("{path}/errors")
    expect errors.json_at("errors") == `[{"order":1,"mistake":{"kind":"omitted"},"effect":280.00}]`
    expect errors.json_at("limit_left") == "null"
  })
}

// From a build before replacements. Its duel starts on 16 January, and is still at
// planting.
const duel_not_started = embed "stored/duel_not_started/"

test "a player can be replaced in a stored duel that hasn't started" {
  with_stored_data(duel_not_started, now: "2027-01-09T06:00:00Z", () => {
    was = Table {
      trainer: with_token("tess", "s_e5978892f06faf1739dc0bba7c71ad73"),
      planter: with_token("pia", "s_ff2e08d8c81c72e86bf26f2335e907d5"),
      auditor: with_token("ada", "s_0d1ae081f1f75c38ba16970b488f8b03"),
      path: "/duels/06649c8e43ed20a4dc7d41a799a5a371",
    }

    was.must_be_listed_once(was.auditor, "auditor")
    duel = was.with_new("auditor", "bea")
    Table { auditor, path, .. } = duel
    duel.hand_over()
    expect hash_of(auditor.get("{path}/ledger"))
      == "2ebd1cbc62c74f27f32c031add0a4ffdb3be1cf61fb4fe747c3477dfecef6aeb"
    expect is_refused(auditor.post("{path}/tests", first_order), "not_started")
    duel.must_be_listed_once(auditor, "auditor")
    duel.must_shut_out(was.auditor)
  })
}

// From a build that couldn't seat bea@example.com, after she had joined, and that kept a key
// for only a day. Ada has requested `one_invoice` under the key k1.
const email_name_and_key = embed "stored/email_name_and_key/"

fn with_email_name_and_key(scene: fn(Table)) {
  with_stored_data(email_name_and_key, now: "2027-01-09T10:00:00Z", () => scene(Table {
    trainer: with_token("tess", "s_67184f977723402d9856982e25a9f2a4"),
    planter: with_token("pia", "s_4c744d7c8305bf80f75aa08c7a495b77"),
    auditor: with_token("ada", "s_9f6ae8b298f4835f9da476fdbf44ec76"),
    path: "/duels/06649f8a810990c327aa5bde48f733a0",
  }))
}

test "a stored member with an email address can replace a player" {
  with_email_name_and_key(duel => {
    expect duel.give_seat("auditor", "bea@example.com").status() == 200
    duel.must_be_listed_once(with_token("bea", "s_c29a496ee135bb1df78f5b7e8cc892ae"), "auditor")

    for (refused, code) in [
      (duel.give_seat("planter", "bea@example.com"), "same_person"),
      (duel.give_seat("auditor", "nobody@example.com"), "bad_request"),
      (post_duel(duel.trainer, Terms { auditor: "nobody@example.com" }), "bad_request"),
    ] {
      expect is_refused(refused, code, 400)
    }
  })
}

test "a key that was stored when keys lasted only a day still works" {
  with_email_name_and_key(duel => {
    expect duel.try_request(one_invoice, key: "k1").int_at("number") == 1
    duel.must_have_paid_for_one_invoice()
  })
}
