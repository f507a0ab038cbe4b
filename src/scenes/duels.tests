// Setting up a duel, naming its players, and listing and deleting it.
import unicode
import server/scenarios
import ../main { with_server }
import ./helpers { Table, Terms, is_refused, path_of, post_duel, sample_of, set_up_duel, sign_up }

with scenarios

test "a duel takes three different members" {
  with_server(() => {
    tess = sign_up("tess")
    for name in ["pia", "ada"] { _ = sign_up(name) }
    expect post_duel(tess, Terms { auditor: "nobody" }).text_at("field") == "auditor"
    for (planter, auditor) in [("pia", "PIA"), ("tess", "ada"), ("pia", "tess")] {
      expect post_duel(tess, Terms { planter, auditor }).text_at("error") == "same_person"
    }

    made = post_duel(tess)
    expect made.status() == 201 and made.text_at("your_role") == "trainer"
    expect made.text_at("planter") == "pia" and made.text_at("auditor") == "ada"
  })
}

test "members who joined with email addresses can play a duel" {
  with_server(() => {
    trainer = sign_up("tess")
    (planter, auditor) = (sign_up("cal@work"), sign_up("bea@example.com"))
    made = post_duel(trainer, Terms { planter: "cal@work", auditor: "BEA@example.com" })
    expect made.status() == 201 and made.text_at("auditor") == "bea@example.com"

    duel = Table { trainer, planter, auditor, path: path_of(made) }
    duel.must_be_listed_once(planter, "planter")
    duel.must_be_listed_once(auditor, "auditor")
    duel.hand_over()
    duel.request(sample_of("invoices", [1]))
  })
}

test "a member can be named for either seat, in either case, whatever their name looks like" {
  with_server(() => {
    duel = set_up_duel()
    for name in ["bea@example.com", "Bea@Work", "a@", "@", "Zoë@café.fr", "Ann Lee", "Ольга"] {
      _ = sign_up(name)
      for written in [copy name, unicode.upper(name), unicode.lower(name)] {
        for (role, terms) in [
          ("planter", Terms { planter: written }),
          ("auditor", Terms { auditor: written }),
        ] {
          expect post_duel(duel.trainer, terms).text_at(role) == name
          expect duel.another().give_seat(role, written).text_at(role) == name
        }
      }
    }
  })
}

test "a duel has 1 to 168 hours, and days of 1 to 86,400 seconds" {
  with_server(() => {
    trainer = set_up_duel().trainer
    for hours in [1, 168] {
      made = post_duel(trainer, Terms { hours })
      expect made.status() == 201 and made.int_at("hours") == hours
    }

    for day_seconds in [1, 86_400] {
      made = post_duel(trainer, Terms { day_seconds })
      expect made.status() == 201 and made.int_at("day_seconds") == day_seconds
    }

    for hours in [0, 169] {
      expect is_refused(post_duel(trainer, Terms { hours }), "bad_request", 400)
    }

    for day_seconds in [0, 86_401] {
      expect is_refused(post_duel(trainer, Terms { day_seconds }), "bad_request", 400)
    }
  })
}

test "a duel may have a materiality, which all three people see" {
  with_server(() => {
    duel = set_up_duel()
    Table { trainer, path, .. } = duel
    expect trainer.get(path).json_at("materiality") == "null"
    for (amount, shown) in [(100.0, "100.00"), (1e6, "1000000.00"), (5000.0, "5000.00")] {
      made = post_duel(trainer, Terms { materiality: amount })
      expect made.status() == 201 and made.json_at("materiality") == shown
      for client in duel.people() {
        expect client.get(path_of(made)).json_at("materiality") == shown
        expect client.get("/duels").json_at("duels.0.materiality") == shown
      }
    }

    for amount in [99.99, 1_000_000.01, 5000.005, 0.0, -5000.0] {
      refused = post_duel(trainer, Terms { materiality: amount })
      expect is_refused(refused, "bad_request", 400)
    }
  })
}

test "a duel can be set up ahead of its week, but not after its first day" {
  with_server(() => {
    trainer = set_up_duel().trainer
    (past, far) = ("2027-02-28T09:00:00Z", "9999-12-31T00:00:00Z")
    expect post_duel(trainer, Terms { starts_at: past }).text_at("error") == "too_late"
    expect post_duel(trainer, Terms { starts_at: far }).text_at("error") == "too_early"
    made = post_duel(trainer, Terms { starts_at: "2027-03-08T00:00:00Z" })
    expect made.int_at("day") == 1 and made.text_at("stage_ends_at") == "2027-03-10T00:00:00.000Z"
  })
}

test "each duel has a firm of its own, whose real deals the auditor can't see" {
  with_server(() => {
    (a, b) = (set_up_duel(), set_up_duel(Terms { planter: "sam", auditor: "bea" }, "tom"))
    deals = a.planter.get("{a.path}/deals")
    expect deals.int_at("year") == 2026 and deals.int_at("deals.size") == 240
    expect a.trainer.get("{a.path}/deals").body == deals.body
    expect b.planter.get("{b.path}/deals").body != deals.body
    expect a.auditor.get("{a.path}/deals").status() == 403
  })
}

test "a duel is shown to its three people, and only its trainer can delete it" {
  with_server(() => {
    Table { trainer, planter, auditor, path } = set_up_duel()
    for (client, role) in [(trainer, "trainer"), (planter, "planter"), (auditor, "auditor")] {
      expect client.get(path).text_at("your_role") == role
      expect client.get("/duels").text_at("duels.0.your_role") == role
    }

    outsider = sign_up("otto")
    expect outsider.get(path).status() == 404 and outsider.delete(path).status() == 404
    expect outsider.get("/duels").int_at("duels.size") == 0
    expect planter.delete(path).status() == 403 and auditor.delete(path).status() == 403
    expect trainer.delete(path).status() == 204
    expect auditor.get(path).status() == 404 and auditor.get("/duels").int_at("duels.size") == 0
  })
}

test "duels are listed in pages, newest first" {
  with_server(() => {
    Table { trainer, auditor, path, .. } = set_up_duel()
    _ = post_duel(trainer, Terms { planter: "ada", auditor: "pia" })
    first = auditor.get("/duels?limit=1")
    expect first.int_at("duels.size") == 1 and first.text_at("duels.0.your_role") == "planter"
    second = auditor.get("/duels?limit=1&from={first.text_at("next")}")
    expect "/duels/{second.text_at("duels.0.id")}" == path
  })
}

test "a trainer has at most 500 duels, and a page has 50 of them, or up to 200" {
  with_server(() => {
    Table { trainer, path, .. } = set_up_duel()
    for _ in 1..500 { expect post_duel(trainer).status() == 201 }
    expect is_refused(post_duel(trainer), "conflict")

    expect trainer.get("/duels").int_at("duels.size") == 50
    expect trainer.get("/duels?limit=200").int_at("duels.size") == 200
    for limit in [0, 201] {
      expect is_refused(trainer.get("/duels?limit={limit}"), "bad_request", 400)
    }

    expect trainer.delete(path).status() == 204 and post_duel(trainer).status() == 201
  })
}
