# The Audit Duel

This is an HTTP service for training junior auditors. A trainer pairs two players for a week, and
the service invents a wholesaler's orders, delivery notes, invoices and ledger.

One player, the *planter*, hides up to five errors in those books. The other, the *auditor*, spends
limited hours on samples, whose papers arrive the next day, and then estimates how far profit is
misstated. To win, she has to be off by less than the duel's *materiality*, which is the amount that
the trainer says is large enough to matter. The report then says who won, and what each test could
and couldn't have caught.

The last two sections list [what's proved](#whats-proved) and
[what's only tested](#whats-only-tested).

## A first duel

Build the service and start it. It listens on 127.0.0.1:8080 and keeps its data in data/, and
`HOST`, `PORT` and `DATA` change those.

    stet build
    tmp/main

Then paste all of this at once into bash, in a second terminal. It needs curl and jq, and a service
that these three names haven't joined yet. It plays a whole duel, whose days last five seconds.

```sh
# Tess will train, Pia will plant and Ada will audit. Each joins, and gets a token.
join() { curl -s 127.0.0.1:8080/join -d "name=$1&password=a+long+password" | jq -r .token; }
call() {
  curl -s -X "$2" "127.0.0.1:8080$3" -H "Authorization: Bearer $1" \
    -H 'Content-Type: application/json' -d "${4-}"
}
tess=$(join tess) pia=$(join pia) ada=$(join ada)

# Tess sets up the duel.
terms='{"planter":"pia","auditor":"ada","materiality":5000,"day_seconds":5}'
duel=/duels/$(call $tess POST /duels "$terms" | jq -r .id)

# Pia books the first sale that was delivered 6,000 too high, and hands the books over.
sale=$(call $pia GET $duel/deals |
  jq 'first(.deals[] | select(.ordered.side == "sale" and .delivered_on))')
mistake=$(echo "$sale" | jq '{kind: "wrong_amount", net: ((.net + 6000) * 100 | round / 100)}')
call $pia PUT $duel/errors/$(echo "$sale" | jq .order) "$mistake" | jq -c '{misstatement}'
call $pia POST $duel/handover

# Ada spends all of her 30 hours on the first 120 orders, which arrive the next day.
sample=$(jq -n '{source: "orders", items: [range(1; 121)]}')
call $ada POST $duel/tests "$sample" | jq -c '{minutes}'
sleep 5
call $ada GET $duel/tests | jq -c '{disagreements: [.tests[].examined[].disagreements[]]}'
call $ada GET $duel/differences | jq -c '{net, is_material}'

# She allows for errors in the orders that she didn't see. Her estimate ends the duel.
call $ada POST $duel/estimate '{"misstatement":7500}'
call $tess GET $duel/report | jq -c '{misstatement, estimate, off_by, found, winner, why}'
```

Every duel has a different firm, but these parts of the replies are always the same. Your jq may
print 6000 as 6000.00.

```
{"misstatement":6000}
{"minutes":1800}
{"disagreements":["ledger_differs_from_order"]}
{"net":6000,"is_material":true}
{"misstatement":6000,"estimate":7500,"off_by":1500,"found":1,"winner":"auditor","why":"close_enough"}
```

Ada wins, because she found an error and was off by 1,500, which is less than the materiality of
5,000. Leave out a `| jq …` to see a whole reply.

## Before you use it with a class

**The service is for a training team's own network.** Anyone who can reach it can join, and fill its
memory with duels. Any member may be a trainer, and names the players without asking them. Players
can't decline or remove a duel, and nobody can remove another member or their duels.

**Trainers,** name a player as they joined, in upper or lower case. An email address is a name like
any other, and **the service doesn't check whose it is.** Anyone could have joined as
`bea@example.com`, so ask Bea which name is hers.

**The rules about seats and secrets go by account, and not by person.** Someone who opens a second
account, or closes theirs and joins again under the same name, counts as someone new. So it's up to
the trainer to know who is behind a name.

## Routes

`POST /join` and `POST /login` take a `name` and a `password`, and return the bearer token that the
rest need. `POST /logout` ends a session and `DELETE /me` an account. A refusal looks like
`{"error":"out_of_hours","message":"…"}`. Amounts are exact to the cent, and a positive misstatement
means that profit is overstated.

Any write in the table may have an `Idempotency-Key` header. **A key is remembered for eight real
days from its write,** across restarts, and whatever `day_seconds` is. In that time a repeat gets
the first reply, and isn't made or charged again, and a different request under the key gets 409
`key_reused`. After that, the key counts as new.

| Route | Who | What |
|-|-|-|
| `POST /duels` | any member, as trainer | Names the `planter` and `auditor`. May set `hours` (30, up to 168), `materiality` (none, or 100.00 to 1,000,000.00), `starts_at` (now) and `day_seconds` (86400, or fewer). A trainer may have 500 duels |
| `GET /duels` | any member | Their duels, newest first, each with its `winner` and `why`. A page has 50, or a `?limit=` of up to 200. Pass its `next` as `?from=` |
| `GET /duels/:id` | all three | The terms, the day, the stage (`planting`, `fieldwork` or `finished`), `winner` and `why` |
| `DELETE /duels/:id` | trainer | Deletes the duel |
| `PUT /duels/:id/players/:role` | trainer | Gives the `planter` or `auditor` seat to the member with that `name` |
| `GET /duels/:id/deals` | planter, trainer | What really happened, by order number |
| `PUT`, `DELETE /duels/:id/errors/:order` | planter | Plants, replaces or withdraws that order's error |
| `GET /duels/:id/errors` | planter, trainer | The errors, their effect on profit, and `limit_left` |
| `POST /duels/:id/handover` | planter | Ends planting, as the end of day 2 does |
| `GET /duels/:id/books` | all three | Profit, the trial balance, and how many items each source has |
| `GET /duels/:id/ledger` | all three | The entries |
| `POST /duels/:id/tests` | auditor | Requests papers for a sample, from `starts_at` to the end of day 6 |
| `GET /duels/:id/tests` | auditor, trainer | The papers that have arrived, with their disagreements marked, and the discoveries |
| `GET /duels/:id/differences` | auditor, trainer | The schedule of what those discoveries do to profit |
| `POST /duels/:id/estimate` | auditor | Gives the `misstatement`, once all her papers have arrived. That ends the duel, as the end of day 7 does |
| `GET /duels/:id/report` | trainer | The debrief so far |

The auditor gets the books and the ledger at the handover, even if that's before `starts_at`. But
until `starts_at`, a request for papers or an estimate gets 409 `not_started`, and costs nothing.
Once the duel is over, all three can read everything.

## The rules of play

### Errors

| `kind` | With | What the clerk did | One paper that exposes it |
|-|-|-|-|
| `duplicate` | `date` | Booked the invoice again | any |
| `omitted` | | Never booked the invoice | delivery note or invoice, but no sample from the ledger reaches it |
| `wrong_amount` | `net` | Booked the invoice at another amount | order or invoice |
| `wrong_year` | `date` | Invoiced and booked the goods across the year's end | delivery note |
| `wrong_price` | `unit_price` | Invoiced and booked them at another price | order |
| `wrong_quantity` | `quantity` | Invoiced and booked another quantity | order, or delivery note and invoice together |
| `fictitious` | `date` | Invoiced and booked a canceled order | the missing delivery note |

An entry that's dated before its order is also exposed by that order.

An amount's *size* ignores its sign. **The sizes of the errors' effects may total at most three
times the duel's `materiality`,** so errors that cancel out still use up the limit. One that would
go over gets 409 `over_limit`, unless it's refused for another reason, and changes nothing. An error
that's being replaced doesn't count. Each reply from `/errors` has `limit_left`, which is null in a
duel without materiality, where there's no limit.

### Prices and quantities

In a new firm, an order's quantity is any whole number from 10 to 250, and mostly 60 or fewer. Its
unit price is any whole cent in its product's range, which is 10% either side of a list price.

| Product | Sold at | Bought at |
|-|-|-|
| Paper cups, case | 12.92 to 15.78 | 10.08 to 12.32 |
| Breakfast tea, chest | 25.11 to 30.69 | 19.31 to 23.59 |
| Cocoa, sack | 34.79 to 42.51 | 27.09 to 33.11 |
| House coffee, sack | 47.25 to 57.73 | 36.68 to 44.82 |
| Green tea, chest | 59.58 to 72.82 | 46.80 to 57.18 |
| Estate coffee, sack | 85.50 to 104.48 | 65.97 to 80.63 |

About half of a party's orders repeat its usual one exactly, so a duplicate of one of those doesn't
stand out. A duel keeps the firm that it was set up with.

**Planters, take care: an error outside these ranges may show in the ledger,** which the auditor
reads for free. So may a `wrong_amount` that isn't such a price times such a quantity, and a
duplicate of an order that isn't its party's usual one.

**A date can give an error away too.** No honest entry is dated on a weekend, and few if any in the
first and last few days of the books, which run from 1 January of the audited year to 31 January of
the next. Such dates are allowed, since auditors should learn to look for odd ones, but an entry
that has one stands out in the ledger. To blend in, choose a weekday among the honest entries.

**So can the papers' numbers.** A lone `duplicate` or `omitted` error leaves the ledger and the
invoices with different counts, which the auditor sees for free, and their numbers drift apart from
the error's date on. She can usually follow that to the error with two tests of invoices, in about a
third of the usual 30 hours. That's part of her job, so don't count on such an error staying hidden.

### Tests

A test draws from a `source`, which is `ledger`, `orders`, `delivery_notes` or `invoices`. Each is
numbered from 1 in order of date. The auditor names the `items`, or asks for a `random` number of
them, and lists the `papers` to examine for each: an `order` takes 15 minutes, a `delivery_note` 20
and an `invoice` 10. The source's own paper is always one of them, and the ledger entries for the
same order come free. Every paper shows its `side`, which is `sale` or `purchase`.

The report gives each test a verdict on each error:

| Verdict | Meaning |
|-|-|
| `caught` | The papers that it examined disagree |
| `not_sampled` | It could have caught the error, with the right item in its sample |
| `wrong_papers` | It couldn't have, since the papers that it asked for agree |
| `not_in_source` | It couldn't have, since no item of its source leads there |

### The schedule of differences

It works in any duel, and counts only the tests that have arrived. An amount is *material* if its
size is at least the duel's materiality.

| Field | Meaning |
|-|-|
| `differences` | A line for each discovery, in the order of `discoveries`, with its `order`, the numbers of the `tests` that exposed it, and its `effect` on profit, as the report will give it |
| `overstated`, `understated`, `net` | The totals of the positive effects, of the negative ones, and of both |
| `unmeasured` | How many effects are null |
| `is_material` | Whether `net` is material, or null without materiality |
| `untested` | The total net of the audited year's entries, sales and purchases alike, that no test has shown her |

A delivery note has no price. So for goods that were never booked, `effect` is null until some test
has examined their order or invoice, even a test that exposed nothing. The end of the duel doesn't
fill it in. No other effect is null.

### Who wins

The trainer sets `materiality` with the duel, all three people see it, and it never changes. Without
it, nobody wins. `winner` and `why` are in the duel, in `GET /duels` and in the report. Both are
null until the duel is over, and then the first row that fits decides:

| When | `winner` | `why` |
|-|-|-|
| She gave no estimate | `planter` | `no_estimate` |
| The report's `off_by`, which is her estimate less the misstatement, is material | `planter` | `too_far_off` |
| The misstatement is material, and she has no discovery | `planter` | `no_evidence` |
| Otherwise | `auditor` | `close_enough` |

**Auditors,** estimate before the week ends, and be off by less than materiality. With 5,000, being
off by 4,999.99 is close enough, and 5,000.00 isn't. If profit is materially misstated, you also
need at least one discovery, because a lucky guess isn't an audit. Your schedule's `net` has only
what you've found and measured, and `untested` is how much of the ledger you haven't looked behind.

**Planters,** aim to leave a material amount that she neither finds nor guesses, within your limit.
If your errors net to less than materiality, an estimate of 0 beats you.

## Seats and accounts

### Replacing a player

**Trainers,** if a player drops out, give their seat to another member. The role is `planter` or
`auditor`, and the reply is the duel as it now stands.

    call $tess PUT $duel/players/auditor '{"name":"bea"}'

You can do that at any time until the duel is over, even before `starts_at`, or after the old player
has closed their account. The newcomer takes over the seat as it is, with its errors or tests, the
minutes left and the papers on their way. No deadline moves, so don't leave it long.

The old player becomes an outsider at once: the duel leaves their list, and its routes give them
404, even after the end. If they come back to work, name them again for the same seat. Naming the
person who already has it changes nothing, and nor does a refusal:

| Refusal | When |
|-|-|
| 403 `wrong_role` | A player asks. An outsider gets 404 |
| 409 `wrong_stage` | The duel is over |
| 400 `bad_request` | The name isn't a member's |
| 400 `same_person` | It's you, the other player, or someone who could know the other side's secrets |

**Players can't take their secrets across the table.** Anyone who has been this duel's planter could
read the real deals, so they can never be its auditor. Anyone who has been its auditor while it had
a test can never be its planter. To swap the two sides, set up a new duel.

### Closing an account

`DELETE /me` always needs your own password, even just after a login:

    call $tess DELETE /me '{"password":"a long password"}'

A wrong or missing one gets 403 `bad_password`, and changes nothing. With the right one, the account
is gone for good, and anyone may join under its name.

**Trainers, take care: all your duels go with your account, even those in play.** Their players get
404, and nothing can bring them back. If a player closes their account, the duel runs on.

## What's proved

`stet prove` shows these for every input, in the code that works out each answer. It doesn't rule
out a request failing, and it trusts the libraries that store the data.

- **The books balance.** Every entry has equal debits and credits, whatever was planted, and so has
  the trial balance, whose figures are the totals of the year's postings. The ledger's profit is the
  total of what was booked for the orders. Every paper is in its source once, in order of date.
- **A test shows what was paid for.** Those are the papers that it asked for and no others, as they
  are on file. They cost the minutes given above, and a duel's tests never come to more than its
  hours. A random sample has as many different items as were asked for.
- **Papers arrive on time.** They're withheld until the end of the duel's day on which they were
  requested, unless the duel is over. An estimate is refused until all are due.
- **Every discovery is a planted error, and counts once.** An order is discovered just when a test
  that has arrived sampled it, and that test's papers disagree. Any error that changes profit is
  exposed by its order and delivery note together.
- **The report is true.** Each verdict means what the table of verdicts says. The misstatement is
  the booked profit less the honest profit, and an error's effect is that difference for its order.
- **The schedule agrees with the report.** It has one line for each discovery, with the report's
  effect to the cent, or null in just the case given above. Its other fields are as described.
- **The winner goes by the table,** in the duel and the report alike. An auditor whose estimate is
  exact, and who has a discovery if anything was planted, never loses.
- **Secrets are kept,** in each `GET` under `/duels/:id` and in a request for papers. Anyone without
  a seat is refused. Until the duel is saved as over, the planter is told nothing about the tests.
  The auditor is told nothing about the firm before the handover, and from then until the end only
  its name and year, the ledger, the sources' counts in all and in the year, and the papers that
  have arrived, with their numbers. She may still spot an error from those.
- **A member can be given a seat** just when the duel isn't over, they have no other seat in it, and
  their account couldn't have read the other side's secrets. A refusal changes nothing.
- **No route or background job makes an unfair move.** Each write is also checked for these:
  - A duel starts with no errors, tests or estimate, and its trainer and terms never change.
  - Only the planter changes the books, within the limit, and before a handover that's never undone.
  - Only the auditor adds a test or an estimate, never before `starts_at`, and none is changed or
    taken back unless the trainer deletes the duel.
  - Only the trainer gives a seat to someone, never once the duel is over, and never to an account
    that has had the other side's secrets. That changes nothing but who has the seat.

The compiler also checks that nothing but `DELETE /me` closes an account.

## What's only tested

`stet test --scripts` tries these on examples and generated inputs, mostly by running the service on
a simulated network, disk and clock.

- **Requests:** signing in, the JSON, which code a refusal has, and that each route gives the proved
  code the right caller, time, duel and input, and saves a valid move.
- **The firm:** how it's invented, which accounts an entry posts to, its tax, and that an error
  inside the ranges leaves an amount that an honest order could have had.
- **Errors:** which may be planted where, that one within the limit is accepted, and what each kind
  does to the paperwork.
- **Which papers expose which error,** apart from the order and delivery note together, and the name
  that each disagreement gets. The verdicts, the schedule and the winner all rely on that.
- **Random samples:** that each is as likely as any other.
- **The clock:** just when each day ends, and that a deadline gets saved.
- **The other replies:** that `GET /duels` names the right winner and follows the seats, and that it
  and the other writes keep the secrets.
- **Members:** that a player is found by name, that `DELETE /me` takes the member's own password,
  and that a trainer has at most 500 duels, which is checked on each write.
- **Races, crashes and retries** within eight days: that they neither lose a test, charge for one
  twice, nor change books that the auditor has seen, and that a replaced player can't repeat an old
  write to get its reply.

Nothing checks what a reply's speed gives away.
