# The Audit Duel

An HTTP service for training auditors. A trainer pairs two players for a week, and the service
invents a wholesaler's orders, delivery notes, invoices and ledger. The *planter* hides up to five
errors in them. The *auditor* spends limited hours on samples, whose papers arrive the next day, and
then estimates how far profit is misstated. The report says what each test could and couldn't have
caught.

## Running it

    stet build
    tmp/main

It listens on 127.0.0.1:8080 and keeps its data in data/. `HOST`, `PORT` and `DATA` change those.
This plays a duel whose days last five seconds:

```sh
call() { curl -s -X "$2" "127.0.0.1:8080$3" -H "Authorization: Bearer $1" ${4:+--json "$4"}; echo; }
field() { sed "s/.*\"$1\":\"\([^\"]*\)\".*/\1/"; }
join() { curl -s 127.0.0.1:8080/join -d "name=$1&password=a+long+password" | field token; }
tess=$(join tess) pia=$(join pia) ada=$(join ada)

duel=/duels/$(call $tess POST /duels '{"planter":"pia","auditor":"ada","day_seconds":5}' | field id)

# If order 7 happens to have been canceled, this is refused. GET $duel/deals shows them all.
call $pia PUT $duel/errors/7 '{"kind":"duplicate","date":"'$(($(date +%Y) - 1))'-09-15"}'
call $pia POST $duel/handover

call $ada GET $duel/books
call $ada POST $duel/tests '{"source":"orders","items":[7],"papers":["invoice"]}'
sleep 5
call $ada GET $duel/tests
call $ada POST $duel/estimate '{"misstatement":1500.00}'
call $tess GET $duel/report
```

## Routes

`POST /join` and `POST /login` take a `name` and a `password`, and return the bearer token that the
rest need. `POST /logout` ends a session and `DELETE /me` an account. A refusal looks like
`{"error":"out_of_hours","message":"…"}`, and a write that repeats an `Idempotency-Key` header is
made only once. Amounts are exact to the cent, and a positive misstatement means that profit is
overstated.

| Route | Who | What |
|-|-|-|
| `POST /duels` | any member, as trainer | Names the `planter` and `auditor`. May set `hours` (30, up to 168), `starts_at` (now) and `day_seconds` (86400, or fewer) |
| `GET /duels` | any member | Their duels, newest first. Pass a page's `next` as `?from=` |
| `GET /duels/:id` | all three | The day, and the stage: `planting`, `fieldwork` or `finished` |
| `DELETE /duels/:id` | trainer | Deletes the duel |
| `GET /duels/:id/deals` | planter, trainer | What really happened, by order number |
| `PUT`, `DELETE /duels/:id/errors/:order` | planter | Plants, replaces or withdraws that order's error |
| `GET /duels/:id/errors` | planter, trainer | The errors, and their effect on profit |
| `POST /duels/:id/handover` | planter | Ends planting, as the end of day 2 does |
| `GET /duels/:id/books` | all three | Profit, the trial balance, and how many items each source has |
| `GET /duels/:id/ledger` | all three | The entries |
| `POST /duels/:id/tests` | auditor | Requests papers for a sample, up to the end of day 6 |
| `GET /duels/:id/tests` | auditor, trainer | The papers that have arrived, where they disagree, and the discoveries |
| `POST /duels/:id/estimate` | auditor | Gives the `misstatement` and ends the duel, as the end of day 7 does |
| `GET /duels/:id/report` | trainer | The debrief so far |

The auditor gets the books and the ledger at the handover. Once the duel is over, all three can read
everything.

### Errors

| `kind` | With | What the clerk did | One paper that exposes it |
|-|-|-|-|
| `duplicate` | `date` | Booked the invoice again | any |
| `omitted` | | Never booked the invoice | delivery note or invoice, but no sample from the ledger reaches it |
| `wrong_amount` | `net` | Booked the invoice at another amount | order or invoice |
| `wrong_year` | `date` | Invoiced and booked the goods across the year's end | delivery note |
| `wrong_price` | `unit_price` | Invoiced and booked them at another price | order |
| `wrong_quantity` | `quantity` | Invoiced and booked another quantity | order, or delivery note and invoice together |
| `fictitious` | `date` | Invoiced and booked a canceled order | the missing delivery note |

An entry that's dated before its order is also exposed by that order.

### Tests

A test draws from a `source`, which is `ledger`, `orders`, `delivery_notes` or `invoices`. Each is
numbered from 1 in order of date. The auditor names the `items`, or asks for a `random` number of
them, and lists the `papers` to examine for each: an `order` takes 15 minutes, a `delivery_note` 20
and an `invoice` 10. The source's own paper is always one of them, and the ledger entries for the
same order come free.

The report gives each test a verdict on each error:

| Verdict | Meaning |
|-|-|
| `caught` | The papers that it examined disagree |
| `not_sampled` | It could have caught the error, with the right item in its sample |
| `wrong_papers` | It couldn't have, since the papers that it asked for agree |
| `not_in_source` | It couldn't have, since no item of its source leads there |

## What's proved

- Every ledger entry has equal debits and credits, whatever was planted, and so has the trial
  balance. That each account has the right balance is only tested.
- An honest deal's papers never disagree, in any combination, and every discovery is a planted error.
- Any error that changes profit is exposed by its order and delivery note together.
- No error is listed twice among the discoveries, however many papers or tests exposed it. That the
  list takes in just the tests whose papers have arrived is only tested.
- The minutes charged for a duel's tests never come to more than its hours.
- A request for papers is dated the duel's current day, and they're due as that day ends. They're
  withheld until then, unless the duel is over, and an estimate is refused until all
  are due.
- The functions that hand out a duel refuse anyone without a seat in it, and those for its deals
  and errors refuse the auditor until it's over. What each route then sends is only tested.

These are checked on every write, and tested: only the planter changes the books, and only before
the handover; only the auditor adds a test or an estimate; and none is taken back.

These are only tested: the invented firms, each error's effect on profit, which disagreement is named
for which error, the report's verdicts and totals, and that races, crashes and retries neither lose
a test nor charge for one twice.
