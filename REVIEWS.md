# Reviews

## 2027-01-09, at d990679

### What I tried

On the built server, unless it says otherwise:
- 300 random duels against a separate model written from README.md, with all seven kinds of error,
  dates at the year's ends, and estimates a cent either side of materiality. The limit, ledger,
  discoveries, schedule, verdicts and winner all agreed.
- The edge of each number and date, misspelled fields, odd names, and paging past a deleted duel.
- Every duel route as a stranger and as a replaced player, each player's reads, and repeats of a key
  by other people and on other paths. No secret showed.
- Replacements racing each other and an estimate. 1,008 tests, each sent twice at once, through
  three kills: none was lost or charged twice. 510 duels for one trainer, who then left. No timed
  read took over 10 ms.
- A restart across both deadlines, a second server on the same data, a linked data folder and a
  file cut short. Each either worked or refused to start.
- A repeat a day later, in a scene with a simulated clock.

### Bugs

**1. A member who joins with an email address can never be a player.**
- Input: `POST /join` with the name `bea@example.com`, which gets 200 and a token. A trainer then
  sends `POST /duels` with `{"planter":"pia","auditor":"bea@example.com"}`, or
  `PUT /duels/:id/players/auditor` with `{"name":"bea@example.com"}`.
- Right answer: 201 and 200. README.md says that anyone can join, and that 400 `bad_request` is for
  a name that isn't a member's. She is one: she can log in, and set up duels as a trainer. If such
  names aren't wanted, it's joining that should refuse them.
- What it did: both get 400 `bad_request`, "isn't a member", while joining again gets 409 `taken`.
  No route lets her put it right, short of a new account, and nothing tells her that she needs one.
  `bea@work` fails too. A class that's told to join with their work addresses can't play at all.

**2. A repeat that comes over a day later is made, and charged, again.**
- Input: in a duel with ordinary days, after the handover, the auditor sends `POST /duels/:id/tests`
  with `{"source":"invoices","items":[1]}` and `Idempotency-Key: k1`. She sends the same 25 hours
  later, as she might on her next visit if the first reply was lost.
- Right answer: test 1 again, with 1,790 minutes left. README.md says that a write that repeats the
  header "is made only once", with no time limit, and a duel lasts a week.
- What it did: it made test 2 and left 1,780 minutes, which can't be given back. After 23 hours the
  repeat still got test 1. I saw this with the simulated clock.

### For the owner to decide

I tried each of these. None breaks a written rule of the service, but each could hurt a player.
- **A date on a weekend gives an error away for free.** No honest entry is dated on one: 0 of 67,200
  in 300 firms. But a `fictitious` sale dated Saturday 2026-12-19 was accepted, and was the ledger's
  only weekend entry. README.md warns planters about amounts, and not about dates. Should it warn
  them, or should such dates be refused, or honest ones vary?
- **A planter can become the auditor under the same name.** `pia` planted, was replaced, closed her
  account and joined again as `pia`. Naming `pia` as auditor then got 200, with no warning. The
  service can't tell that it's the same person, and likewise can't tell if a stranger has taken the
  name. Should a closed account's name stay taken?
- **A trainer's `DELETE /me` deletes all their duels at once,** even those in play, and the players
  get 404. NOTES.md says so, but README.md doesn't tell trainers.
