# Reviews

## 2027-01-09, at d990679

### What I tried

On the built server, unless it says otherwise:
- 300 random duels against a separate model written from README.md, with all seven kinds of error,
  dates at the year's ends, and estimates a cent either side of materiality. The limit, ledger,
  discoveries, schedule, verdicts and winner all agreed.
- The edge of each number and date, misspelled fields, odd names, and paging past a deleted duel.
- Every duel route as a stranger and as a replaced player, each player's reads, and repeats of a key
  by other people and on other paths. No secret showed.
- Replacements racing each other and an estimate. 1,008 tests, each sent twice at once, through
  three kills: none was lost or charged twice. 510 duels for one trainer, who then left. No timed
  read took over 10 ms.
- A restart across both deadlines, a second server on the same data, a linked data folder and a
  file cut short. Each either worked or refused to start.
- A repeat a day later, in a scene with a simulated clock.

### Bugs

**1. A member who joins with an email address can never be a player.**
- Input: `POST /join` with the name `bea@example.com`, which gets 200 and a token. A trainer then
  sends `POST /duels` with `{"planter":"pia","auditor":"bea@example.com"}`, or
  `PUT /duels/:id/players/auditor` with `{"name":"bea@example.com"}`.
- Right answer: 201 and 200. README.md says that anyone can join, and that 400 `bad_request` is for
  a name that isn't a member's. She is one: she can log in, and set up duels as a trainer. If such
  names aren't wanted, it's joining that should refuse them.
- What it did: both get 400 `bad_request`, "isn't a member", while joining again gets 409 `taken`.
  No route lets her put it right, short of a new account, and nothing tells her that she needs one.
  `bea@work` fails too. A class that's told to join with their work addresses can't play at all.

**2. A repeat that comes over a day later is made, and charged, again.**
- Input: in a duel with ordinary days, after the handover, the auditor sends `POST /duels/:id/tests`
  with `{"source":"invoices","items":[1]}` and `Idempotency-Key: k1`. She sends the same 25 hours
  later, as she might on her next visit if the first reply was lost.
- Right answer: test 1 again, with 1,790 minutes left. README.md says that a write that repeats the
  header "is made only once", with no time limit, and a duel lasts a week.
- What it did: it made test 2 and left 1,780 minutes, which can't be given back. After 23 hours the
  repeat still got test 1. I saw this with the simulated clock.

### For the owner to decide

I tried each of these. None breaks a written rule of the service, but each could hurt a player.
- **A date on a weekend gives an error away for free.** No honest entry is dated on one: 0 of 67,200
  in 300 firms. But a `fictitious` sale dated Saturday 2026-12-19 was accepted, and was the ledger's
  only weekend entry. README.md warns planters about amounts, and not about dates. Should it warn
  them, or should such dates be refused, or honest ones vary?
- **A planter can become the auditor under the same name.** `pia` planted, was replaced, closed her
  account and joined again as `pia`. Naming `pia` as auditor then got 200, with no warning. The
  service can't tell that it's the same person, and likewise can't tell if a stranger has taken the
  name. Should a closed account's name stay taken?
- **A trainer's `DELETE /me` deletes all their duels at once,** even those in play, and the players
  get 404. NOTES.md says so, but README.md doesn't tell trainers.

## 2027-01-09, at 68933b9

I looked where the review above didn't, and found no new bug. The code hasn't changed since, so its
two bugs and three questions are still open.

### What I tried

All on the built server:
- Data from four earlier builds, back to 9e6133e, with duels at every stage, after a clean stop and
  after a kill. Each read the same after the upgrade, kept its keys and deadlines, and took
  replacements until it was over. The older builds then refused to start on it.
- A full memory, and a data file that couldn't grow. Of 900 tests, the 558 that got 201 were there
  after a restart, and none that got 507 was.
- A trainer leaving while others set up duels, request papers and replace players, and a kill just
  after one with 500 duels left. No duel stayed behind, and no request got 500.
- 3,000 duels with the same deadlines, of which those that I sampled had moved on within 0.3 s. 100
  callers at once, each listing 200 finished duels with most of their hours spent: the slowest
  took 2.5 s.
- Time zones, leap seconds, exponents, nulls, repeated fields, numbers that overflow, odd paths,
  HEAD, and 29 odd names, most of them not English. Each was read rightly or refused, apart from
  `a@`, which is bug 1 again.
- The accounts, tax and profit of 480 firms, the evenness of 1,000 random samples, a logout followed
  by a kill, and README.md's example as it's written.
- What a reply's speed tells the planter. Over 3,000 reads of the duel, 180 tests added 7 µs to
  130 µs, and 5 tests added nothing. I wouldn't act on that.

### For the owner to decide

None of these breaks a written rule, and README.md or NOTES.md admits the first two.
- **One stranger can stop everyone's tests, and only they can clear it up.** With
  `STET_MEMORY=256M`, nine accounts made 4,097 duels in four seconds. An auditor's request for
  papers in another duel then got 507, while its clock ran on, and nobody could join. An estimate
  still worked. Even one account's 500 duels, all naming `ada`, put her real one on page 11 of her
  list, and she can't remove them. Should joining take an invitation, or should someone be able to
  remove a member?
- **The papers' numbers lead to a lone `duplicate` or `omitted` error.** The free counts say which
  of the two there is. Every 15th invoice, set beside the ledger's numbers, says roughly where, and
  a second test finds it. A script did that in 99 of 100 duels, typically in 10 of the 30 hours.
  NOTES.md calls this part of the job, but README.md doesn't warn planters. Should it?
- **Some weekdays give an error away too.** In 480 firms, no honest entry was dated before
  2026-01-05 or after 2027-01-26. But a `fictitious` deal on Friday 2026-01-02 and a `wrong_year` on
  Thursday 2027-01-28 were accepted, and were the ledger's first and last entries. Refusing
  weekends, as the review above asks about, wouldn't cover these.
- **`DELETE /me` with a wrong password deletes the account,** if it comes within ten minutes of
  logging in. No password is needed in that time, and one that's sent isn't checked. A trainer's
  duels go with the account. Neither README.md nor NOTES.md gives this rule. Should it always ask?
