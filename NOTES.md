# Notes

## Open questions about the spec

None.

## Rules that must always hold

1. The books still balance to the cent after every planted error.
2. A test exposes an error only if the papers it examined really disagree.
3. An error is one discovery, and one line of the schedule, however many documents expose it.
4. The report's verdicts are true of each test, and its misstatement is the booked profit less the
   honest profit. Each effect in the schedule is that error's effect in the report, to the cent.
5. The auditor never spends more hours than she was given, and adds no test or estimate before
   `starts_at`.
6. Papers arrive the day after they're requested, and not before. Those of any newly accepted
   request are due no more than one of the duel's days later.
7. A random sample is as likely to be any set of items as any other.
8. Outsiders see nothing of a duel. Until it's over, the planter learns nothing of the auditor's
   tests, and the auditor isn't shown what was planted. She learns only the ledger, the sources'
   counts and numbering, and the papers that she paid for and that have arrived. Her schedule of
   differences tells her no more than those do.
9. The books don't change once they're handed over, and no test or estimate is taken back.
10. In a new firm, a wrong price or quantity that's inside README.md's ranges leaves a ledger amount
    that an honest order could have had.
11. The sizes of the planted effects never total more than three times the duel's materiality, if it
    has one. Materiality never changes.
12. Nobody wins until the duel is over, or in a duel without materiality.
13. Only the trainer gives a seat to someone, never once the duel is over, and that changes nothing
    but who has the seat. Any member can be named for it, except that nobody has two seats at once,
    a former planter never audits that duel, and a former auditor plants in it only if she left
    before any test. That goes by account, and not by name.
14. No account is closed without its own password.
15. A write that's repeated under its key within eight days is made, and charged, only once.

## Other rules

**The clock**
- A duel's days are counted from `starts_at`, and not by the calendar, so "the next day" is when
  the next of those begins. The start may be up to 366 days ahead. Before it, the day is shown as 1,
  and the planter may plant and hand over.
- `not_started` comes before `out_of_hours` and `papers_on_their_way`, and after a move's other
  refusals. A test in older data that was requested before the start counts as one of day 1.
- Moves stop at a deadline itself. The next stage is shown, with the books or the secrets that it
  opens, once it's saved, a moment later. Setting the clock back then doesn't reopen the old one.

**The firm**
- The audited year is the one before the duel was set up, so in January the books may run past
  today. They hold only trading on credit, with 20% tax: no cash and no stock. Profit is sales less
  purchases, and a deal belongs to the year of its delivery.
- Each duel has a new firm with 240 orders, of which 16 were canceled. A party's usual order is for
  20 to 44, and about one in six of the other orders is for more than 60. A typical profit is about
  142,000. Only a party's usual order recurs, so that looking for matching entries is a test that
  works.
- An order holds at most one error. An error has to change the audited year's profit, and be dated
  inside the books. The planter may plant none.
- Entries and papers are numbered after the planting, so there are no gaps.

**Fieldwork**
- A paper that doesn't exist costs as much as one that does. An item that's named twice in one test
  is charged once, and in two tests twice.
- A discovery whose effect is still null is a discovery all the same, so it saves the auditor from
  `no_evidence`.
- An estimate is at most 1,000,000,000.00 either way. If the week ends without one, the report has
  none.

**Members and seats**
- Names match letter for letter, apart from case, as they do at a login. So "ß" isn't "SS", and "İ"
  isn't "i". A reply spells a name as its member did when joining.
- If a player closes their account, their name is null until the trainer gives the seat to someone.
- In a replacement, `wrong_role` comes before `wrong_stage`, and that before any refusal of the
  name. So once the duel is over, even naming the seat's own player gets 409.
- Guessing at `DELETE /me` is slowed: after five wrong passwords in quick succession a try waits,
  and after ten it gets 429. A body that can't be read as a JSON object or a form gets 400 or 415.

**Idempotency keys**
- A replaced player gets 404 for any move under a key that they've used, even a repeat, until they
  get the seat back. Once the duel is deleted, a repeat gets its first reply, and a different move
  under its key gets 404 in place of 409 `key_reused`.
- A refusal doesn't use up a key. A member may have 100,000 keys at once, and a new one then gets
  429 `too_many`.
