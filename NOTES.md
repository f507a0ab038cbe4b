# Notes

## Open questions about the spec

None.

## Rules that must always hold

1. The books still balance to the cent after every planted error.
2. A test exposes an error only if the papers it examined really disagree.
3. Finding one error through two different documents counts as a single discovery.
4. The auditor never spends more hours than she was given.
5. Papers arrive the day after they're requested, and not before. Those of any newly accepted
   request are due no more than one of the duel's days later.
6. The auditor isn't shown what was planted until the duel is over, and outsiders see nothing.
   Until then she learns only the ledger, the sources' counts and numbering, and the papers that she
   paid for and that have arrived. Her schedule of differences tells her no more than those do.
7. The books don't change once they're handed over, and no test or estimate is taken back.
8. The planter learns nothing of the auditor's tests until the duel is over.
9. A random sample is as likely to be any set of items as any other.
10. The report's verdicts are true of each test, and its misstatement is the booked profit less the
    honest profit.
11. In a new firm, a wrong price or quantity that's inside README.md's ranges leaves a ledger amount
    that an honest order could have had.
12. No test or estimate is added before `starts_at`.
13. Each effect in the schedule is that error's effect in the report, to the cent, and no error is
    counted twice.
14. The sizes of the planted effects never total more than three times the duel's materiality, if it
    has one. Materiality never changes.
15. Nobody wins until the duel is over, or in a duel without materiality.
16. A replacement changes only who has that seat. The books, the tests, the hours and the deadlines
    stay as they were.
17. Only the trainer gives a seat to someone, and never once the duel is over.
18. Nobody has two seats in a duel at once.
19. Any member can be given a seat by their name, unless a rule about seats refuses them.
20. No account is closed without its own password.
21. A write that's repeated under its key within eight days is made, and charged, only once.
22. A former planter never audits that duel, and a former auditor plants in it only if she left
    before any test. That goes by account, and a closed account's name is free again.

## Other rules

- A duel's days are counted from `starts_at`, and not by the calendar, so "the next day" is when
  the next of those begins. Before the start, the day is shown as 1, and the planter may plant and
  hand over. The start may be up to 366 days ahead.
- `not_started` comes before `out_of_hours` and `papers_on_their_way`, and after a move's other
  refusals. A stored test that was requested before the start keeps its charge, and its papers
  arrive as day 1 ends.
- A stage that the clock has ended is saved as ended, so setting the clock back doesn't reopen it.
  Moves stop at the deadline itself. The next stage is shown, with the books or the secrets that it
  opens, once it's saved, a moment later.
- The audited year is the one before the duel was set up. The books run on through the next January,
  and hold only trading on credit, with 20% tax: no cash and no stock. Profit is sales less
  purchases, and a deal belongs to the year of its delivery. In a duel that's set up in January, the
  books may run past today.
- Each duel has a new firm with 240 orders, of which 16 were canceled. A party's usual order is for
  20 to 44, and about one in six of the other orders is for more than 60. A typical profit is about
  142,000. Only a party's usual order recurs, so that looking for matching entries is a test that
  works.
- An order holds at most one error. An error has to change the audited year's profit, and be dated
  inside the books. The planter may plant none.
- Entries and papers are numbered after the planting, so there are no gaps. But a sharp auditor can
  compare the sources' counts, which are free, and their numbers to narrow down a missing or extra
  entry. That's part of the job, and isn't a discovery until she has examined the papers.
- Papers arrive with their disagreements marked, so she doesn't have to spot them herself.
- A paper that doesn't exist costs as much as one that does. An item that's named twice in one test
  is charged once, and in two tests twice.
- The estimate is refused while papers are on their way. If the week ends without one, the report
  has none.
- Names match letter for letter, apart from case, as they do at a login. So "ß" isn't "SS", and "İ"
  isn't "i". A reply spells a name as its member did when joining.
- Players can't decline or remove a duel, and nobody removes another member or their duels.
- A trainer has at most 500 duels. If a player leaves, the duel runs on by the clock, and their name
  is null until the trainer gives the seat to someone.
- Guessing at `DELETE /me` is slowed: after five wrong passwords in quick succession a try waits,
  and after ten it gets 429. A body that can't be read as a JSON object or a form gets 400 or 415.
- In a replacement, `wrong_role` comes before `wrong_stage`, and that before any refusal of the
  name. So once the duel is over, even naming the seat's own player gets 409.
- A replaced player gets 404 even for a repeat of an earlier write's `Idempotency-Key`. If they get
  the seat back, or the duel is deleted, the repeat gets its first reply again. For a player's
  move, 404 for having no seat comes before 409 `key_reused`.
- A refusal doesn't use up a key. A member may have 100,000 keys at once, and a new one then gets
  429 `too_many`.
- A discovery whose effect is still null is a discovery all the same, so it saves the auditor from
  `no_evidence`.
