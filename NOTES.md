# Notes

## Open questions about the spec

- **Who is a trainer?** The spec doesn't say. Any member may set up a duel between two others, and
  is its trainer. The two aren't asked first.
- **Who wins?** The spec names no winner, so the service doesn't. It reports the errors that were
  found and missed, and how far off the estimate was.
- **Does the auditor have to spot a disagreement herself?** Here she doesn't. The papers arrive with
  their disagreements marked, so her skill is in what she samples and what she infers.

## Rules that must always hold

1. The books still balance to the cent after every planted error.
2. A test exposes an error only if the papers it examined really disagree.
3. Finding one error through two different documents counts as a single discovery.
4. The auditor never spends more hours than she was given.
5. Papers arrive the day after they're requested, and not before.
6. The auditor isn't shown what was planted until the duel is over, and outsiders see nothing.
7. The books don't change once they're handed over, and no test or estimate is taken back.
