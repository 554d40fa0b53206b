# Notes

## Open questions
SPEC.md is silent on these. Each has the answer that the broker gives today.

- **How many voices are enough?** The election file says. It's two by default, and never fewer.
- **Can a majority outvote a dissenter?** No. One report of other figures that add up disputes a station, whether it comes before or after the others agree, until its team or a checker retracts it. So one team can hold a station back, but can't push one through.
- **Do figures that don't add up dispute a station?** Only once as many voices give them as would confirm a tally, since the posted sheet may really say that. Until then they're taken for a slip, and only the checkers hear of them.
- **Is sharing passed along a chain?** Yes. If A shares a team with B, and B a source with C, all three are one voice, whatever figures they give. So a relay can join two voices, and that can withdraw a confirmation. Retracting the relay doesn't part them again: it takes another team with another source.

## Rules that must always hold
1. No desk is given a tally until enough separate voices agree on it. Reports that share a team or a source are one voice.
2. Repeating or relaying a report never adds to its support.
3. A tally whose parts don't add up to its total is never confirmed.
4. Each regional total equals the sum of its currently confirmed stations, including after a dispute.
5. A desk that was given a tally is told if it's later disputed, even if the desk was offline at the time.
6. A report that the broker has acknowledged is never lost.
7. Nobody can speak for another team.
