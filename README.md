# Corroborated Tally Wire
A TCP broker that passes on a polling station's tally only after independent observers agree, and tells the same audience if it's later disputed. **Teams** of volunteers send reports. Each region's **desk** gets confirmed figures and a running total. **Checkers** get disagreements, with likely slips pointed out.

    stet build
    tmp/main --listen 127.0.0.1:7000 --election example/election.json --tokens example/tokens --data data

- [The election file](example/election.json) has the quorum, the columns that add up to a sheet's total, and each region's stations.
- [The tokens file](example/tokens) says who may connect. Make real tokens with `openssl rand -hex 16`. A team can have several, so each volunteer can have their own.
- On a real network, add `--certificate FILE --key FILE` to require TLS.

## A short session
Connect with any line-based client, such as `nc 127.0.0.1 7000`. Three teams report, each on its own connection:

    > AUTH example-token-eagles
    OK team=eagles
    > REPORT D010101 ama eagles ama-photo mensah=120 owusu=98 rejected=2 total=220
    OK recorded report=1 adds_up=yes status=pending

    > AUTH example-token-lions
    OK team=lions
    > REPORT D010101 kofi lions kofi-photo mensah=120 owusu=98 rejected=2 total=220
    OK recorded report=2 adds_up=yes status=confirmed

    > AUTH example-token-hawks
    OK team=hawks
    > REPORT D010101 yaw hawks yaw-notes mensah=98 owusu=120 rejected=2 total=220
    OK recorded report=3 adds_up=yes status=disputed

A checker sees what probably happened, and settles it:

    > AUTH example-token-esi
    OK checker=esi
    > FOLLOW 0
    OK following latest=1
    1 DISAGREEMENT station=d010101 status=disputed slips=swapped_columns:mensah/owusu | report=3 observer=yaw team=hawks source=yaw-notes : mensah=98 owusu=120 rejected=2 total=220 | report=1 observer=ama team=eagles source=ama-photo : mensah=120 owusu=98 rejected=2 total=220
    > RETRACT D010101 3
    OK retracted report=3 status=confirmed
    2 RETRACTED station=d010101 status=confirmed by=esi | report=3 observer=yaw team=hawks source=yaw-notes : mensah=98 owusu=120 rejected=2 total=220

The desk hears of each turn, with the region's new total:

    > AUTH example-token-volta
    OK desk=volta
    > FOLLOW 0
    OK following latest=3
    1 CONFIRMED station=d010101 : mensah=120 owusu=98 rejected=2 total=220 | region=volta stations=1 : mensah=120 owusu=98 rejected=2 total=220
    2 DISPUTED station=d010101 : mensah=120 owusu=98 rejected=2 total=220 | region=volta stations=0 : mensah=0 owusu=0 rejected=0 total=0
    3 CONFIRMED station=d010101 : mensah=120 owusu=98 rejected=2 total=220 | region=volta stations=1 : mensah=120 owusu=98 rejected=2 total=220

## The protocol
A request is a line of words. Its reply begins with `OK`, or with `ERR` and one of the reasons in [rejection.stet](src/rejection.stet). An `OK` comes only once the change is on disk. After `ERR try_again` or no reply, it's safe to send the request again.

| Request | Who may | What it does |
|-|-|-|
| `AUTH token` | anyone | Signs in. It has to be the first line. |
| `REPORT station observer team source column=n … total=n` | that team | Files a report. Figures may come in any order. |
| `RETRACT station report` | its team, or a checker | Sets a report aside. To correct one, retract it and report again. |
| `SHOW station` | a checker | Replies with `reports=n`, and then a line for each report and its voice. |
| `TOTAL region` | its desk, or a checker | Gives the sum of the confirmed stations. |
| `FOLLOW n` | a desk or a checker | Sends the caller's notices after number `n`, and then each new one. Requests still work meanwhile. |

The **source** is the particular sighting that the figures first came from, such as one photo or one volunteer's notes. Whoever relays a report keeps its source. Reports that share a team, a source or an observer are one voice. The broker checks the team against the token, but has to take the source on trust, so it can't spot a relay to another team that names a false one.

A **notice** begins with its number, which is what to pass to `FOLLOW` after reconnecting.

| Notice | For | Meaning |
|-|-|-|
| `CONFIRMED` | desks | The tally has joined the region's total. |
| `DISPUTED` | desks | It has left the total, because a report contradicts it. |
| `WITHDRAWN` | desks | It has left the total, because it no longer has enough voices. |
| `DISAGREEMENT` | checkers | A new report differs from another. Each difference is marked `swapped_columns`, `swapped_digits`, `wrong_digit`, `missing_digit` or `unexplained`. |
| `UNBALANCED` | checkers | A report's parts don't add up to its total. |
| `MERGED` | checkers | A report showed that separate voices are one. |
| `RETRACTED` | checkers | A report was set aside, and by whom. |

[NOTES.md](NOTES.md) says exactly what counts as a dispute, and has the limits.

## What's proved
- Repeating a report leaves the station's reports as they were. Relaying one, with the same figures and its true source, never adds to any tally's support. Nor does a teammate's copy of a report that stands ([evidence.stet](src/evidence.stet)).
- A tally is judged confirmed only if its parts add up to its total, it has a quorum of voices, and no report that stands gives other figures that add up. At least two of its reports differ in observer, team and source. One that adds up and has a quorum is held back only by a rival ([verdict.stet](src/verdict.stet)).
- After every change, including a dispute, each figure in a region's saved total equals the sum over its confirmed stations ([results.stet](src/results.stet)). This takes the storage library on trust.

**Checked on every change,** which isn't saved otherwise ([state_rules.stet](src/state_rules.stet)): the confirmed stations are just those judged so, a notice is saved for the desk whenever a tally joins or leaves them, and a desk's saved notices never change.

**Only tested:** that unrelated reports stay separate voices and that a desk's feed matches a slow model; that notices are delivered, and acknowledged reports kept, through races, crashes and disk faults; who may do what; the slips and the checkers' notices; and reading and writing lines. Scripts run the built broker at its limits, over TLS, and on 41,000 stations with 200 teams reporting at once.
