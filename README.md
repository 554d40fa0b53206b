# Corroborated Tally Wire
This broker helps a civic group to check an election. Volunteers report the tallies that are posted at polling stations. The broker passes a tally on only once independent observers agree on it, and tells the same audience if it's later disputed.

Three kinds of caller connect to it over TCP:

- A **team** of volunteers sends reports.
- Each region's **desk** gets the confirmed tallies and a running total.
- **Checkers** get the disagreements, with likely slips pointed out, and settle them. They also enter the officially declared results, which the broker compares with the confirmed ones.

Each report names its observer, its team and its source. The **source** is the particular sighting that the figures first came from, such as one photo or one volunteer's notes, and whoever relays a report keeps its source. Reports that share a team, a source or an observer count as one **voice**.

A station is **pending** until its tally adds up and enough separate voices give it, and then it's **confirmed**. That number of voices is the **quorum**, which is two unless you set it higher. If someone reports other figures that add up, the station is **disputed**, and its tally stays out of the total until that's settled.

**The broker has to take a report's source on trust.** It checks the team against the caller's token, but it can't spot a relay to another team that names a false source.

## Confirming a tally
Build the broker, and start it on the example election. It saves what it's sent in the folder `data`, which has to be new or empty for you to get the replies below.

    stet build
    tmp/main --listen 127.0.0.1:7000 --election example/election.json --tokens example/tokens --data data

In another terminal, connect with any line-based client, such as `nc 127.0.0.1 7000`. Type what follows each `>`, and open a new connection for each `AUTH`.

Three teams report on one station. The second agrees with the first, which confirms the tally, and the third disputes it:

    > AUTH example-token-eagles
    OK team=eagles
    > REPORT D010101 ama eagles ama-photo mensah=120 owusu=98 rejected=2 total=220
    OK recorded report=1 adds_up=yes status=pending

    > AUTH example-token-lions
    OK team=lions
    > REPORT D010101 kofi lions kofi-photo mensah=120 owusu=98 rejected=2 total=220
    OK recorded report=2 adds_up=yes status=confirmed

    > AUTH example-token-hawks
    OK team=hawks
    > REPORT D010101 yaw hawks yaw-notes mensah=98 owusu=120 rejected=2 total=220
    OK recorded report=3 adds_up=yes status=disputed

A checker follows the checkers' feed of notices, sees that two columns were probably swapped, and sets that report aside:

    > AUTH example-token-esi
    OK checker=esi
    > FOLLOW 0
    OK following latest=1
    1 DISAGREEMENT station=d010101 status=disputed slips=swapped_columns:mensah/owusu | report=3 observer=yaw team=hawks source=yaw-notes : mensah=98 owusu=120 rejected=2 total=220 | report=1 observer=ama team=eagles source=ama-photo : mensah=120 owusu=98 rejected=2 total=220
    > RETRACT D010101 3
    OK retracted report=3 status=confirmed
    2 RETRACTED station=d010101 status=confirmed by=esi | report=3 observer=yaw team=hawks source=yaw-notes : mensah=98 owusu=120 rejected=2 total=220

The desk hears of each turn, with the region's new total:

    > AUTH example-token-volta
    OK desk=volta
    > FOLLOW 0
    OK following latest=3
    1 CONFIRMED station=d010101 : mensah=120 owusu=98 rejected=2 total=220 | region=volta stations=1 : mensah=120 owusu=98 rejected=2 total=220
    2 DISPUTED station=d010101 : mensah=120 owusu=98 rejected=2 total=220 | region=volta stations=0 : mensah=0 owusu=0 rejected=0 total=0
    3 CONFIRMED station=d010101 : mensah=120 owusu=98 rejected=2 total=220 | region=volta stations=1 : mensah=120 owusu=98 rejected=2 total=220

## Checking a declared result
That station is now confirmed. A checker enters what was officially declared for it, as its first **version**:

    > AUTH example-token-esi
    OK checker=esi
    > DECLARE D010101 1 mensah=102 owusu=98 rejected=2 total=220
    OK declared version=1 check=differs

The desk is told, and can ask how its whole region stands:

    > AUTH example-token-volta
    OK desk=volta
    > FOLLOW 3
    OK following latest=4
    4 MISMATCH station=d010101 version=1 slips=swapped_digits:mensah | confirmed : mensah=120 owusu=98 rejected=2 total=220 | declared : mensah=102 owusu=98 rejected=2 total=220
    > AUDIT volta
    OK region=volta all=1 matches=0 differs=1 unverified=0 undeclared=0 waiting=0 | confirmed : mensah=120 owusu=98 rejected=2 total=220 | declared : mensah=102 owusu=98 rejected=2 total=220
    > LIST volta differs
    OK region=volta check=differs lines=1 more=no
    station=d010101 version=1 | confirmed : mensah=120 owusu=98 rejected=2 total=220 | declared : mensah=102 owusu=98 rejected=2 total=220

The officials correct their figures, so the checker sends the next version. The mismatch lapses, and the desk gets that notice too, as its number 5:

    > AUTH example-token-esi
    OK checker=esi
    > FOLLOW 3
    OK following latest=3
    > DECLARE D010101 2 mensah=120 owusu=98 rejected=2 total=220
    OK declared version=2 check=matches
    4 LAPSED station=d010101 version=1 reason=replaced
    > HISTORY D010101
    OK station=d010101 versions=2
    version=1 by=esi : mensah=102 owusu=98 rejected=2 total=220
    version=2 by=esi : mensah=120 owusu=98 rejected=2 total=220
    > LIST ashanti waiting
    OK region=ashanti check=waiting lines=2 more=no
    station=f010101 version=0 status=pending reports=0
    station=f010102 version=0 status=pending reports=0

It would also have lapsed if the station had been disputed or withdrawn. **So before challenging a result, read the feed to its end, or ask for `LIST region differs` again.**

Each station has one **check**, which goes by its latest version:

| | Declared | Not declared |
|-|-|-|
| **Confirmed** | `matches` if every figure is equal, or else `differs` | `undeclared` |
| **Not confirmed** | `unverified` | `waiting` |

## The protocol
A request is a line of words. Its reply begins with `OK`, or with `ERR` and one of the reasons in [rejection.stet](src/rejection.stet). An `OK` comes only once the change is on disk. After `ERR try_again` or no reply, it's safe to send the request again.

| Request | Who may | What it does |
|-|-|-|
| `AUTH token` | anyone | Signs in. It has to be the first line. |
| `REPORT station observer team source column=n … total=n` | that team | Files a report. Figures may come in any order. |
| `RETRACT station report` | its team, or a checker | Sets a report aside. To correct one, retract it and report again. |
| `STRIKE station report` | a checker | Says that a report's names are false. It's retracted, and links nothing from then on. |
| `SHOW station` | a checker | Replies with `reports=n`, and then a line for each report, with its voice and `stands=yes`, `no` or `struck`. |
| `TOTAL region` | its desk, or a checker | Gives the sum of the confirmed stations. |
| `DECLARE station version column=n … total=n` | a checker | Records what was officially declared, which needn't add up. `none` in place of the figures says that nothing is. Versions run from 1. One that's on file gets `OK repeat` with the same figures, and `ERR wrong_version` with others, as does one out of turn. |
| `HISTORY station` | a checker | Replies with `versions=n`, and then a line for each version, with who first sent it. |
| `AUDIT region` | its desk, or a checker | Counts the stations with each check. Sums the confirmed figures and the declared ones, over just the stations that have both. |
| `LIST region check` | its desk, or a checker | Replies with `lines=n`, and then a line for each station with that check, in ASCII order. It stops at 500, with `more=yes` if others follow, and `LIST region check name` starts after that name. Only a checker's lines have the status and the number of reports. |
| `FOLLOW n` | a desk or a checker | Sends the caller's notices after number `n`, and then each new one. Requests still work meanwhile. |

Each desk has a **feed** of notices, and the checkers share one. A **notice** begins with its number, which is what to pass to `FOLLOW` after reconnecting.

| Notice | For | Meaning |
|-|-|-|
| `CONFIRMED` | desks | The tally has joined the region's total. |
| `DISPUTED` | desks | It has left the total, because a report contradicts it. |
| `WITHDRAWN` | desks | It has left the total, because it no longer has enough voices, or its station has moved to another region. |
| `CONTESTED` | desks | A station has become disputed, and this desk's latest notice of its tally was `WITHDRAWN`, even if the station has since moved away. It has just the tally that was withdrawn, as in `CONTESTED station=d11 : mensah=120 …`, and changes no total. It comes at most once for each withdrawal, and never from a start. |
| `DISAGREEMENT` | checkers | A new report differs from another. Each difference is marked `swapped_columns`, `swapped_digits`, `wrong_digit`, `missing_digit` or `unexplained`. |
| `UNBALANCED` | checkers | A report's parts don't add up to its total. |
| `MERGED` | checkers | A report showed that separate voices are one. |
| `RETRACTED` | checkers | A report was set aside. It names the checker or the team that did so. |
| `STRUCK` | checkers | A report was struck, and it names the checker. It's the only notice that they get of a strike, apart from a `MISMATCH` or a `LAPSED`. |
| `REFUSED` | checkers | A report wasn't filed, because it repeats the figures and source of other teams' retracted or struck reports. `blocked_by` is the lowest of their numbers. [See below.](#when-another-teams-report-blocks-a-volunteers) |
| `MISMATCH` | both | A station has come to differ from what was declared. It has both tallies, and the slips as in `DISAGREEMENT`. |
| `LAPSED` | both | That mismatch is taken back, because the tally was `disputed` or `withdrawn`, or the version was `replaced`. If a new version differs too, its own `MISMATCH` follows. When a station moves, only its old desk gets this, as `withdrawn`. |

Those last two come after any other notices of the same change. When a start moves several stations, that's true only of each station's own, so one station's `LAPSED` may come before another's `WITHDRAWN`.

[NOTES.md](NOTES.md) says exactly what counts as a dispute, and has the limits.

## Advice for checkers

### When to strike, and when to retract
The broker can't tell a false link from a true one, so a checker has to find out. Neither request can be undone.

- **Retract** a report whose figures are wrong or in doubt, if it really came from the observer and source that it names. It stops counting and keeps its links, so those who shared a sighting stay one voice.
- **Strike** a report whose names are false, such as one that gives as its source a team that it never heard from. That can join separate voices, and so withdraw a station or end a dispute. A `MERGED` notice often points to it. The station's voices and status are then worked out again without the report, and `SHOW` gives it its own number as its voice. A report that's already retracted can still be struck.

**A struck report's relays may then count as separate voices,** and could confirm a tally that only one person saw. So look for them with `SHOW`, and retract them first.

### When another team's report blocks a volunteer's
**The broker can't tell whose a source is, so one team can get another's report refused.** Say that hawks give `kofi-photo` as their source, and retract that report. Kofi's own report of those figures from that photo then gets `ERR retracted`, and disputes nothing. Striking the hawks' report doesn't lift that. The checkers get:

    REFUSED station=d13 status=confirmed blocked_by=1 | observer=kofi team=lions source=kofi-photo : mensah=98 owusu=120 rejected=2 total=220

- **The checker** should ring the volunteer, and look up the `blocked_by` report with `SHOW`. If its names are false, strike it, since it can still join separate voices. If the volunteer was only relaying it, the refusal was right.
- **The volunteer,** if they saw the sheet themselves, should report again under a source that's theirs and is new to the station, such as `kofi-notes`. It can't be the blocking report's observer or team either. Nobody should rename a source that they only relayed.

The notice is saved before the reply, and sent once for each station, team and `blocked_by`, so a teammate who's blocked by the same report isn't named. None is sent if one of the team's own reports blocks it too, or if it's refused for any other reason. The refused report isn't filed, links nothing and uses no quota.

## Running a real election

### The election file
[The election file](example/election.json) gives the quorum, the columns that add up to a sheet's total, and each region's stations.

**The quorum and the columns can't change after the first start, so check them before it.** The broker accepts a quorum that no station can reach, such as one that's more than the number of teams. The only way out is then an empty data folder, which loses the reports so far.

### Tokens and TLS
[The tokens file](example/tokens) says who may connect. Make real tokens with `openssl rand -hex 16`. On a real network, add `--certificate FILE --key FILE` to require TLS.

A team can have several tokens, so each volunteer can have their own. But **each of them speaks for the whole team.** Any of them can retract a teammate's report and use up the team's quota of reports, and the notice of a retraction names only the team.

### The data folder
After the first start, set `DATA_THERE=1`, so that a wrong `--data` stops the broker instead of starting an empty election.

**If you replace the data folder,** as by restoring a backup, have every desk and checker discard what they hold and start again with `FOLLOW 0`. Notice numbers are used again, and the broker doesn't warn them. Do the same if you go on with saved data that was cut short, which the broker mentions only on standard error as it starts.

### Moving a station
Stop the broker, list the station under its right region in the election file, and start it again. It writes a line to standard error for each station that it moved, so **read those for slips.** To undo one, put the station back and start again.

    moved station d010101 from volta to ashanti

- The station keeps its reports, its status and its declared versions, so nobody sends anything again.
- The region may be a new one. Give it a desk in the tokens file.
- The file still has to list every station and region that the broker has, with the same quorum and columns, or the start is refused. If a region's last station moves away, keep the region with an empty list, as in `"volta": []`.
- A confirmed station's tally goes with it. The old desk gets `WITHDRAWN`, and `LAPSED` for any mismatch, and the new one gets `CONFIRMED` and that `MISMATCH`. **Tell the old desk why,** since the notices don't. It gets `CONTESTED` if the station is later disputed. Any other station moves without a notice.
- One start makes all of its moves or none. Moving 41,000 confirmed stations takes a few seconds. Moving the whole of the largest election takes about a minute.
- **A large move needs a lot of memory.** For the largest election, that's four times what its data took. A smaller election's move can need more for its size: one of 41,000 stations, whose data took 26 MB, needed about ten times that. With too little, the start stops, and the last accepted file still works.

### Choosing the connection limit
A name may have 200 connections signed in at once, across all its tokens, whether it's a team, a desk or a checker. `--connections-per-name N` sets another limit, of 1 or more. A sign-in past it gets `ERR busy` and is closed, and that name's other connections go on.

- The broker has room for three quarters of its hard limit on open files (`ulimit -Hn`), less 64. That's 14,936 connections with 20,000 files, but only 704 with 1,024. There are fewer if half its memory won't give each 20 KB. When it's nearly full, one Internet address may hold only half of them.
- Choose N so that N times the number of names in the tokens file is well under that room. Then a desk still gets in with every other name at its limit.
- N also has to cover the most volunteers that one team has online, with some to spare, since a connection that's silently lost keeps its place for some minutes. If no N does both, raise the limit on open files.

**The limit doesn't cover connections that haven't signed in.** Anyone who can reach the port can fill the broker with those, so limit them at a firewall.

### Upgrading
An older broker's data folder opens as it is, but **take a backup first.**

- **If it's from before there was `DECLARE`,** the older broker refuses it from then on. The first start adds every station to the audit, so allow about twice the memory that the data took. With too little, the start stops and leaves the data as it was.
- **If it's from before there was `CONTESTED`,** the older broker may refuse it from then on. It may also have a withdrawn station that's disputed already, and **that station's desk gets no `CONTESTED` until another dispute begins.**

To find those stations, a checker sends `LIST region waiting` and `LIST region unverified` for each region, and picks out the lines with `status=disputed`. A checker can't read a desk's feed, so give those stations to the desks, including any that a station has moved away from. A desk hasn't been told of the dispute if its latest notice of that station's tally is `WITHDRAWN`.

## What's proved, and what's only tested
A proof shows that a rule holds for every input, where a test tries only some. In short, these are proved:

- A tally is confirmed only if it adds up, enough separate voices give it, and no report that's still standing gives other figures that add up.
- Repeating a report that's on file, or relaying it with its true source, adds nothing to its support, unless a checker later strikes a report that links them.
- Each region's total is the sum of the stations that are confirmed now.
- When a tally leaves a total, a notice of that is saved for the desk that had it.
- No report or declared result that has been saved is ever dropped or altered.
- A report is filed only for the team that signed in, and only a checker can strike a report or declare a result.

It's only tested that the broker reads its files and its requests correctly, that its replies and notices say what was saved and get delivered, and that what it saves survives a crash or a failing disk.

No proof can show that volunteers told the truth about what they saw, or where their figures came from.

The rest of this section has the details. `stet prove` checks the proofs. They take the storage library on trust, and say nothing of a request that panics, which saves nothing. They begin once a file or a line has been read, so **that the broker uses the quorum, columns and regions written in the election file is only tested.**

### Voices
These are claimed in [evidence.stet](src/evidence.stet) and [verdict.stet](src/verdict.stet).

- Repeating a report leaves the station's reports as they were. Relaying one that's on file, with the same figures and its true source, never adds to any tally's support. Nor does a teammate's copy of a report that stands, meaning one that isn't retracted or struck. But a strike may part relays that are already on file, which then count as separate voices.
- A tally is confirmed only if its parts add up, and no report that stands gives other figures that add up.
- It also needs a quorum of reports that stand and are separate: no chain of shared teams, sources or observers joins any two of them. Struck reports are left out of such chains ([independence.stet](src/independence.stet)).
- A tally that adds up and has that quorum is confirmed, unless other figures dispute it.
- A new report merges just the voices that it shares a team, source or observer with, leaving out struck reports. A strike retracts its report, and changes nothing else about the station's reports but their voices.
- A report for a station in the election is accepted, unless it's over a limit in NOTES.md, can't be saved, or repeats or relays a retracted or struck one, even another team's. It uses up one of its own team's quota, and a repeat uses none.

These go by the names in the reports on file. **They don't show that two people really saw the sheet,** since two reports that name one sighting differently can count as two voices.

### Saved data
These hold after every change. They're claimed in [facts.stet](src/state/facts.stet), [contest_facts.stet](src/state/contest_facts.stet) and [rules.stet](src/state/rules.stet).

- Two reports are one voice just when a chain of reports that aren't struck joins them. A struck report is retracted, and is a voice by itself under its own number ([chain_lemmas.stet](src/chain_lemmas.stet)).
- The confirmed stations are just those that their reports confirm, each with those figures and in its own region. Each figure in a region's total is the sum over them.
- A notice of a tally joining or leaving a region's total is saved for that region's desk whenever that happens, and at no other time. So each desk is left holding just the tallies of the stations that are confirmed and in its region now.
- When a station becomes disputed, no desk is left with `WITHDRAWN` as its latest notice of the tally. `CONTESTED` is saved only then, only for such a desk, and only with the figures that were withdrawn from it.
- A rejected report changes no report, voice, total, quota or desk's feed. It's only tested which of them send the checkers `REFUSED`.
- The running total in each of those notices is the one before, plus or minus that tally, and the latest is the region's total. No saved notice ever changes.
- No report is dropped, altered or renumbered, and no retraction or strike is undone. The quorum and the columns stay fixed.
- A `REPORT`, a `RETRACT`, a `STRIKE` or a `DECLARE` gets `OK` only once it has been carried out and the store says that the change is saved. If that fails, the reply is `ERR` ([talk.stet](src/talk.stet)).

Those hold of a data folder that began empty. The rules on confirmed stations, on when a notice is saved, and on what never changes are also **checked at run time,** on the rows that each change edits. The sums aren't.

### Declared results
These hold after every change too. They're claimed in [declarations.stet](src/declarations.stet), [audit.stet](src/audit.stet) and [audit_facts.stet](src/state/audit_facts.stet).

- A station takes only its next version, up to the 32nd. One that's on file is a repeat if it has the same figures, and anything else is refused. No version is dropped or altered.
- A declaration changes no report, no confirmed station, no total and no quota.
- While a station's confirmed figures differ from its latest version's, its desk and the checkers each have one `MISMATCH` for it that hasn't lapsed, with those figures and that version. Otherwise they have none, and no other desk ever has one that hasn't lapsed. A lapse's reason, and the order of one change's notices, are only tested.
- The audit has every station, in its own region, with the figures that it has now. Both of a region's sums cover exactly its stations that match or differ. A station is counted or listed only under its own region and check. That none is missed from a count or a list, and a list's order, are only tested.
- `TOTAL`, `AUDIT` and `LIST` know every region in the election file, even one with no stations.

Those are about what's saved, and also hold of a folder from before there was `DECLARE`. That no version changes, and that a desk gets only its own stations' notices of a mismatch, are also checked at run time.

### Moves
These are claimed in [starts.stet](src/state/starts.stet) and [move_facts.stet](src/state/move_facts.stet).

- Once an election file is accepted, the broker has just its stations, each in the region that it gives. A start keeps all the rules above, and no request moves a station.
- A start changes no report, voice, version, quota or confirmed tally, and sends the checkers nothing.
- A start's list of moves for the log has just those that it made.

It's only tested that those lines get written, that the right files are refused, and that a start which is killed makes all of its moves or none.

### Who may do what
These are claimed in [main.stet](src/main.stet).

- A connection is served only once it's counted toward its name's limit. It's let in just when that name's count is under the limit, whatever other names have ([places.stet](src/places.stet)). That it stays counted until it ends, and no longer, is only tested.
- A report is filed only for the team that signed in on that connection, retracted only by its team or a checker, and struck only by a checker.
- A version is filed only by a checker, under that checker's name.
- The code that writes out a report, a station's versions, or its status and number of reports in a list, runs only for a checker. The code that writes out a region's total or audit, or fetches its lists, runs only for its desk or a checker, and the sums are that region's saved ones. That an `AUDIT`'s counts are that region's is only tested. A new reply that spelled any of these out some other way wouldn't be covered.

### What a team can learn
These are claimed in [privacy.stet](src/privacy.stet).

- A team can only `REPORT` and `RETRACT`. Its replies show nothing of another station, a total or a declaration.
- Of other teams' reports at that station, a reply can show only their pattern, and nothing more of their figures or names. The pattern is how many there are, and which of them stand, add up, agree or are one voice. It also has how the team's own report compares with each: whether it agrees, is linked to it, or names it as its source.
- That pattern **does let a team test a guess,** up to its quota (see [NOTES.md](NOTES.md)). The proof doesn't cover how long a reply takes, or `ERR try_again`. That a failing disk, little room to write or short memory gives a team no free guesses is only tested ([guesses.stet](src/guesses.stet)). A disk that's really full hasn't been tried.

### Only tested
`stet test --scripts` runs the tests, which also play the examples above.

- Tests check that a token signs in its owner with the role on its line, that the right callers are let in and their valid requests accepted, that the connection limit is the one that was set, and that a start with a bad file or limit saves nothing.
- They check that a request means what it says, and that a notice shows what was saved. Each desk's whole feed, audit and lists are compared with [a slow model](src/model.tests), which also checks whether a notice says `DISPUTED` or `WITHDRAWN`.
- They check that replies and notices are delivered, and that an acknowledged report, strike or version is really on disk, through races, crashes and disk faults.
- They check the slips, and compare the checkers' notices with the model too.
- They check that an older broker's data opens with its notices as they were.
- Scripts run the built broker at its limits, short of memory, of room to write or of connections, with piped input over TLS and without it, and on 41,000 stations with 200 teams reporting at once. Another declares 41,000 stations while teams report and desks keep asking, and times the reports. Another moves 100,000 stations in one start, a quarter of them confirmed, and [a slow one](slow/largest_move.sh) does so with all of them confirmed.
