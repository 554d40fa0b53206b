# Reviews

## 2027-01-08, of 3678a1f
One bug was found, and it loses no data. Below, F is `mensah=120 owusu=98 rejected=2 total=220`, and W is the same with 120 and 98 swapped.

### Bug: a region that's emptied by the first start on older data has no `AUDIT` or `LIST`
**Input.** Copy `state.0` and `state.1` from test/older_broker into a new data folder. It's from before there was `DECLARE`, and has d1 to d4 in volta. Start the broker on it with a desk for volta and this election file:

    {"columns": ["mensah", "owusu", "rejected"], "regions": {"volta": [], "oti": ["d1", "d2", "d3", "d4"]}}

Then, as volta's desk or a checker, send `AUDIT volta` and `LIST volta differs`.

**The right answers** are `OK region=volta all=0 …`, with every count and sum 0, and `OK region=volta check=differs lines=0 more=no`. README.md says that such a folder opens as it is, and NOTES.md that an emptied region stays in the election. `AUDIT` does answer so if the folder is first started once with no move.

**The program** starts and logs the four moves, but answers both with `ERR no_such_region that region isn't in this election`, and still does after a restart. `TOTAL volta` and volta's feed work.

### For the owner to decide
Each of these was seen, and follows a rule or a gap that README.md or NOTES.md names. The worst come first.

1. **One team can get another's dissent refused.** Hawks send `REPORT d1 yaw hawks kofi-photo W`, and retract it. Two other teams confirm F. Kofi's own `REPORT d1 kofi lions kofi-photo W` then gets `ERR retracted`, the station stays confirmed, and no checker hears that he tried. He has to name a new source. Striking a forged report doesn't lift such a refusal either.
2. **Two relays of one sighting can confirm it,** while the original isn't on file. Lions' `REPORT d7 kofi lions ama F` names whom it came from, hawks' `REPORT d7 yaw hawks ama-photo F` names her photo, and the station is confirmed. Striking the original has the same effect on relays that are on file.
3. **A desk isn't always told of a dispute over a tally that it was given.** It hears nothing if the tally was `WITHDRAWN` first, as when a team retracts F and then reports W. Nor does the old desk hear after a move. Its total is right, but SPEC.md and rule 5 in NOTES.md promise more, and a desk that has published the figures would want to know.
4. **After a backup is restored, a desk can keep a wrong total with no warning.** One that held notice 1, for d1, got `OK following latest=1`, though notice 1 was by then for d2. A journal that's cut short has the same risk: with half of `state.1`, the broker started with 19 of 50 confirmed stations, and said so only on standard error.
5. **One team can withdraw a tally, or end a dispute, with a false link.** One report that names another team's observer, and a third team as its source, joins their voices. That sent a confirmed station back to pending. At another, it ended a dispute by two voices whose figures didn't add up, and confirmed the station again. It stays so until a checker strikes the report.
6. **A team can confirm figures that it never saw, by guessing.** W got `status=disputed`. It retracted that, and F got `status=confirmed`.
7. **A full station can't be put right.** With 256 reports it refuses dissent, even after a strike. With 32 versions, a wrong declaration stays.
8. **A move can go unlogged, or look like a lost voice.** A start that was killed while logging had moved 41,000 stations and named 25,554, and the next start named none. The old desk's `WITHDRAWN` doesn't say that it was a move.
9. **A large move can need more memory than README.md suggests.** Its "four times" is for the largest election. Moving 41,000 differing stations with three columns, which took 26 MB, was refused with a limit of 240 MB and worked with 280 MB. Each refusal saved nothing.

### What else was tried, with no bug found
- About 11,000 random reports, retractions, strikes and declarations, with 1,074 moves, kills and restarts among them, at quorums of 2 and 3. Statuses, voices, totals, audits, lists, logged moves and what each feed leaves its reader holding all matched a separate model.
- 60 connections filling 41,000 stations while a desk followed. Moving them all, with SIGKILL, SIGTERM or SIGINT at six moments, with eleven memory limits, and with a stalled pipe as standard error. Every start made all of its moves or none.
- 100,000 stations, moved and then listed page by page. Stations with 256 different reports of 32 columns, where no report took over 0.1 s. Two checkers sending the same versions at once.
- Odd, repeated and cut-off election files, and odd tokens files. Odd lines and numbers, lines of 4,096 and 4,097 bytes, and a follower that stops reading or sends half a line.
- Requests from the wrong role, the connection limit, and 1,500 silent strangers on a broker with room for 704, which still let a desk in.
- Data files cut short, altered or removed, the folder replaced while in use, and a second broker on it, directly and through a link.

TLS and failing disks weren't tried.

## 2027-01-08, a second review, of a4d32af
The code is the same as above, so that bug and those nine points stand. This review looked where the first didn't, and above all at TLS and failing disks. It found one small bug, which loses no data. F and W are as above.

### Bug: when the disk takes only small writes, a team can test guesses at retracted figures for free
**Input.** Start on an empty folder, with F's three columns and just d1 in volta. Eagles send `REPORT d1 ama eagles ama-photo F` and `RETRACT d1 1`. Then leave `state.1` room for 100 more bytes. Its contents end at about byte 3,732, before its padding, so run:

    prlimit --pid PID --fsize=3832:

Hawks then send `REPORT d1 yaw hawks ama mensah=M owusu=98 rejected=2 total=T`, for each M from 70 to 124, with T as M + 100.

**The right answer** is `ERR try_again` to all 55. NOTES.md says that while the disk is failing, a report of retracted figures gets that, "as a wrong guess at them would", and that a team gets at most 32 wrong guesses, each filed under its name. README.md says that a failing disk gives a team no free guesses.

**The program** answers the 54 wrong guesses with `ERR try_again`, and M = 120 with `ERR retracted`. So in 5 seconds hawks learn eagles' figures. `SHOW d1` still has `reports=1`, and the checkers' feed has nothing from hawks.

It also happened with 30, 60 and 250 bytes of room, and when ordinary reports filled the file up to a limit. It was only seen with a limit on the file's size. When the same writes were made to fail as "no space left", every guess got `ERR try_again`. A disk that's really full wasn't tried.

### For the owner to decide
Each of these was seen. The worst come first.

1. **One volunteer's token can silence the whole team at a station, and nothing says whose it was.** A second eagles token retracted ama's report, which withdrew the confirmed tally, and the checkers heard only `by=eagles`. It then sent 31 reports under her name. Even after a checker had struck them all, her fresh report got `ERR over_quota`.
2. **A mistyped quorum is accepted without a word, and can't be put right.** A first start took a quorum of 300, which no station can reach, since it holds 256 reports. A start with 3 was then refused. The only way out is an empty data folder, which loses the reports so far.
3. **Over TLS, a follower whose input ends may not get the notices so far.** One that sent `FOLLOW 0` and then shut down its side of the TCP connection, without TLS's own closing message, got 32 of 20,000 notices and then a reset. With that message, or without TLS, it gets them all.
4. **A slip that leaves a zero in front gets another label.** A swap of 500 to 050 is called `missing_digit`, and 505 without its first digit is `unexplained`. The checkers still get both tallies.

### What else was tried, with no bug found
- **TLS.** 40,000 reports while a desk followed, piped input over 1.2 and 1.3, 5,000 connections, 1,500 stalled handshakes, garbage, and the TLS helper process killed. Wrong, cut-off and encrypted keys or certificates stop the start, with nothing saved.
- **Failing disks.** Five runs of 6,750 changes by 30 workers, with writes or syncs that failed over 1,000 times in all, or a sync that took 35 s. Each change was filed once, and what a desk and a checker heard live was just what they read after a restart. 256 starts with moves, with errors injected into their reads, writes or syncs, each made all of their moves or none. A broker that can't write still starts and gives totals.
- **Restarts while busy.** Sixteen SIGKILLs and SIGTERMs while the journal was being rewritten lost none of 100,000 acknowledged reports. A broker that had filled its memory started again under the same limit, and short memory gave no free guesses.
- **Load and time.** 600 followers during 15,000 reports. A feed of 328,000 notices took under 2 s, and held up no other caller. Followers outlast five silent minutes, and other connections don't, with or without TLS. A desk got in past 1,500 strangers that had each sent a byte or finished a handshake, with room for 704.
- **Odd input.** Regions whose names begin alike, such as bono and bono-east, names that are words of the protocol, hashed and clashing tokens, `DATA_THERE`, and 4,000 made-up slips.
