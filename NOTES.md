# Notes

## Rules that must always hold
1. No desk is given a reported tally until enough separate voices agree on it. Reports that share a team, source or observer, directly or by a chain of reports that aren't struck, are one voice. A struck report supports and joins nothing.
2. Repeating or relaying a report never adds to its support. The one exception is that a strike may part relays that are already on file, which then count as separate voices.
3. A tally whose parts don't add up to its total is never confirmed.
4. Each regional total equals the sum of its currently confirmed stations, including after a dispute. An `AUDIT` counts each station once, and both of its sums cover exactly the stations that match or differ.
5. A desk that was given a tally is told if it's later disputed, even after a withdrawal or a move, and even if the desk was offline at the time. README.md gives the one exception, for a dispute that began before there was `CONTESTED`.
6. In its desk's feed and in the checkers', a station has one `MISMATCH` that hasn't lapsed if it differs now, with its current figures, and otherwise has none.
7. No report or declared version that the broker has acknowledged is ever lost or altered, even by a move, and no retraction or strike is undone or lost.
8. Only a report that's filed, a retraction or a strike changes a station's voices or status. A rejected report, a declaration and a move never do, and the first two change no regional total either.
9. Nobody can speak for another team. Only checkers read reports, strike them or declare results, and a desk is told no figures of another region's station but those it was already given.
10. A reply to a team gives away nothing that was declared, and no figure or name in another team's report, beyond whether it matches one that the team sent.
11. No name has more connections signed in than the limit, and one that's under it is never refused because of it.
12. A station is in exactly one region: the one that the latest accepted election file gives it. A start makes all of its moves or none, even if it's refused or killed.

## Other rules

### Voices and disputes
- Voices are worked out for each station apart. Two reports are also linked if one's source is the other's observer or team. So volunteers need names that differ across teams.
- A chain of links makes one voice whatever figures its reports give. So a relay can join two voices, and that can withdraw a confirmation.
- One report of other figures that add up disputes a station, whether it comes before or after the others agree, until it's retracted or struck. So one team can hold a station back, but can't confirm one alone.
- Figures that don't add up dispute a station only once as many voices give them as would confirm a tally, since the posted sheet may really say that. Until then they're taken for a slip, and only the checkers hear of them. If those voices later prove to be one, the dispute ends.
- An observer's second report doesn't replace the first. If they differ and both add up, they dispute the station.
- A retraction covers one report. Relays of it that are already on file stand until they're retracted too. A later report of the same figures from the same source is rejected, whichever team sends it, so standing by them again takes a new source.
- A struck report is a retracted one in all but its links. Striking or retracting it again gets that request's usual `OK`, changes nothing and sends no notice.
- A disagreement compares the new report with one rival: for choice one that adds up, then the best supported, then the one that slips explain best. Figures are compared without leading zeros, so 500 that's miscopied as 050 is marked `missing_digit`.

### What teams and desks can learn
- A team is told the station's status in each reply, since a volunteer who hears `disputed` can recheck the sheet on the spot. That lets it test a guess: if another team has reported, the right figures give `confirmed` and others give `disputed`. `ERR retracted` likewise shows a right guess at retracted figures. Each wrong guess is filed under the team's name, so it gets at most 32 for a station, and checkers hear of any that differs from a report that stands. Report numbers also show how many reports a station has.
- A report that's rejected as retracted, or that gives another team's figures, needs at least as much room as it would with any other figures. So while the disk is failing or nearly full, or memory is short, a right guess gets `ERR try_again` whenever a wrong one would, and sometimes a little sooner.
- A desk gets no notice of a station until it's confirmed. Before that, `LIST` shows it only the station's name and what was declared.

### Declared results
- A new version lapses a mismatch even if its figures are the same, and a `MISMATCH` with the new version follows. `none` is a version like any other, and may be the first.
- A `DECLARE` is a repeat whichever checker sends it again. Its reply has the version that was sent, and the station's check as it is now.
- Each `AUDIT` or `LIST` shows one moment. A station whose check changes between two pages of a `LIST` may be on neither.

### Limits
- An election has at most 32 columns and 100,000 stations. Its quorum can't be less than two.
- A name is 1 to 64 ASCII letters, digits, hyphens, underscores or dots. A count is at most 999,999,999, and a request 4,096 bytes.
- A station holds 256 reports. A team may send 32 for a station, and 200,000 in all. Retracted and struck reports count toward those, and exact repeats don't. A report that there's no room for is rejected as such, even if its figures were retracted.
- A full station takes no dissent. Its confirmed tally then can't be disputed by a new report, though a checker can still retract or strike those that it has.
- A station holds 32 versions. Only version 33, sent in its turn, gets `ERR station_full`, and any other that's out of turn gets `ERR wrong_version`. So a full station's declared figures can't be corrected.

### Starts
- The election and tokens files are read at startup, so revoking a token means deleting its line and restarting. A line with a role other than 1, 2 or 3 stops the broker from starting, and so does a name with two roles. The tokens file can't be a pipe.
- The election is saved once all the files are accepted, even if the broker then can't listen. A later start may add stations and regions. If its file leaves several out, the error names just the first.
- A new region needs a station. One whose stations have all moved away keeps its desk and its feed.
- A start makes its moves in the file's order, and logs them once they're all saved. So one that's killed just then may have made moves that it didn't log.

### Connections
- Names, `none` and the name of a check ignore case. A request that's malformed gets that error, such as `bad_check`, even from a caller who may not make it.
- A line ends with a line feed, with or without a carriage return. One that's cut off by the end of input isn't run. A follower whose input ends is sent the notices so far, and then disconnected. Over TLS, input may end with or without TLS's closing message.
- A `FOLLOW` is refused only if its number is past the end of the feed. A second one on a connection takes the place of the first, unless it's refused.
- A connection is closed after a bad sign-in, an unknown command, an empty line or an overlong one. Unless it follows a feed, it's also closed after five silent minutes.
- A connection gives its name's place back however it ends. One whose client vanished without a word keeps it until those five minutes are up, or for a follower until TCP gives up on it.
