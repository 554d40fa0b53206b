// The rules that every change to the stored data has to follow.
part of state

pub State is saved_state.Stored {
  // This runs after every change, and nothing is saved if a rule is broken.
  fn rules(before: State, after: State, edit tx: saved_state.Tx) {
    had_confirmed = before.results.confirmed
    confirmed = after.results.confirmed

    reports_are_kept = after.stations.all_changes(before.stations, (_, was, now) => {
      earlier = was else return true
      now is some(later) and later.keeps(earlier)
    })

    kept_reports = tx.keeps_rule(
      "no report is lost or altered, and no retraction or strike undone",
      reports_are_kept,
    )
    proved require kept_reports

    moves_are_whole = after.stations.all_changes(before.stations, (code, was, now) => {
      (some(earlier), some(later)) = (was, now) else return true
      later.region == earlier.region
        or (later.evidence == earlier.evidence
          and after.audit.stations.get(code)?.region == later.region)
    })

    kept_moves = tx.keeps_rule(
      "a station moves with its reports as they were, and moves in the audit too",
      moves_are_whole,
    )
    proved require kept_moves

    versions_are_kept = after.declarations.all_changes(before.declarations, (_, was, now) => {
      earlier = was else return true
      now is some(later)
        and every index, version in earlier.versions { later.versions.get(index) == version }
    })

    kept_versions = tx.keeps_rule("no declared version is lost or altered", versions_are_kept)
    proved require kept_versions

    is_same_election = after.quorum == before.quorum and after.columns == before.columns
    kept_election = tx.keeps_rule(
      "the quorum and the columns are fixed",
      is_same_election or before.stations.size() == 0,
    )
    proved require kept_election

    follow_verdicts =
      after.stations.all_changes(before.stations, (code, _, _) => after.follows_verdict(code))
    tx.guard_rule("the results keep up with the reports", follow_verdicts)

    have_verdicts =
      confirmed.all_changes(had_confirmed, (code, _, _) => after.follows_verdict(code))
    tx.guard_rule("the results change only as the reports do", have_verdicts)

    announced = after.announced_since(before)
    desks_are_told = confirmed.all_changes(had_confirmed, (code, was, now) => {
      is_told = announced.get((code, false)) == was.map(left => (left.region, left.tally))
        and announced.get((code, true)) == now.map(joined => (joined.region, joined.tally))
      is_told or was == now
    })

    tx.guard_rule("a desk is told of each tally that joins or leaves its total", desks_are_told)

    bulletins_are_true = after.desk_feeds.all_changes(before.desk_feeds, ((region, _), _, now) => {
      some(:bulletin(bulletin)) = now?.news else return true
      was_in = before.results.counts(bulletin.station, region, bulletin.tally)
      is_in = after.results.counts(bulletin.station, region, bulletin.tally)
      was_in != is_in and is_in == (bulletin.headline is :confirmed)
    })

    tx.guard_rule(
      "a desk is only told of a tally that joins or leaves its total",
      bulletins_are_true,
    )

    findings_are_for_own_desk = after.desk_feeds.all_changes(
      before.desk_feeds,
      ((region, _), _, now) => {
        // If the station has just moved, its mismatch lapses at the desk that had it.
        match now?.news {
          some(:finding(:raised(found))) =>
            after.audit.stations.get(found.station)?.region == region
          some(:finding(:lapsed(found, _))) =>
            before.audit.stations.get(found.station)?.region == region
          else => true
        }
      },
    )

    tx.guard_rule("a finding goes only to its station's desk", findings_are_for_own_desk)

    notices_are_fixed = after.desk_feeds.all_old_rows(before.desk_feeds, _ => false)
      and after.checker_feed.all_old_rows(before.checker_feed, _ => false)
    kept_notices = tx.keeps_rule("a notice is never changed or removed", notices_are_fixed)
    proved require kept_notices

    // With `new_state_is_valid`, this shows that the facts in facts.stet always hold.
    if not tx.skips_proof {
      proved require if before.results.add_up() { after.results.add_up() }
      proved require if before.confirms_as_judged() { after.confirms_as_judged() }
      proved require if before.voices_have_chains() { after.voices_have_chains() }
      proved require if before.confirms_as_judged() and before.feeds_add_up() {
        after.feeds_add_up()
      }

      proved require if before.desks_are_up_to_date() { after.desks_are_up_to_date() }
      proved require if before.confirms_as_judged() and before.feeds_add_up() { bulletins_are_true }

      // These two are about the change itself, and are in contest_facts.stet.
      proved require if before.feeds_add_up() { after.tells_of_disputes(before) }
      proved require after.contests_only_withdrawals(before)

      // The same goes for those in audit_facts.stet.
      proved require if before.audit.adds_up() { after.audit.adds_up() }
      proved require if before.audit_is_current() { after.audit_is_current() }
      proved require if before.audit_is_current() { findings_are_for_own_desk }
      proved require if before.audit_is_complete() { after.audit_is_complete() }
      proved require after.keeps_regions_of(before)
      proved require if before.audit_is_current() and before.mismatches_are_up_to_date() {
        after.mismatches_are_up_to_date()
      }
    }
  }
}

// A station may gain reports, retractions and strikes, and its voices and its region may change.
fn Station.keeps(self, earlier: Station) -> Bool {
  entries = @evidence.entries
  every index, was in earlier.evidence.entries {
    entries.get(index) is some(now)
      and now.report == was.report
      and (now.is_retracted or not was.is_retracted)
      and (now.is_struck or not was.is_struck)
  }
}

fn State.follows_verdict(self, code: Name) -> Bool {
  station = @stations.get(code) else return false
  match verdict.judge(station.evidence, @quorum) {
    :confirmed(tally) => @results.counts(code, station.region, tally)
    :pending | :disputed => not @results.confirmed.has(code)
  }
}

// The results that there are bulletins about since `before`, by station and whether they joined a
// total. They're gathered once, since a start may move every station in one change.
fn State.announced_since(self, before: State) -> Map<(Name, Bool), (Name, Tally)> {
  var announced = Map<(Name, Bool), (Name, Tally)>()
  _ = @desk_feeds.all_changes(before.desk_feeds, ((region, _), _, now) => {
    if now?.news is some(:bulletin(bulletin)) {
      announced[(bulletin.station, bulletin.headline is :confirmed)] = (region, bulletin.tally)
    }

    true
  })

  announced
}
