// Declared results: their versions, the audit, the lists and the notices of a mismatch.
import tasks
import server/scenarios { power_loss, write_file }
import ./cast {
  confirm, election_file, few, inflated, posted, restart, swapped, unbalanced, with_broker, zero,
}
import ./client { declare, feed_of, headlines, receive, rejection, report, send, sign_in_as }

with scenarios

test "a declaration is checked against the confirmed figures, and needn't add up" {
  with_broker(() => {
    confirm("d1", posted)
    for version, (figures, if_confirmed, if_not) in [
      ("none", "undeclared", "waiting"),
      (posted, "matches", "unverified"),
      (posted, "matches", "unverified"),
      (unbalanced, "differs", "unverified"),
      ("mensah=120 owusu=98 rejected=2 total=221", "differs", "unverified"),
      ("none", "undeclared", "waiting"),
    ] {
      for (station, check) in [("d1", if_confirmed), ("d2", if_not)] {
        expect declare("{station} {version + 1} {figures}")
          == "OK declared version={version + 1} check={check}"
      }
    }
  })
}

test "a version is only taken in its turn, and a repeat is known for one after a power failure" {
  with_broker(() => {
    _ = declare("d1 1 {posted}")
    _ = declare("d1 2 none")
    power_loss()
    restart()
    expect declare("d1 1 {posted}") == "OK repeat version=1 check=waiting"
    expect declare("d1 2 none") == "OK repeat version=2 check=waiting"
    for words in ["0 none", "1 none", "1 {swapped}", "2 {posted}", "4 none", "33 none"] {
      expect rejection("esi", "DECLARE d1 {words}") == "wrong_version"
    }

    expect send("esi", "HISTORY d1") == """
      OK station=d1 versions=2
      version=1 by=esi : {posted}
      version=2 by=esi : none
      """
  })
}

test "a station holds 32 versions" {
  with_broker(() => {
    for version in 1..=32 {
      expect declare("d1 {version} {posted}").starts_with("OK declared")
    }

    expect declare("d1 33 none")
      == "ERR station_full that station has as many versions as it can hold"
    expect rejection("esi", "DECLARE d1 34 none") == "wrong_version"
    expect declare("d1 32 {posted}") == "OK repeat version=32 check=unverified"
    expect report("d1 ama eagles p1 {posted}") == "OK recorded report=1 adds_up=yes status=pending"
  })
}

test "an audit's sums gain a station once it has both tallies, and lose it with either" {
  with_broker(() => {
    _ = declare("d1 1 {swapped}")
    confirm("d2", few)
    expect send("volta", "AUDIT volta")
      == "OK region=volta all=2 matches=0 differs=0 unverified=1 undeclared=1 waiting=0"
        + " | confirmed : {zero} | declared : {zero}"

    confirm("d1", posted)
    _ = declare("d2 1 {few}")
    expect send("volta", "AUDIT volta")
      == "OK region=volta all=2 matches=1 differs=1 unverified=0 undeclared=0 waiting=0"
        + " | confirmed : mensah=125 owusu=105 rejected=2 total=232"
        + " | declared : mensah=103 owusu=127 rejected=2 total=232"

    (caller, request, counts) = each(
      ("hawks", "REPORT d1 efua hawks p3 {swapped}", "unverified=1 undeclared=0"),
      ("eagles", "RETRACT d1 1", "unverified=1 undeclared=0"),
      ("esi", "STRIKE d1 1", "unverified=1 undeclared=0"),
      ("esi", "DECLARE d1 2 none", "unverified=0 undeclared=1"),
    )
    _ = send(caller, request)
    expect send("volta", "AUDIT volta")
      == "OK region=volta all=2 matches=1 differs=0 {counts} waiting=0"
        + " | confirmed : {few} | declared : {few}"
    expect send("oti", "AUDIT oti")
      == "OK region=oti all=1 matches=0 differs=0 unverified=0 undeclared=0 waiting=1"
        + " | confirmed : {zero} | declared : {zero}"
  })
}

test "a desk's list shows nothing of reports that aren't confirmed, and a checker's counts them" {
  with_broker(() => {
    _ = declare("d1 1 {unbalanced}")
    _ = report("d1 ama eagles p1 {posted}")
    heading = "OK region=volta check=unverified lines=1 more=no\nstation=d1 version=1"
    for (rival, progress) in [(unbalanced, "pending reports=2"), (swapped, "disputed reports=3")] {
      _ = report("d1 efua hawks p3 {rival}")
      expect send("volta", "LIST volta unverified") == "{heading} | declared : {unbalanced}"
      expect send("esi", "LIST volta unverified")
        == "{heading} status={progress} | declared : {unbalanced}"
    }
  })
}

test "a list is in ASCII order of the lowercase names, and can start after any name" {
  in_order: List<Text> = ["-", "0", "_", "a", "d1", "d1-", "d1.", "d10", "d1_", "d1a", "d2", "z"]
  with_broker(() => {
    added = `"Z", "d1A", "d1_", "d10", "d1.", "d1-", "a", "_", "0", "-"`
    write_file("election.json", election_file().replace(`"d2"`, `"d2", ` + added))
    restart()
    for (after, skipped) in [("", 0), ("-", 1), ("D1", 5), ("d100", 8), ("z", 12)] {
      expect send("volta", "LIST volta waiting {after}").lines()[1..].join("\n")
        == in_order[skipped..].map(code => "station={code} version=0").join("\n")
    }
  })
}

test "a follower hears of a mismatch as it's saved, and again for a new version of the same figures" {
  with_broker(() => {
    confirm("d1", posted)
    for (name, latest) in [("volta", 1), ("oti", 0), ("esi", 0)] {
      _ = send(name, "FOLLOW {latest}")
    }

    sign_in_as("esi-2", "esi")
    for version in [1, 1, 2] { _ = send("esi-2", "DECLARE d1 {version} {swapped}") }

    found = "slips=swapped_columns:mensah/owusu | confirmed : {posted} | declared : {swapped}"
    for (name, latest) in [("volta", 1), ("esi", 0)] {
      expect receive(name) == """
        {latest + 1} MISMATCH station=d1 version=1 {found}
        {latest + 2} LAPSED station=d1 version=1 reason=replaced
        {latest + 3} MISMATCH station=d1 version=2 {found}
        """
    }

    expect receive("oti") == ""
  })
}

// ## Races and failures

test "when two checkers send the same version at once, neither overwrites the other" {
  with_broker(() => {
    confirm("d1", posted)
    sent = [("esi", swapped), ("abena", each(swapped, inflated))]
    replies = simulate(only: [], () => {
      tasks.map(sent, ((checker, figures)) => send(checker, "DECLARE d1 1 {figures}"))
    })

    first = replies.find("OK declared version=1 check=differs") else panic("one is taken")
    expect replies[1 - first].starts_with(
      if sent[0].1 == sent[1].1 {
        "OK repeat version=1 check=differs"
      } else {
        "ERR wrong_version "
      }
    )
    expect send("esi", "HISTORY d1")
      == "OK station=d1 versions=1\nversion=1 by={sent[first].0} : {sent[first].1}"
    expect headlines("volta") == ["CONFIRMED", "MISMATCH"]
  })
}

test "when a declaration, a dispute and an audit come at once, no mismatch is left standing" {
  with_broker(() => {
    confirm("d1", posted)
    requests = [
      ("esi", "DECLARE d1 1 {swapped}"),
      ("hawks", "REPORT d1 efua hawks p3 {swapped}"),
      ("volta", "AUDIT volta"),
    ]
    replies = simulate(only: [], () => {
      tasks.map(requests, ((connection, request)) => send(connection, request))
    })

    nothing = "waiting=1 | confirmed : {zero} | declared : {zero}"
    if replies[0].ends_with("check=differs") {
      expect headlines("volta") == ["CONFIRMED", "MISMATCH", "DISPUTED", "LAPSED"]
      expect headlines("esi") == ["MISMATCH", "DISAGREEMENT", "LAPSED"]
    } else {
      expect replies[0] == "OK declared version=1 check=unverified"
      expect headlines("volta") == ["CONFIRMED", "DISPUTED"]
      expect headlines("esi") == ["DISAGREEMENT"]
    }

    // The audit shows one moment: before both, between them or after both.
    expect [
      "differs=0 unverified=0 undeclared=1 {nothing}",
      if replies[0].ends_with("check=differs") {
        "differs=1 unverified=0 undeclared=0 waiting=1 | confirmed : {posted} | declared : {swapped}"
      } else {
        "differs=0 unverified=0 undeclared=0 waiting=2 | confirmed : {zero} | declared : {zero}"
      },
      "differs=0 unverified=1 undeclared=0 {nothing}",
    ].any(moment => replies[2] == "OK region=volta all=2 matches=0 {moment}")
  })
}

test "whatever fails, a version is saved with its notices or not at all, and it's safe to send again" {
  with_broker(() => {
    confirm("d1", posted)
    _ = declare("d1 1 {swapped}")
    reply = simulate(() => declare("d1 2 {unbalanced}"))

    power_loss()
    restart()
    was_saved = send("esi", "HISTORY d1").starts_with("OK station=d1 versions=2\n")
    expect was_saved or not reply.starts_with("OK")
    expect send("volta", "AUDIT volta").ends_with(if was_saved { unbalanced } else { swapped })
    expect feed_of("esi").size == 1 + 2 * Int(was_saved)

    outcome = if was_saved { "repeat" } else { "declared" }
    expect declare("d1 2 {unbalanced}") == "OK {outcome} version=2 check=differs"
    expect headlines("volta") == ["CONFIRMED", "MISMATCH", "LAPSED", "MISMATCH"]
    expect headlines("esi") == ["MISMATCH", "LAPSED", "MISMATCH"]
  })
}
