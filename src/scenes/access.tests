// Who may sign in, and what each caller may do.
import server/scenarios { checkpoint, run_command, send_sigterm, start, write_bytes, write_file }
import ./cast { arguments, confirm, everyone, posted, swapped, tokens_file, with_broker }
import ./client { rejection, send }

with scenarios

test "a connection that doesn't begin with a good token is closed" {
  with_broker(() => {
    (first_line, reason) =
      each(("AUTH test-token-for-z", "bad_token"), ("SHOW d1", "not_signed_in"))
    reply = write_bytes("stranger", "{first_line}\nAUTH test-token-for-esi\n", 1s)
    expect reply.bytes().starts_with("ERR {reason}") and not reply.bytes().contains("OK")
    expect reply.is_closed()
  })
}

test "a team may have several tokens" {
  with_broker(() => {
    expect send("yaw", "AUTH another-token-for-eagles") == "OK team=eagles"
  })
}

test "a caller can't sign in again as someone else" {
  with_broker(() => {
    reply =
      write_bytes("eagles", "AUTH test-token-for-lions\nREPORT d1 kofi lions p2 {posted}\n", 1s)
    expect reply.bytes() == "ERR unknown_command there's no such command\n"
    expect send("esi", "SHOW d1").ends_with("reports=0")
  })
}

test "only a team can report, and only as itself" {
  with_broker(() => {
    expect rejection("eagles", "REPORT d1 kofi lions p2 {posted}") == "forbidden"
    expect rejection("volta", "REPORT d1 kofi volta p2 {posted}") == "forbidden"
    expect rejection("esi", "REPORT d1 esi esi p2 {posted}") == "forbidden"
  })
}

test "only a checker can read reports" {
  with_broker(() => {
    expect rejection(each("eagles", "volta"), "SHOW d1") == "forbidden"
  })
}

test "each request is granted to those whom README.md names, and forbidden to everyone else" {
  (request, allowed) = each(
    ("REPORT d1 yaw eagles p3 {posted}", "eagles"),
    ("REPORT d1 eagles lions eagles {swapped}", "lions"),
    ("REPORT d1 yaw volta p3 {posted}", ""),
    ("REPORT d1 yaw esi p3 {posted}", ""),
    ("RETRACT d1 1", "eagles esi abena"),
    ("RETRACT d1 2", "lions esi abena"),
    ("STRIKE d1 1", "esi abena"),
    ("SHOW d1", "esi abena"),
    ("TOTAL volta", "volta esi abena"),
    ("TOTAL oti", "oti esi abena"),
    ("FOLLOW 0", "volta oti esi abena"),
    ("DECLARE d1 1 {swapped}", "esi abena"),
    ("HISTORY d1", "esi abena"),
    ("AUDIT volta", "volta esi abena"),
    ("AUDIT oti", "oti esi abena"),
    ("LIST volta undeclared", "volta esi abena"),
    ("LIST oti waiting o", "oti esi abena"),
  )
  with_broker(() => {
    confirm("d1", posted)
    for caller in everyone {
      if not allowed.words().has(caller) { expect rejection(caller, request) == "forbidden" }
    }

    expect send("esi", "SHOW d1") == """
      OK station=d1 region=volta status=confirmed reports=2
      report=1 stands=yes voice=1 observer=ama team=eagles source=p1 : {posted}
      report=2 stands=yes voice=2 observer=kofi team=lions source=p2 : {posted}
      """
    for caller in allowed.words() { expect send(caller, request).starts_with("OK") }
  })
}

// ## The tokens file

test "the broker doesn't start if two teams have the same token" {
  with_broker(() => {
    send_sigterm()
    write_file("tokens", "{tokens_file()}d 1 test-token-for-eagles\n")
    expect run_command(arguments).exit_code == 2
  })
}

test "the broker doesn't start with a mistake in the tokens file" {
  with_broker(() => {
    (owner, complaint) = each(
      ("eagles 3", "more than one role"),
      ("Eagles 3", "more than one role"),
      ("bono 2", "isn't named after a region"),
      ("d 4", "has to be 1, 2 or 3"),
      ("esi 0", "has to be 1, 2 or 3"),
      ("d=e 1", "isn't a valid name"),
    )
    send_sigterm()
    write_file("tokens", "{tokens_file()}{owner} one-more-test-token\n")
    outcome = run_command(arguments)
    expect outcome.exit_code == 2
    expect outcome.stderr.contains(complaint)
  })
}

test "a token has the role on its own line, or else the broker doesn't start" {
  owner = each("eagles", "Eagles", "volta", "esi", "d")
  number = each("0", "1", "2", "3", "03", "4", "1073741824")
  role = match (owner, number) {
    ("eagles" | "Eagles" | "d", "1") => some("team")
    ("volta", "2") => some("desk")
    ("esi" | "d", "3" | "03") => some("checker")
    else => none
  }

  // The line may come first or last, among a byte order mark, comments, tabs and CRs.
  tokens = each(
    "{tokens_file()}{owner} {number} one-more-test-token\n",
    "\u{feff}# a 0 comment\r\n\r\n {owner}\t{number}  one-more-test-token \r\n{tokens_file()}",
  )
  with_broker(() => {
    send_sigterm()
    write_file("tokens", tokens)
    since = checkpoint()
    start([])
    if role is some(name) {
      expect send("new", "AUTH one-more-test-token") == "OK {name}={owner.lower_ascii()}"
    } else {
      expect since.exit_codes() == [2]
    }
  })
}
