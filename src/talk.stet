// Handles one connection. A write gets its reply only once it's on disk, and a read sees only
// what's on disk.
import cores
import error
import net
import tls
import server/listener
import server/rules
import server/saved_state
import ./access { Caller, Roster }
import ./commands
import ./declarations { Declaration }
import ./feeds { Cursor, Feed }
import ./guesses
import ./places { Places }
import ./protocol { Request }
import ./rejection { Rejection }
import ./state { State, database }
import ./wording

const max_line_size = 4_096

pub const options: listener.Options = listener.Options {
  idle_timeout: 5m,
  request_read_timeout: 30s,
  shutdown_timeout: 4s,
  files_per_connection: 0,
}

// `cursor` is set once the caller follows a feed.
data Session { caller: Caller, cursor: Cursor? = none }

spec fn Session.follows_own_feed(self) -> Bool {
  match @cursor?.feed {
    none => true
    some(:checkers) => @caller.role is :checker
    some(:desk(region)) => @caller.role is :desk and @caller.name == region
  }
}

pub fn handle_connection(edit connection: listener.Connection, roster: Roster) {
  claim State.move never called  // Only a start moves a station.

  converse(edit connection, roster) catch Rejection(reason) {
    connection.send("{reason.reply()}\n")
  }
}

// Fails with a Rejection if that should be the connection's last reply.
fn converse(edit connection: listener.Connection, roster: Roster) {
  connection.mark_idle()
  token = protocol.parse_sign_in(read_line(edit connection))
  caller = roster.identify(connection.socket, token)
  _place = Places.take_place(caller.name) else fail Rejection.busy
  connection.send("OK {caller.role.name}={caller.name}\n")

  spec signed_in = caller
  var session = Session { caller }
  loop {
    invariant session.caller == signed_in and session.follows_own_feed()

    connection.mark_idle()
    line = if edit session.cursor is some(cursor) {
      send_notices_until_line(edit connection, edit cursor)
    } else {
      read_line(edit connection)
    }

    reply = session.respond(line)
    connection.send("{reply}\n")
  }
}

fn read_line(edit connection: listener.Connection) -> List<u8> {
  connection.read_line(max_line_size) catch reason {
    fail if is_end_of_input(connection, reason) { listener.EndReason.closed } else { reason }
  }
}

// A read is aborted if the client stops sending without TLS's closing message, since its last
// message may have been cut short. That can do no harm here, as only whole lines are run.
fn is_end_of_input(connection: listener.Connection, reason: listener.EndReason) -> Bool {
  reason is :closed
    or (reason is :aborted and Tls.ending(connection.socket) is some(:closed_without_notify))
}

fn send_notices_until_line(edit connection: listener.Connection, edit cursor: Cursor) -> List<u8> {
  claim cursor.feed == old cursor.feed
  claim before wording.report { (old cursor.feed) is :checkers }
  claim before wording.bulletin(region) { (old cursor.feed) == :desk(region) }

  connection.idle_timeout = forever  // A follower may only listen. TCP keepalive drops a dead one.
  loop {
    notices = cursor.advance(database.state())
    connection.send(notices)
    news = database.watch(state => cursor.is_behind(state)) catch e {
      Log.line("can't watch a feed: {e}")
      fail listener.EndReason.aborted
    }

    connection.mark_idle()
    line = connection.read_line_or(max_line_size, news.key, () => news.is_due()) catch reason {
      if not is_end_of_input(connection, reason) { fail reason }

      // The client has no more to say, but it may still be reading.
      send_backlog(edit connection, edit cursor)
      fail listener.EndReason.closed
    }

    return line else continue
  }
}

fn send_backlog(edit connection: listener.Connection, edit cursor: Cursor) {
  claim cursor.feed == old cursor.feed

  while cursor.is_behind(database.state()) {
    notices = cursor.advance(database.state())
    connection.send(notices)
  }

  connection.flush()
  connection.mark_idle()
}

fn Session.respond(edit self, line: [u8]) -> Text {
  claim @caller == old @caller
  claim if (old self).follows_own_feed() { @follows_own_feed() }

  // A request that fails is only ever answered with ERR.
  claim if succeeds {
    any Session.run returned reply { reply == result }
      or any Rejection.reply returned reply { reply == result }
  }

  @run(protocol.parse(line, database.state().columns)) catch e {
    match e {
      // The client may be speaking another protocol, so its later lines mustn't be run.
      Rejection(:unknown_command) => fail Rejection.unknown_command
      Rejection(reason) => reason.reply()
      error.Error(failure) => {
        Log.line("can't save a change: {failure}")
        Rejection.try_again.reply()
      }
    }
  }
}

spec fn is_saved(reply: Text) -> Bool {
  any saved_state.Database<State>.change<Text> returned saved { saved == reply }
}

fn Session.run(edit self, request: Request) -> Text {
  // A report, a retraction, a strike or a version is only acknowledged once the store has saved it.
  claim if succeeds and request is :report(code, report) {
    guesses.was_saved(:filed(result)) and commands.file_report(_, code, report) returned _
  }

  claim if succeeds and request is :retract(code, number) {
    is_saved(result) and commands.retract(_, _, code, number) returned _
  }

  claim if succeeds and request is :strike(code, number) {
    is_saved(result) and commands.strike(_, _, code, number) returned _
  }

  claim if succeeds and request is :declare(code, version, tally) {
    is_saved(result)
      and commands.declare(_, code, version, Declaration {
        checker: @caller.name,
        tally,
      }) returned _
  }

  // A team is only given the two kinds of reply that privacy.stet covers.
  claim if succeeds and @caller.role is :team {
    any commands.file_report returned reply { reply == result }
      or any commands.retract returned reply { reply == result }
  }

  if not @caller.may(request) { fail Rejection.forbidden }
  match request {
    :report(code, report) => guesses.save_report(code, report)
    :retract(code, number) => database.change(rules.no_caller(), (state, _) => {
      commands.retract(edit state, @caller, code, number)
    })
    :strike(code, number) => database.change(rules.no_caller(), (state, _) => {
      commands.strike(edit state, @caller.name, code, number)
    })
    :declare(code, version, tally) => database.change(rules.no_caller(), (state, _) => {
      commands.declare(edit state, code, version, Declaration { checker: @caller.name, tally })
    })
    :show(code) => commands.show(database.state(), code)
    :total(region) => commands.total(database.state(), region)
    :history(code) => commands.history(database.state(), code)
    :audit(region) => commands.audit_region(database.state(), region)
    :list(region, check, after) => {
      // A list can be long, so other connections are served while it's written.
      state = database.state()
      cores.compute(() => commands.list(state, @caller, region, check, after))
        else fail Rejection.try_again
    }
    :follow(after) => {
      feed: Feed = if @caller.role is :checker { :checkers } else { :desk(@caller.name) }
      state = database.state()
      @cursor = feed.follow_after(state, after)
      "OK following latest={feed.latest(state)}"
    }
  }
}

pub fn send_goodbye(socket: net.Conn, reason: listener.EndReason) {
  match reason {
    :full => _ = Net.write(socket, "{Rejection.busy.reply()}\n")
    :too_long => _ = Net.write(socket, "{Rejection.too_long.reply()}\n")
    :draining | :idle | :stopped(_) | :closed | :aborted => {}
  }
}
