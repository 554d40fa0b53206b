// Handles one connection. A write gets its reply only once it's on disk, and a read sees only
// what's on disk.
import error
import net
import server/listener
import server/rules
import ./commands
import ./protocol { Request }
import ./rejection { Rejection }
import ./state { database }

const max_line_size = 4_096

pub const options: listener.Options = listener.Options {
  idle_timeout: 5m,
  request_read_timeout: 30s,
  shutdown_timeout: 4s,
  files_per_connection: 0,
}

pub fn handle_connection(edit connection: listener.Connection) {
  loop {
    connection.mark_idle()
    line = connection.read_line(max_line_size)
    reply = respond(protocol.parse(line, database.state().columns)) catch e {
      match e {
        Rejection(reason) => {
          refusal = "ERR {reason.name} {reason.advice}"

          // The client may be speaking another protocol, so its later lines mustn't be run.
          if reason is :unknown_command { return connection.send("{refusal}\n") }
          refusal
        }
        error.Error(failure) => {
          Log.line("can't save a change: {failure}")
          "ERR try_again that may not have been saved, and it's safe to send again"
        }
      }
    }

    connection.send("{reply}\n")
  }
}

fn respond(request: Request) -> Text {
  match request {
    :report(code, report) => database.change(rules.no_caller(), (state, _) => {
      commands.file_report(edit state, code, report)
    })
    :show(code) => commands.show(database.state(), code)
  }
}

pub fn send_goodbye(socket: net.Conn, reason: listener.EndReason) {
  match reason {
    :full => _ = Net.write(socket, "ERR busy connect again later\n")
    :too_long => _ = Net.write(socket, "ERR too_long a line may have {max_line_size} bytes\n")
    :draining | :idle | :stopped(_) | :closed | :aborted => {}
  }
}
