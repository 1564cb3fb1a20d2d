// Handles one connection. A command gets its reply only once its change is on disk.
import error
import net
import server/listener
import server/rules
import ./commands
import ./protocol { Request }
import ./queries
import ./rejection { Rejection }
import ./reply { Reply }
import ./state { saved }

const max_line_size = 1_024

pub const options: listener.Options = listener.Options {
  // A technician is silent for as long as a piece takes to load. An idle one may still be dropped
  // to make room, and loses nothing by it, since a connection holds none of the work.
  idle_timeout: 12h,
  evict_when_full: :any_idle,
  request_read_timeout: 5m,
  shutdown_timeout: 4s,
  files_per_connection: 0,
}

pub fn handle_connection(edit connection: listener.Connection) {
  connection.send("OK ready: Night Shift Restore Guide. Send HELP for the commands.\n")
  var is_first_request = true
  loop {
    connection.mark_idle()
    line = connection.read_line(max_line_size)
    if line.trim().is_empty() { continue }
    is_first = replace(edit is_first_request, false)
    request = protocol.parse(line) catch reason {
      connection.send("ERR {reason.explain()}\n")

      // A client that opens with something else may be speaking another protocol, so its later
      // lines mustn't run. After that, it's just a typo.
      if is_first and reason is :unknown_command { return }
      continue
    }

    connection.send(respond(request))
    if request is :quit { return }
  }
}

fn respond(request: Request) -> Text {
  carry_out(request).render() catch e {
    match e {
      Rejection(reason) => "ERR {reason.explain()}\n"
      error.Error(failure) => {
        Log.line("can't save a change: {failure}")
        if failure.had_no_effect() {
          "ERR unsaved: The server couldn't save that, so nothing changed.\n"
        } else {
          "ERR unsure: That may or may not have been saved. Check before you go on.\n"
        }
      }
    }
  }
}

fn carry_out(request: Request) -> Reply {
  match request {
    :help => help()
    :quit => Reply("bye: Your work is saved.")
    :query(query) => queries.run(saved.state(), query)
    :command(database, command) =>
      saved.change(rules.no_caller(), (state, _) => commands.run(edit state, database, command))
  }
}

fn help() -> Reply {
  Reply {
    details: protocol.forms.map(((usage, purpose)) => "{usage.pad_end(48)}{purpose}"),
    summary: "help: A moment is a time (2027-01-08T02:47:00Z) or a transaction (#1234).",
  }
}

pub fn send_goodbye(socket: net.Conn, reason: listener.EndReason) {
  why = match reason {
    :full => "The server has too many connections."
    :draining => "The server is shutting down."
    :idle => "The connection was idle."
    :too_long => "That line was too long."
    :stopped(_) | :closed | :aborted => return
  }

  _ = Net.write(socket, "ERR closing: {why}\n")
}
