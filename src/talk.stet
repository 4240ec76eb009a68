// Handles one handheld's connection.
import net
import tasks
import server/auth_throttle
import server/config
import server/listener
import ./live { Answer }
import ./site { Name }

const max_line_size = 512

pub const options: listener.Options = listener.Options {
  idle_timeout: 30s,
  read_timeout: 30s,
  shutdown_timeout: 4s,
  files_per_connection: 0,
  memory_per_connection: 1 << 20,  // A large board, while it's being sent.
}

// A clearance outlasts its handler's connection, since the dog may still be on its way.
pub fn handle_connection(edit connection: listener.Connection, tokens: config.Tokens) {
  handler = sign_in(edit connection, tokens) else return
  connection.idle_timeout = forever  // A handheld may only listen. TCP keepalive drops a dead one.

  var shown: Int? = none
  loop {
    send_updates(edit connection, edit shown)
    connection.mark_idle()
    version = shown
    bytes = connection.read_line_or(max_line_size, live.changed, () => live.version() != version)
      else continue
    line = bytes.utf8_lossy()
    answer: Answer = if line == "PING" { :accepted } else { live.submit(handler, line) }

    // The updates go first, so a handheld that has its reply shows the board that caused it.
    send_updates(edit connection, edit shown)
    match answer {
      :accepted => connection.send("OK\n")
      // The client may be speaking another protocol, so its later lines mustn't run as commands.
      :refused(:unknown, _) => return connection.send("ERR unknown\n")
      :refused(reason, details) => connection.send("{details}ERR {reason.name}\n")
    }
  }
}

fn send_updates(edit connection: listener.Connection, edit shown: Int?) {
  news = live.catch_up(shown)
  shown = news.version
  connection.send(news.lines)
}

// Returns the handler's name, or refuses the client and returns none.
fn sign_in(edit connection: listener.Connection, tokens: config.Tokens) -> Name? {
  connection.mark_idle()
  line = connection.read_line(max_line_size).utf8_lossy()
  ["HELLO", token] = line.words().list() else {
    connection.send("ERR sign_in\n")
    return none
  }

  match auth_throttle.verify_token_text(connection.socket, token, tokens) {
    :valid(name) => {
      connection.send("OK {name}\n")
      return Name.of(name) else panic("main has checked the names")
    }
    :invalid => connection.send("ERR sign_in\n")
    :try_later => connection.send("ERR try_later\n")
  }

  none
}

pub fn send_goodbye(socket: net.Conn, reason: listener.EndReason) {
  match reason {
    :full => _ = Net.write(socket, "ERR try_later\n")
    :too_long => _ = Net.write(socket, "ERR too_long\n")
    :draining | :idle | :stopped(_) | :closed | :aborted => {}
  }
}
