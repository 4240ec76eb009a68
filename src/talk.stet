// Handles one handheld's connection.
import net
import tasks
import server/auth_throttle
import server/config
import server/listener
import ./board { Board }
import ./site { Name }
import ./updates

const max_line_size = 512

pub const options: listener.Options = listener.Options {
  idle_timeout: 30s,
  read_timeout: 30s,
  shutdown_timeout: 4s,
  files_per_connection: 0,
  memory_per_connection: 2 << 20,  // The whole board, at its largest.
}

pub fn handle_connection(
  edit connection: listener.Connection,
  tokens: config.Tokens,
  board: Board,
) {
  _handler = sign_in(edit connection, tokens) else return
  connection.send(updates.whole_board(board))
}

// Returns the handler's name, or refuses the client and returns none.
fn sign_in(edit connection: listener.Connection, tokens: config.Tokens) -> Name? {
  connection.mark_idle()
  line = connection.read_line(max_line_size).utf8_lossy()
  ["HELLO", token] = line.words().list() else {
    connection.send("ERR sign_in\n")
    return none
  }

  match auth_throttle.verify_token_text(connection.socket, token, tokens) {
    :valid(name) => {
      connection.send("OK {name}\n")
      return Name.of(name) else panic("main has checked the names")
    }
    :invalid => connection.send("ERR sign_in\n")
    :try_later => connection.send("ERR try_later\n")
  }

  none
}

pub fn send_goodbye(socket: net.Conn, reason: listener.EndReason) {
  match reason {
    :full => _ = Net.write(socket, "ERR try_later\n")
    :too_long => _ = Net.write(socket, "ERR too_long\n")
    :draining | :idle | :stopped(_) | :closed | :aborted => {}
  }
}
