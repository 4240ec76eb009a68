// Handles one handheld's connection.
import net
import tasks
import server/auth_throttle
import server/config
import server/listener
import ./live { Live }
import ./site { Name }

const max_line_size = 512
const max_wait_for_save = 1s

pub const options: listener.Options = listener.Options {
  idle_timeout: 30s,
  read_timeout: 30s,
  shutdown_timeout: 4s,
  files_per_connection: 0,
  memory_per_connection: 1 << 20,  // A large board, while it's being sent.
}

// A clearance outlasts its handler's connection, since the dog may still be on its way.
pub fn handle_connection(edit connection: listener.Connection, tokens: config.Tokens) {
  // Nothing reads or changes the board for a client that hasn't signed in, or in another's name.
  claim before live.submit(sender, _) { last sign_in returned signed_in and signed_in == sender }
  claim before live.catch_up(_) { sign_in returned some(_) }
  claim before live.version() { sign_in returned some(_) }
  claim before live.save_status(_) { sign_in returned some(_) }
  claim never uses Live except [live.submit, live.catch_up, live.version, live.save_status]

  handler = sign_in(edit connection, tokens) else return
  connection.idle_timeout = forever  // A handheld may only listen. TCP keepalive drops a dead one.

  var shown: Int? = none
  loop {
    send_updates(edit connection, edit shown)
    connection.mark_idle()
    line = connection.read_line_or(max_line_size, live.changed, () => live.version() != shown)
      else continue

    reply: Text = if line == "PING" {
      "OK"
    } else {
      match live.submit(handler, line.utf8_lossy()) {
        :accepted(version) => if wait_until_saved(edit connection, edit shown, version) {
          "OK"
        } else {
          "OK unsaved"
        }
        // The client may be speaking another protocol, so its later lines mustn't run as commands.
        :refused(:unknown, _) => return connection.send("ERR unknown\n")
        :refused(reason, details) => "{details}ERR {reason.name}"
      }
    }

    // The updates go first, so a handheld that has its reply shows the board that caused it.
    send_updates(edit connection, edit shown)
    connection.send("{reply}\n")
  }
}

// Returns whether the version reached the disk in time. Updates go on being sent meanwhile, since
// one of them may tell this handler to stop.
fn wait_until_saved(edit connection: listener.Connection, edit shown: Int?, version: Int) -> Bool {
  deadline = Clock.monotonic() + max_wait_for_save
  while live.save_status(version) is :pending and Clock.monotonic() < deadline {
    send_updates(edit connection, edit shown)
    connection.flush()
    has_news = live.changed.wait_until(deadline - Clock.monotonic(), () => {
      live.version() != shown or live.save_status(version) is not :pending
    })

    if not has_news { break }
  }

  live.save_status(version) is :saved
}

fn send_updates(edit connection: listener.Connection, edit shown: Int?) {
  news = live.catch_up(shown)
  shown = news.version
  connection.send(news.lines)
}

// Returns the handler's name, or refuses the client and returns none.
fn sign_in(edit connection: listener.Connection, tokens: config.Tokens) -> Name? {
  claim if succeeds and result is some(name) {
    last auth_throttle.verify_token_text returned :valid(owner) and owner == name
  }

  connection.mark_idle()
  line = connection.read_line(max_line_size).utf8_lossy()
  ["HELLO", token] = line.words().list() else {
    connection.send("ERR sign_in\n")
    return none
  }

  match auth_throttle.verify_token_text(connection.socket, token, tokens) {
    :valid(name) => {
      connection.send("OK {name}\n")
      return Name.of(name) else panic("main has checked the names")
    }
    :invalid => connection.send("ERR sign_in\n")
    :try_later => connection.send("ERR try_later\n")
  }

  none
}

pub fn send_goodbye(socket: net.Conn, reason: listener.EndReason) {
  match reason {
    :full => _ = Net.write(socket, "ERR try_later\n")
    :too_long => _ = Net.write(socket, "ERR too_long\n")
    :draining | :idle | :stopped(_) | :closed | :aborted => {}
  }
}
