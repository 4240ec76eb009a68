// Handles one handheld's connection.
import net
import tasks
import server/auth_throttle
import server/config
import server/listener
import ./live { Live }
import ./site { Name }

const max_line_size = 512
const max_wait_for_save = 1s

// A client that's owed this much has no more lines read until it has been answered.
const max_owed_replies = 256
const max_owed_bytes = 64 << 10

pub const options: listener.Options = listener.Options {
  idle_timeout: 30s,
  read_timeout: 30s,
  shutdown_timeout: 4s,
  files_per_connection: 0,
  memory_per_connection: 1 << 20,  // A large board takes more, which `send_news` waits for.
}

type Reply = ready(Text) | once_saved(version: Int, deadline: MonotonicTime)

type Session {
  shown: Int? = none,            // The version of the board that the handheld has.
  owed: Deque<Reply> = Deque(),  // Oldest first, which is the order that they're sent in.
}

// A clearance outlasts its handler's connection, since the dog may still be on its way.
pub fn handle_connection(edit connection: listener.Connection, tokens: config.Tokens) {
  // Nothing reads or changes the board for a client that hasn't signed in, or in another's name.
  claim before live.submit(sender, _) { last sign_in returned signed_in and signed_in == sender }
  claim before live.catch_up(_) { sign_in returned some(_) }
  claim before live.max_catch_up_size(_) { sign_in returned some(_) }
  claim before live.version() { sign_in returned some(_) }
  claim before live.save_status(_) { sign_in returned some(_) }
  claim never uses Live except [
    live.submit,
    live.catch_up,
    live.max_catch_up_size,
    live.version,
    live.save_status,
  ]

  handler = sign_in(edit connection, tokens) else return
  connection.idle_timeout = forever  // A handheld may only listen. TCP keepalive drops a dead one.

  var session = Session {}
  session.take_commands(edit connection, handler) catch reason {
    // A client that will send no more may still be reading.
    if reason is :closed | :too_long | :draining { session.send_every_reply(edit connection) }
    fail reason
  }

  session.send_every_reply(edit connection)
}

// Carries out each line as it arrives. Only its reply waits for the disk, since the next line may
// be a report that has to stop someone.
fn Session.take_commands(edit self, edit connection: listener.Connection, handler: Name) {
  loop {
    @send_news(edit connection)
    line = @next_line(edit connection) else continue

    // The client may be speaking another protocol, so its later lines mustn't run as commands.
    reply = carry_out(handler, line.utf8_lossy()) else return @owed.push_back(:ready("ERR unknown"))
    @owed.push_back(reply)
    if @owes_too_much() { @send_every_reply(edit connection) }
  }
}

// Returns none if the line isn't a command.
fn carry_out(handler: Name, line: Str) -> Reply? {
  words = line.words().list()
  if words is ["PING", ..] {
    return :ready(if words.size == 1 { "OK" } else { "ERR arguments" })
  }

  match live.submit(handler, line) {
    :accepted(version) => :once_saved(version, Clock.monotonic() + max_wait_for_save)
    :refused(:unknown, _) => none
    :refused(reason, details) => :ready("{details}ERR {reason.name}")
  }
}

fn Session.owes_too_much(self) -> Bool {
  var bytes = 0
  for reply in @owed {
    if reply is :ready(text) { bytes += text.size }
  }

  @owed.size >= max_owed_replies or bytes >= max_owed_bytes
}

// Returns none if there may be news to send before a whole line has arrived.
fn Session.next_line(self, edit connection: listener.Connection) -> List<u8>? {
  input = connection.buffered()
  may_wait = not input.has('\n') and input.size < max_line_size + "\r\n".size
  if may_wait and @time_until_reply() is some(time_left) {
    _ = connection.wait_for_more_input_or(live.changed, time_left, () => @has_news())
    return none
  }

  connection.read_line_or(max_line_size, live.changed, () => @has_news())
}

// Updates go on being sent meanwhile, since one of them may tell this handler to stop.
fn Session.send_every_reply(edit self, edit connection: listener.Connection) {
  loop {
    @send_news(edit connection)
    time_left = @time_until_reply() else return
    _ = live.changed.wait_until(time_left, () => @has_news())
    if tasks.is_canceled() { fail listener.EndReason.aborted }
  }
}

// The updates go first, so a handheld that has its reply shows what the command did.
fn Session.send_news(edit self, edit connection: listener.Connection) {
  // Copies of a large board mustn't use up the memory that a report needs. Building one takes up to
  // three times its size.
  needed = 3 * live.max_catch_up_size(@shown)
  if needed > options.memory_per_connection { connection.reserve_memory(needed) }

  news = live.catch_up(@shown)
  @shown = news.version
  connection.send(news.lines)

  while @due_reply() is some(text) {
    _ = @owed.pop_front()
    connection.send("{text}\n")
  }

  connection.flush()  // `send` holds its output back while more lines are waiting to be read.
  if @owed.is_empty() { connection.mark_idle() }
}

fn Session.has_news(self) -> Bool { live.version() != @shown or @due_reply() is not none }

// The next reply, unless it's still waiting for the disk.
fn Session.due_reply(self) -> Text? {
  match try @owed.first() {
    :ready(text) => text
    :once_saved(version, deadline) => match live.save_status(version) {
      :saved => "OK"
      :pending if Clock.monotonic() < deadline => none
      :pending | :failing => "OK unsaved"
    }
  }
}

// How much longer the next reply may wait for the disk, if it's waiting.
fn Session.time_until_reply(self) -> Duration? {
  :once_saved(_, deadline) = try @owed.first() else return none
  deadline - Clock.monotonic()
}

// Returns the handler's name, or refuses the client and returns none.
fn sign_in(edit connection: listener.Connection, tokens: config.Tokens) -> Name? {
  claim if succeeds and result is some(name) {
    last auth_throttle.verify_token_text returned :valid(owner) and owner == name
  }

  connection.mark_idle()
  line = connection.read_line(max_line_size).utf8_lossy()
  ["HELLO", token] = line.words().list() else {
    connection.send("ERR sign_in\n")
    return none
  }

  match auth_throttle.verify_token_text(connection.socket, token, tokens) {
    :valid(name) => {
      connection.send("OK {name}\n")
      return Name.of(name) else panic("main has checked the names")
    }
    :invalid => connection.send("ERR sign_in\n")
    :try_later => connection.send("ERR try_later\n")
  }

  none
}

pub fn send_goodbye(socket: net.Conn, reason: listener.EndReason) {
  match reason {
    :full => _ = Net.write(socket, "ERR try_later\n")
    :too_long => _ = Net.write(socket, "ERR too_long\n")
    :draining | :idle | :stopped(_) | :closed | :aborted => {}
  }
}
