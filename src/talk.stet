// Handles one handheld's connection.
import net
import tasks
import server/auth_throttle
import server/config
import server/listener
import ./live { Live, SignIn }
import ./replies { Replies }
import ./site { Name }

const max_line_size = 512

// How much longer a replaced connection may go on once a newer one may need its memory or its slot.
const grace_when_replaced = 2s

pub const options: listener.Options = listener.Options {
  idle_timeout: 30s,
  read_timeout: 30s,
  write_timeout: 60s,  // This also ends a replaced connection that isn't reading.
  shutdown_timeout: 4s,
  files_per_connection: 0,
  // The listener divides half of the memory into slots, so a handler's 2 MB gives them three. Their
  // dead connections can keep two, and the third lets them sign in again. A large board takes more
  // than this, which `send_updates` waits for.
  memory_per_connection: (1 << 20) / 3,
}

type Session {
  sender: SignIn,
  shown: Int? = none,  // The version of the board that the handheld has.
  owed: Replies = Replies(),
  is_out_of_memory: Bool = false,  // If so, it gets no more updates, and ends after its replies.
}

// A clearance outlasts its handler's connection, since the dog may still be on its way.
pub fn handle_connection(edit connection: listener.Connection, tokens: config.Tokens) {
  // Nothing reads or changes the board for a client that hasn't signed in, or in another's name.
  claim before live.sign_in(name) { last check_token returned owner and owner == name }
  claim before live.submit(sender, _) {
    last check_token returned owner and owner == sender.handler
  }

  claim before live.is_replaced(_) { check_token returned some(_) }
  claim before live.times_replaced(_) { check_token returned some(_) }
  claim before live.catch_up(_) { check_token returned some(_) }
  claim before live.max_catch_up_size(_) { check_token returned some(_) }
  claim before live.version() { check_token returned some(_) }
  claim before live.save_status(_) { check_token returned some(_) }
  claim never uses Live except [
    live.sign_in,
    live.submit,
    live.is_replaced,
    live.times_replaced,
    live.catch_up,
    live.max_catch_up_size,
    live.version,
    live.save_status,
  ]

  // A connection has one sign-in, so it can't get around being replaced.
  claim live.sign_in.calls.size <= 1
  claim before live.submit(sender, _) { last live.sign_in returned own and own == sender }

  handler = check_token(edit connection, tokens) else return
  connection.idle_timeout = forever  // A handheld may only listen. TCP keepalive drops a dead one.

  // The older connections are replaced before the handheld hears that it may report.
  var session = Session { sender: live.sign_in(handler) }
  connection.send("OK {handler}\n")

  // A write to a lost link can be stuck for a minute, so dead connections could pile up.
  cancel_when_replaced(copy session.sender, grace_when_replaced, times: 2, () => {
    session.run(edit connection)
  })
}

fn Session.run(edit self, edit connection: listener.Connection) {
  // A handheld would take a closing ERR for the reply to any command that's still owed one.
  claim if succeeds or fails :full or fails :too_long {
    @owed.is_empty() or listener.Connection.send failed
  }

  var failure: listener.EndReason? = none
  @take_commands(edit connection) catch reason {
    // A client that will send no more may still be reading.
    if reason is :closed | :too_long | :draining | :full { failure = reason } else { fail reason }
  }

  @send_every_reply(edit connection)
  if @is_replaced() { return connection.send("ERR replaced\n") }
  if failure is some(reason) { fail reason }
}

fn Session.is_replaced(self) -> Bool { live.is_replaced(@sender) }

// Carries out each line as it arrives. Only its reply waits for the disk, since the next line may
// be a report that has to stop someone.
fn Session.take_commands(edit self, edit connection: listener.Connection) {
  while not @is_replaced() {
    @send_news(edit connection)
    if @is_out_of_memory { fail listener.EndReason.full }

    line = @next_line(edit connection) else continue
    match @carry_out(line.utf8_lossy()) {
      :answered => {}
      // The client may be speaking another protocol, so its later lines mustn't run as commands.
      :not_a_command => return @owed.add("ERR unknown")
      :replaced => return
    }

    if @owed.is_full() { @send_every_reply(edit connection) }
  }
}

type Outcome = answered | not_a_command | replaced

fn Session.carry_out(edit self, line: Str) -> Outcome {
  words = line.words().list()
  if words is ["PING", ..] {
    if @is_replaced() { return :replaced }
    @owed.add(if words.size == 1 { "OK" } else { "ERR arguments" })
    return :answered
  }

  match live.submit(@sender, line) {
    :accepted(version) => @owed.add_once_saved(version)
    :refused(:unknown, _) => return :not_a_command
    :refused(reason, details) => @owed.add("{details}ERR {reason.name}")
    :replaced => return :replaced
  }

  :answered
}

// Returns none if there may be something else to do before a whole line has arrived.
fn Session.next_line(self, edit connection: listener.Connection) -> List<u8>? {
  input = connection.buffered()
  may_wait = not input.has('\n') and input.size < max_line_size + "\r\n".size
  if may_wait and @owed.time_until_due() is some(time_left) {
    _ = connection.wait_for_more_input_or(live.changed, time_left, () => @needs_attention())
    return none
  }

  connection.read_line_or(max_line_size, live.changed, () => @needs_attention())
}

fn Session.needs_attention(self) -> Bool { @has_news() or @is_replaced() }

// Updates go on being sent meanwhile, since one of them may tell this handler to stop.
fn Session.send_every_reply(edit self, edit connection: listener.Connection) {
  loop {
    @send_news(edit connection)
    time_left = @owed.time_until_due() else return
    _ = live.changed.wait_until(time_left, () => @has_news())
    if tasks.is_canceled() { fail listener.EndReason.aborted }
  }
}

// The updates go first, so a handheld that has its reply shows what the command did.
fn Session.send_news(edit self, edit connection: listener.Connection) {
  if not @is_out_of_memory { @send_updates(edit connection) }
  @owed.send_due(edit connection)
}

fn Session.send_updates(edit self, edit connection: listener.Connection) {
  // Copies of a large board mustn't use up the memory that a report needs, so one waits until
  // there's as much again to spare.
  size = live.max_catch_up_size(@shown)
  if size <= options.memory_per_connection { return @catch_up(edit connection) }

  cancel_when_replaced(@sender, 0s, () => connection.reserve_memory(2 * size)) catch _ {
    @is_out_of_memory = true
    return
  }

  cancel_when_replaced(copy @sender, grace_when_replaced, () => @catch_up(edit connection))
}

fn cancel_when_replaced(
  sender: SignIn,
  grace: Duration,
  times: Int = 1,
  work: fn() fails listener.EndReason,
) {
  tasks.cancel_when(work, () => {
    _ = live.signed_in.wait_until(forever, () => live.times_replaced(sender) >= times)
    _ = tasks.sleep(grace)
  })
}

fn Session.catch_up(edit self, edit connection: listener.Connection) {
  news = live.catch_up(@shown)
  @shown = news.version
  connection.send(news.lines)
}

fn Session.has_news(self) -> Bool {
  (live.version() != @shown and not @is_out_of_memory) or @owed.is_any_due()
}

// Returns the handler's name, or refuses the client and returns none.
fn check_token(edit connection: listener.Connection, tokens: config.Tokens) -> Name? {
  claim if succeeds and result is some(name) {
    last auth_throttle.verify_token_text returned :valid(owner) and owner == name
  }

  connection.mark_idle()
  line = connection.read_line(max_line_size).utf8_lossy()
  ["HELLO", token] = line.words().list() else {
    connection.send("ERR sign_in\n")
    return none
  }

  match auth_throttle.verify_token_text(connection.socket, token, tokens) {
    :valid(name) => return Name.of(name) else panic("main has checked the names")
    :invalid => connection.send("ERR sign_in\n")
    :try_later => connection.send("ERR try_later\n")
  }

  none
}

pub fn send_goodbye(socket: net.Conn, reason: listener.EndReason) {
  match reason {
    :full => _ = Net.write(socket, "ERR try_later\n")
    :too_long => _ = Net.write(socket, "ERR too_long\n")
    :draining | :idle | :stopped(_) | :closed | :aborted => {}
  }
}
