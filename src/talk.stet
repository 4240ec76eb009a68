// Handles one handheld's connection: it signs in, trades commands for news, and ends.
import net
import tasks
import server/auth_throttle
import server/config
import server/listener
import ./live { Live }
import ./replies { Replies }
import ./saver { Saving }
import ./sign_ins { SignIn }
import ./site { Name }

const max_line_size = 512

pub const options: listener.Options = listener.Options {
  idle_timeout: 30s,
  read_timeout: 30s,
  write_timeout: 60s,  // This also ends a replaced connection that isn't reading.
  shutdown_timeout: 4s,
  files_per_connection: 0,
  // The listener divides half of the memory into slots, so a handler's 2 MB gives them three. Their
  // dead connections can keep two, and the third lets them sign in again. A large board takes more
  // than this, which `send_updates` waits for.
  memory_per_connection: (1 << 20) / 3,
}

type Session {
  sender: SignIn,
  shown: Int? = none,  // The version of the board that the handheld has.
  owed: Replies = Replies(),
}

// ## Signing in

// A clearance outlasts its handler's connection, since the dog may still be on its way.
pub fn handle_connection(edit connection: listener.Connection, tokens: config.Tokens) {
  // Nothing reads or changes the board for a client that hasn't signed in, or in another's name.
  claim before live.sign_in(name) { last check_token returned owner and owner == name }
  claim before live.submit(sender, _) {
    last check_token returned owner and owner == sender.handler
  }

  claim before live.is_replaced(_) { check_token returned some(_) }
  claim before live.times_replaced(_) { check_token returned some(_) }
  claim before live.catch_up(_) { check_token returned some(_) }
  claim before live.max_catch_up_size(_) { check_token returned some(_) }
  claim before live.version() { check_token returned some(_) }
  claim before saver.status(_) { check_token returned some(_) }
  claim never uses Live except [
    live.sign_in,
    live.submit,
    live.is_replaced,
    live.times_replaced,
    live.catch_up,
    live.max_catch_up_size,
    live.version,
  ]
  claim never uses Saving except [saver.status]

  // A connection has one sign-in, so it can't get around being replaced.
  claim live.sign_in.calls.size <= 1
  claim before live.submit(sender, _) { last live.sign_in returned own and own == sender }

  handler = check_token(edit connection, tokens) else return
  connection.idle_timeout = forever  // A handheld may only listen. TCP keepalive drops a dead one.

  // The older connections are replaced before the handheld hears that it may report.
  var session = Session { sender: live.sign_in(handler) }
  connection.send("OK {handler}\n")
  give_up_if_replaced(copy session.sender, :whole_session, () => session.run(edit connection))
}

// Returns the handler's name, or refuses the client and returns none.
fn check_token(edit connection: listener.Connection, tokens: config.Tokens) -> Name? {
  claim if succeeds and result is some(name) {
    last auth_throttle.verify_token_text returned :valid(owner) and owner == name
  }

  connection.mark_idle()
  line = connection.read_line(max_line_size).utf8_lossy()
  ["HELLO", token] = line.words().list() else {
    connection.send("ERR sign_in\n")
    return none
  }

  match auth_throttle.verify_token_text(connection.socket, token, tokens) {
    :valid(name) => return Name.of(name) else panic("main has checked the names")
    :invalid => connection.send("ERR sign_in\n")
    :try_later => connection.send("ERR try_later\n")
  }

  none
}

// ## How a connection ends

// Why a session takes no more commands, though its handheld may still be reading.
type CloseReason =
  | replaced       // Its handler has signed in again.
  | not_a_command  // It may be speaking another protocol, so its later lines mustn't be run.
  | no_memory_for_updates
  | no_more_lines(listener.EndReason)

// Takes commands until there's a reason to close, sends the replies that are owed, and says why
// it's closing. If the link is broken or has timed out, it fails at once and sends nothing more.
fn Session.run(edit self, edit connection: listener.Connection) {
  // A handheld would take a closing ERR for the reply to any command that's still owed one.
  claim if succeeds or fails :full or fails :too_long {
    @owed.queue.is_empty() or listener.Connection.send failed
  }

  reason = @take_commands(edit connection) catch failure {
    match failure {
      NoMemory(_) => :no_memory_for_updates
      listener.EndReason(end) if end is :closed | :too_long | :draining | :full =>
        :no_more_lines(end)
      listener.EndReason(end) => fail end
    }
  }

  @send_last_replies(edit connection, reason)

  // Being replaced outranks any other reason, since it tells a handheld not to sign in again. A
  // failure's ERR line is sent by `send_goodbye`.
  match if @is_replaced() { :replaced } else { reason } {
    :replaced => connection.send("ERR replaced\n")
    :not_a_command => {}  // Its last reply was ERR unknown.
    :no_memory_for_updates => fail listener.EndReason.full
    :no_more_lines(end) => fail end
  }
}

// Updates are sent along with them, for as long as there's memory for that.
fn Session.send_last_replies(edit self, edit connection: listener.Connection, reason: CloseReason) {
  if reason is :no_memory_for_updates { return @owed.send_all(edit connection) }
  @send_news_until_answered(edit connection) catch NoMemory(_) { @owed.send_all(edit connection) }
}

// The listener calls this after `handle_connection` has failed, or if it has no slot for a client.
pub fn send_goodbye(socket: net.Conn, reason: listener.EndReason) {
  match reason {
    :full => _ = Net.write(socket, "ERR try_later\n")
    :too_long => _ = Net.write(socket, "ERR too_long\n")
    :draining | :idle | :stopped(_) | :closed | :aborted => {}
  }
}

// A replaced connection may be stuck in a wait, holding what a newer one needs. So each activity is
// given up once its handler has signed in this many more times, and then its grace has passed.
table Activity        | sign_ins: Int | grace: Duration {
  // No grace is given, since it no longer needs a board. It still gets its replies.
  waiting_for_memory  | 1             | 0s
  // The new connection may need this board's memory.
  sending_large_board | 1             | 2s
  // A write to a lost link can be stuck for a minute, so dead connections could use up the slots.
  whole_session       | 2             | 2s
}

fn give_up_if_replaced(sender: SignIn, activity: Activity, work: fn() fails listener.EndReason) {
  tasks.cancel_when(work, () => {
    _ = live.signed_in.wait_until(forever, () => live.times_replaced(sender) >= activity.sign_ins)
    _ = tasks.sleep(activity.grace)
  })
}

fn Session.is_replaced(self) -> Bool { live.is_replaced(@sender) }

// ## Taking commands

// Carries out each line as it arrives. Only its reply waits for the disk, since the next line may
// be a report that has to stop someone.
fn Session.take_commands(edit self, edit connection: listener.Connection) -> CloseReason {
  loop {
    @send_news(edit connection)
    input = @wait_for_line(edit connection)
    if @is_replaced() { return :replaced }  // Even a line that has arrived gets no reply.

    line = (input else continue).utf8_lossy()
    match line.words().list() {
      ["PING"] => @owed.add("OK")
      ["PING", ..] => @owed.add("ERR arguments")
      else => match live.submit(@sender, line) {
        :accepted(version) => @owed.add_once_saved(version)
        :refused(reason, details) => {
          @owed.add("{details}ERR {reason.name}")
          if reason is :unknown { return :not_a_command }
        }
        :replaced => return :replaced
      }
    }

    if @owed.is_full() { @send_news_until_answered(edit connection) }
  }
}

// Returns none if there may be something else to do before a whole line has arrived.
fn Session.wait_for_line(self, edit connection: listener.Connection) -> List<u8>? {
  input = connection.buffered()
  may_wait = not input.has('\n') and input.size < max_line_size + "\r\n".size
  if may_wait and @owed.time_until_due() is some(time_left) {
    _ = connection.wait_for_more_input_or(live.changed, time_left, () => @needs_attention())
    return none
  }

  connection.read_line_or(max_line_size, live.changed, () => @needs_attention())
}

fn Session.needs_attention(self) -> Bool { @has_news() or @is_replaced() }

// ## Sending the news, which is updates and replies

// The failure of a session that needs a large board, and couldn't get the memory for it.
type NoMemory {}

fn Session.has_news(self) -> Bool { live.version() != @shown or @owed.is_any_due() }

// The updates go first, so a handheld that has its reply shows what the command did.
fn Session.send_news(edit self, edit connection: listener.Connection) {
  @send_updates(edit connection)
  @owed.send_due(edit connection)
}

// Updates go on being sent while the replies wait, since one of them may tell this handler to stop.
fn Session.send_news_until_answered(edit self, edit connection: listener.Connection) {
  loop {
    @send_news(edit connection)
    time_left = @owed.time_until_due() else return
    _ = live.changed.wait_until(time_left, () => @has_news())
    if tasks.is_canceled() { fail listener.EndReason.aborted }
  }
}

fn Session.send_updates(edit self, edit connection: listener.Connection) {
  size = live.max_catch_up_size(@shown)
  if size <= options.memory_per_connection { return @catch_up(edit connection) }

  // Copies of a large board mustn't use up the memory that a report needs, so one waits until
  // there's as much again to spare.
  @reserve_memory(edit connection, 2 * size) catch _ { fail NoMemory {} }
  give_up_if_replaced(copy @sender, :sending_large_board, () => @catch_up(edit connection))
}

fn Session.reserve_memory(self, edit connection: listener.Connection, bytes: Int) {
  give_up_if_replaced(@sender, :waiting_for_memory, () => connection.reserve_memory(bytes))
}

fn Session.catch_up(edit self, edit connection: listener.Connection) {
  news = live.catch_up(@shown)
  @shown = news.version
  connection.send(news.lines)
}
