// The one board that all connections share. Each change gives it a new version, and a connection
// only has to remember the last version that it sent.
import shared_state { Queue, SharedState, Table, Tx, Visitor }
import tasks
import ./board { Board }
import ./commands
import ./refusal { Refusal }
import ./site { Name }
import ./updates

// A handheld that's further behind than this is sent the whole board, so a slow one holds up
// nobody.
const max_recent_updates = 256

// This is woken by a new version of the board, a sign-in and any change in the saver's progress.
pub const changed = tasks.Notify.new()

// This is woken only by a sign-in.
pub const signed_in = tasks.Notify.new()

pub locked port Live = SharedState<State>

pub type State {
  board: Frozen<Board>,
  version: Int = 0,
  recent: Queue<Text> = Queue(),  // The updates that led to the latest versions, oldest first.
  sign_in_counts: Table<Name, Int> = Table(),
}

fn State.visit_tables(edit self, edit visitor: Visitor) {
  @recent.visit(edit visitor)
  @sign_in_counts.visit(edit visitor)
}

pub fn new(take board: Board) -> SharedState<State> {
  shared_state.new(State { board: Frozen.of(board) }, State.visit_tables)
}

// One connection's right to send commands in a handler's name, until they sign in again.
pub type SignIn { pub readonly handler: Name, number: Int }

pub fn sign_in(handler: Name) -> SignIn {
  shared_state.change(Live, (state, tx) => state.sign_in(edit tx, handler))
}

spec fn State.has_issued(self, sender: SignIn) -> Bool {
  sender.number <= @sign_in_count(sender.handler)
}

fn State.sign_in(edit self, edit tx: Tx, handler: Name) -> SignIn {
  claim result.handler == handler and @has_issued(result) and not @has_replaced(result)

  // It replaces all of this handler's earlier sign-ins, and nobody else's.
  claim every earlier: SignIn {
    if (old self).has_issued(earlier) {
      @has_issued(earlier)
        and @has_replaced(earlier)
          == ((old self).has_replaced(earlier) or earlier.handler == handler)
    }
  }

  // No route is canceled, and there's no update to send.
  claim identical(self, State { ..old self, sign_in_counts: @sign_in_counts })

  number = @sign_in_count(handler) + 1
  @sign_in_counts.put(handler, number)
  tx.wake_all(changed)
  tx.wake_all(signed_in)
  SignIn { handler, number }
}

fn State.sign_in_count(self, handler: Name) -> Int { @sign_in_counts.get(handler) else 0 }

pub fn is_replaced(sender: SignIn) -> Bool {
  shared_state.read(Live, state => state.has_replaced(sender))
}

fn State.has_replaced(self, sender: SignIn) -> Bool {
  sender.number < @sign_in_count(sender.handler)
}

// How many times the handler has signed in since.
pub fn times_replaced(sender: SignIn) -> Int {
  shared_state.read(Live, state => state.sign_in_count(sender.handler) - sender.number)
}

pub type Answer = accepted(version: Int) | refused(reason: Refusal, details: Text) | replaced

// A command is checked and carried out in one change, so two handlers can't be given the same gap,
// and its sender can't be replaced in between.
pub fn submit(sender: SignIn, line: Str) -> Answer {
  shared_state.change(Live, (state, tx) => state.submit(edit tx, sender, line))
}

fn State.submit(edit self, edit tx: Tx, sender: SignIn, line: Str) -> Answer {
  claim (result is :replaced) == (old self).has_replaced(sender)
  claim result is :accepted(_) or identical(self, old self)
  claim identical(@sign_in_counts, old @sign_in_counts)

  if @has_replaced(sender) { return :replaced }

  match take commands.run(@board.value, sender.handler, line) {
    :refused(reason, details) => :refused(reason, details)
    :done(board, lines) => {
      @board = Frozen.of(board)
      @version += 1
      @recent.push_back(lines)
      if @recent.size() > max_recent_updates { _ = @recent.pop_front() }
      tx.wake_all(changed)
      :accepted(@version)
    }
  }
}

pub fn version() -> Int { shared_state.read(Live, state => state.version) }

// The board, and its version.
pub fn snapshot() -> (Frozen<Board>, Int) {
  shared_state.read(Live, state => (state.board, state.version))
}

// The lines that bring a handheld up to `version`.
pub data CatchUp { lines: Text, version: Int }

// `shown` is the version that the handheld has, if it has one.
pub fn catch_up(shown: Int?) -> CatchUp {
  shared_state.read(Live, state => CatchUp {
    lines: state.lines_after(shown),
    version: state.version,
  })
}

// The memory that `catch_up` would now take for its lines.
pub fn max_catch_up_size(shown: Int?) -> Int {
  shared_state.read(Live, state => state.max_size_after(shown))
}

fn State.lines_after(self, shown: Int?) -> Text {
  room = @max_size_after(shown)
  start = @first_missed(shown) else return updates.whole_board(@board.value, room)
  var lines = ""
  lines.reserve(room)
  for index in start..@recent.size() { lines.add(@recent_lines(index)) }

  lines
}

fn State.max_size_after(self, shown: Int?) -> Int {
  start = @first_missed(shown) else return updates.max_whole_board_size(@board.value)
  var size = 0
  for index in start..@recent.size() { size += @recent_lines(index).size }

  size
}

// Where in `recent` the updates that a handheld has missed begin, if they're all there.
fn State.first_missed(self, shown: Int?) -> Size? {
  oldest_known = @version - @recent.size()
  Size.of((try shown) - oldest_known)
}

fn State.recent_lines(self, index: Int) -> Str {
  @recent.get(index) else panic("the index is in range")
}
