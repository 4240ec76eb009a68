// The one board that all connections share. Each change gives it a new version, and a connection
// only has to remember the last version that it sent.
import shared_state { Queue, SharedState, Tx, Visitor }
import tasks
import ./board { Board }
import ./commands
import ./refusal { Refusal }
import ./site { Name }
import ./updates

// A handheld that's further behind than this is sent the whole board, so a slow one holds up
// nobody.
const max_recent_updates = 256

pub const changed = tasks.Notify.new()

pub shared port Live = SharedState<State>

pub type State {
  board: Frozen<Board>,
  version: Int = 0,
  recent: Queue<Text> = Queue(),  // The updates that led to the latest versions, oldest first.
}

fn State.visit_tables(edit self, edit visitor: Visitor) { @recent.visit(edit visitor) }

pub fn new(take board: Board) -> SharedState<State> {
  shared_state.new(State { board: Frozen.of(board) }, State.visit_tables)
}

pub type Answer = accepted | refused(reason: Refusal, details: Text)

// A command is checked and carried out in one change, so two handlers can't be given the same gap.
pub fn submit(sender: Name, line: Str) -> Answer {
  shared_state.change(Live, (state, tx) => state.submit(edit tx, sender, line))
}

fn State.submit(edit self, edit tx: Tx, sender: Name, line: Str) -> Answer {
  match take commands.run(@board.value, sender, line) {
    :refused(reason, details) => :refused(reason, details)
    :done(board, lines) => {
      @board = Frozen.of(board)
      @version += 1
      @recent.push_back(lines)
      if @recent.size() > max_recent_updates { _ = @recent.pop_front() }
      tx.wake_all(changed)
      :accepted
    }
  }
}

pub fn version() -> Int { shared_state.read(Live, state => state.version) }

// The lines that bring a handheld up to `version`.
pub data CatchUp { lines: Text, version: Int }

// `shown` is the version that the handheld has, if it has one.
pub fn catch_up(shown: Int?) -> CatchUp {
  shared_state.read(Live, state => CatchUp {
    lines: state.lines_after(shown),
    version: state.version,
  })
}

fn State.lines_after(self, shown: Int?) -> Text {
  oldest_known = @version - @recent.size()
  if shown is some(start) and start >= oldest_known {
    var lines = ""
    for index in start - oldest_known..@recent.size() {
      lines.add(@recent.get(index) else panic("the index is in range"))
    }

    return lines
  }

  updates.whole_board(@board.value)
}
