// The board, and the updates that led to it. Each change gives it a new version, so a connection
// only has to remember the last version that it sent.
import shared_state { Queue, Visitor }
import ./board { Board }
import ./updates

// A handheld that's further behind than this is sent the whole board, so a slow one holds up
// nobody.
const max_recent_updates = 256

pub type History {
  pub readonly board: Frozen<Board>,
  pub readonly version: Int = 0,
  recent: Queue<Text> = Queue(),  // The updates that led to the latest versions, oldest first.
}

pub fn History.new(take board: Board) -> History { History { board: Frozen.of(board) } }

pub fn History.visit_tables(edit self, edit visitor: Visitor) { @recent.visit(edit visitor) }

// `lines` are the updates that lead from the last board to this one.
pub fn History.add_version(edit self, take board: Board, take lines: Text) {
  @board = Frozen.of(board)
  @version += 1
  @recent.push_back(lines)
  if @recent.size() > max_recent_updates { _ = @recent.pop_front() }
}

// The lines that bring a handheld up to date. `shown` is the version that it has, if it has one.
pub fn History.lines_after(self, shown: Int?) -> Text {
  room = @max_size_after(shown)
  start = @first_missed(shown) else return updates.whole_board(@board.value, room)
  var lines = ""
  lines.reserve(room)
  for index in start..@recent.size() { lines.add(@recent_lines(index)) }

  lines
}

pub fn History.max_size_after(self, shown: Int?) -> Int {
  start = @first_missed(shown) else return updates.max_whole_board_size(@board.value)
  var size = 0
  for index in start..@recent.size() { size += @recent_lines(index).size }

  size
}

// Where in `recent` the updates that a handheld has missed begin, if they're all there.
fn History.first_missed(self, shown: Int?) -> Size? {
  oldest_known = @version - @recent.size()
  Size.of((try shown) - oldest_known)
}

fn History.recent_lines(self, index: Int) -> Str {
  @recent.get(index) else panic("the index is in range")
}
