// The replies that a handheld is owed. They're sent in the order of its commands, so one that's
// waiting for the disk holds up those behind it.
import tasks
import server/listener
import ./live
import ./saver

const max_wait_for_save = 1s

// A client that's owed this much has no more lines read until it has been answered.
const max_owed_replies = 256
const max_owed_bytes = 64 << 10

pub type Reply = ready(Text) | once_saved(version: Int, deadline: MonotonicTime)

pub type Replies { pub readonly queue: Deque<Reply> }  // The oldest is first.

pub fn Replies.new() -> Replies { Replies { queue: Deque() } }

pub fn Replies.add(edit self, take text: Text) { @queue.push_back(:ready(text)) }

// The reply to a change says whether the version of the board that it made has been saved.
pub fn Replies.add_once_saved(edit self, version: Int) {
  @queue.push_back(:once_saved(version, Clock.monotonic() + max_wait_for_save))
}

pub fn Replies.is_full(self) -> Bool {
  var bytes = 0
  for reply in @queue {
    if reply is :ready(text) { bytes += text.size }
  }

  @queue.size >= max_owed_replies or bytes >= max_owed_bytes
}

pub fn Replies.send_due(edit self, edit connection: listener.Connection) {
  while @next_due() is some(text) {
    _ = @queue.pop_front()
    connection.send("{text}\n")
  }

  connection.flush()  // `send` holds its output back while more lines are waiting to be read.
  if @queue.is_empty() { connection.mark_idle() }
}

// Waits for each reply in turn, and sends nothing else meanwhile.
pub fn Replies.send_all(edit self, edit connection: listener.Connection) {
  loop {
    @send_due(edit connection)
    time_left = @time_until_due() else return
    _ = live.changed.wait_until(time_left, () => @is_any_due())
    if tasks.is_canceled() { fail listener.EndReason.aborted }
  }
}

pub fn Replies.is_any_due(self) -> Bool { @next_due() is not none }

// The next reply, unless it's still waiting for the disk.
fn Replies.next_due(self) -> Text? {
  match try @queue.first() {
    :ready(text) => text
    :once_saved(version, deadline) => match saver.status(version) {
      :saved => "OK"
      :pending if Clock.monotonic() < deadline => none
      :pending | :failing => "OK unsaved"
    }
  }
}

// How much longer the next reply may wait for the disk, if it's waiting.
pub fn Replies.time_until_due(self) -> Duration? {
  :once_saved(_, deadline) = try @queue.first() else return none
  deadline - Clock.monotonic()
}
