// What all connections share: the board's history and the sign-ins. Each function here is one step,
// which no other connection can interrupt.
import shared_state { SharedState, Tx, Visitor }
import tasks
import ./board { Board }
import ./commands
import ./history { History }
import ./refusal { Refusal }
import ./sign_ins { SignIn, SignIns }
import ./site { Name }

// This is woken by a new version of the board, a sign-in and any change in the saver's progress.
pub const changed = tasks.Notify.new()

// This is woken only by a sign-in.
pub const signed_in = tasks.Notify.new()

pub locked port Live = SharedState<State>

pub type State { history: History, sign_ins: SignIns }

fn State.visit_tables(edit self, edit visitor: Visitor) {
  @history.visit_tables(edit visitor)
  @sign_ins.visit_tables(edit visitor)
}

pub fn new(take board: Board) -> SharedState<State> {
  shared_state.new(State { history: History(board), sign_ins: SignIns() }, State.visit_tables)
}

// ## Signing in

pub fn sign_in(handler: Name) -> SignIn {
  claim result.handler == handler

  shared_state.change(Live, (state, tx) => state.sign_in(edit tx, handler))
}

fn State.sign_in(edit self, edit tx: Tx, handler: Name) -> SignIn {
  claim result.handler == handler and @sign_ins.has_added(old @sign_ins, result)

  // No clearance is canceled, and there's no update to send.
  claim identical(self, State { ..old self, sign_ins: @sign_ins })

  tx.wake_all(changed)
  tx.wake_all(signed_in)
  @sign_ins.add(handler)
}

pub fn is_replaced(sender: SignIn) -> Bool {
  shared_state.read(Live, state => state.sign_ins.has_replaced(sender))
}

pub fn times_replaced(sender: SignIn) -> Int {
  shared_state.read(Live, state => state.sign_ins.times_replaced(sender))
}

// ## Changing the board

pub type Answer = accepted(version: Int) | refused(reason: Refusal, details: Text) | replaced

// A command is checked and carried out in one change, so two handlers can't be given the same gap,
// and its sender can't be replaced in between.
pub fn submit(sender: SignIn, line: Str) -> Answer {
  shared_state.change(Live, (state, tx) => state.submit(edit tx, sender, line))
}

fn State.submit(edit self, edit tx: Tx, sender: SignIn, line: Str) -> Answer {
  claim (result is :replaced) == (old @sign_ins).has_replaced(sender)
  claim result is :accepted(_) or identical(self, old self)
  claim identical(@sign_ins, old @sign_ins)

  if @sign_ins.has_replaced(sender) { return :replaced }

  match take commands.run(@history.board.value, sender.handler, line) {
    :refused(reason, details) => :refused(reason, details)
    :done(board, lines) => {
      @history.add_version(board, lines)
      tx.wake_all(changed)
      :accepted(@history.version)
    }
  }
}

// ## Reading the board

pub fn version() -> Int { shared_state.read(Live, state => state.history.version) }

// The board, and its version.
pub fn snapshot() -> (Frozen<Board>, Int) {
  shared_state.read(Live, state => (state.history.board, state.history.version))
}

// The lines that bring a handheld up to `version`.
pub data CatchUp { lines: Text, version: Int }

// `shown` is the version that the handheld has, if it has one.
pub fn catch_up(shown: Int?) -> CatchUp {
  shared_state.read(Live, state => CatchUp {
    lines: state.history.lines_after(shown),
    version: state.history.version,
  })
}

// The memory that `catch_up` would now take for its lines.
pub fn max_catch_up_size(shown: Int?) -> Int {
  shared_state.read(Live, state => state.history.max_size_after(shown))
}
