// Keeps the saved board up to date with the live one.
//
// The board is changed first and saved afterward, since a report has to be accepted, and its
// cancellations sent, even while the disk is slow, full or broken. So main gives saving a thread of
// its own, and the thread that serves the handhelds only looks at its `Progress`.
import shared_state { SharedState }
import tasks
import server/rules
import ./live
import ./saved { database }

const pause_after_failed_save = 1s

// Handhelds wait while this or `Live` is locked, so neither is held for a write, even to the log.
pub locked port Saving = SharedState<Progress>

type Phase = starting | serving | stopping

pub type Progress {
  phase: Phase = :starting,
  // This starts as none, since reading the board back may have dropped a route or a handler.
  saved_version: Int? = none,
  is_disk_failing: Bool = false,
}

fn Progress.has_saved(self, version: Int) -> Bool {
  @saved_version is some(saved) and saved >= version
}

pub fn new() -> SharedState<Progress> { shared_state.new(Progress {}) }

// ## On either thread

pub type Status = saved | pending | failing

pub fn status(version: Int) -> Status {
  shared_state.read(Saving, progress => {
    if progress.has_saved(version) {
      :saved
    } else if progress.is_disk_failing {
      :failing
    } else {
      :pending
    }
  })
}

fn is_all_saved() -> Bool { status(live.version()) is :saved }

// ## On the serving thread

// Nothing is saved before this, so a start that can't listen leaves the data as it was.
pub fn allow_saving() { set_phase(:serving) }

// Tells the saver to finish, and returns whether the board was saved in time. It mustn't change
// after this.
pub fn wait_for_last_save(max_wait: Duration) -> Bool {
  set_phase(:stopping)
  live.changed.wait_until(max_wait, is_all_saved)
}

fn set_phase(next: Phase) {
  shared_state.change(Saving, (progress, tx) => {
    progress.phase = next
    tx.wake_all(live.changed)
  })
}

// ## On the saving thread

type Step = save | quit

// Returns none if there's nothing to do yet.
fn next_step() -> Step? {
  // The phase is read first, since the version is only final once the server is stopping.
  progress = shared_state.read(Saving, current => current)
  is_behind = not progress.has_saved(live.version())
  match progress.phase {
    :serving | :stopping if is_behind => :save
    :stopping => :quit
    :starting | :serving => none
  }
}

// Saves the board whenever it has changed, until the server stops. Only one task may call this, or
// an older board could overwrite a newer one.
pub fn keep_saving() {
  while live.changed.wait_for_item(next_step) is :ok(step) {
    match step {
      :save => if not save() { _ = tasks.sleep(pause_after_failed_save) }
      :quit => return
    }
  }
}

// Returns whether it succeeded.
fn save() -> Bool {
  (board, version) = live.snapshot()
  was_failing = shared_state.read(Saving, progress => progress.is_disk_failing)
  database.change(rules.no_caller(), (tables, tx) => {
    tx.allow_when_full()
    tables.write(board.value)
  }) catch e {
    shared_state.change(Saving, (progress, tx) => {
      progress.is_disk_failing = true
      tx.wake_all(live.changed)
    })

    if not was_failing { Log.line("can't save the board: {e}") }
    return false
  }

  shared_state.change(Saving, (progress, tx) => {
    progress.is_disk_failing = false
    progress.saved_version = version
    tx.wake_all(live.changed)
  })

  if was_failing { Log.line("the board is being saved again") }
  true
}
