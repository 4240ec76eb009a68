// Reads a handler's command, and carries it out on the board. README.md lists the commands.
import ./board { Board }
import ./clearance { Clearance, Ending }
import ./facts { Report }
import ./promises
import ./refusal { Refusal }
import ./reports
import ./search
import ./site { Name, Site, SpaceId }
import ./updates

pub type Command = report(Report) | move(dogs: List<Name>, to: SpaceId) | cancel(handler: Name)

pub type Outcome = done(board: Board, updates: Text) | refused(reason: Refusal, details: Text)

// Returns the board as it is after `sender` has sent `line`, or why the command was refused.
pub fn run(before: Board, sender: Name, line: Str) -> Outcome {
  claim if parse(before.site.value, sender, line) returns command {
    promises.is_outcome(before, sender, command, result)
  } else {
    result is :refused(_, _)
  }

  carry_out(before, sender, line) catch reason { :refused(reason, "") }
}

fn carry_out(before: Board, sender: Name, line: Str) -> Outcome {
  match parse(before.site.value, sender, line) {
    :report(report) => record(before, report)
    :move(dogs, to) => request(before, search.best(before, sender, dogs, to))
    :cancel(handler) => cancel(before, handler, sender)
  }
}

fn record(before: Board, report: Report) -> Outcome {
  proved require reports.is_on_site(before.site.value, report)
  claim never panics

  var board = copy before
  endings = board.record(report)
  done(before, board, endings)
}

fn request(before: Board, wanted: Clearance) -> Outcome {
  claim never panics

  var board = copy before
  obstacles = board.admit(wanted, enough: updates.max_first_lines)
  if not obstacles.is_empty() {
    return :refused(:blocked, updates.must_move_first(before, obstacles))
  }

  done(before, board, [])
}

fn cancel(before: Board, handler: Name, sender: Name) -> Outcome {
  claim never panics

  var board = copy before
  board.cancel(handler)
  done(before, board, [Ending { handler, reason: :called_off(sender) }])
}

inline fn done(before: Board, take after: Board, endings: [Ending]) -> Outcome {
  changes = updates.between(before, after, endings)
  :done(after, changes)
}

fn parse(site: Site, sender: Name, line: Str) -> Command {
  claim if succeeds and result is :report(report) { reports.is_on_site(site, report) }
  claim if succeeds and result is :move(_, _) { line.words().list() is ["MOVE", ..] }
  claim never panics

  match line.words().list() {
    ["MOVE", dogs, to] => :move(names(dogs), space(site, to))
    ["CANCEL", handler] => :cancel(name(handler))
    ["PASSED", gate, into, dogs] =>
      :report(:handler_at(sender, space_behind(site, gate, into), names(dogs)))
    ["DOG", dog, at] => :report(:dog_at(name(dog), space(site, at)))
    ["STAFF", handler, at] => :report(:handler_at(name(handler), space(site, at), []))
    ["HOME", dog] => :report(:gone_home(name(dog)))
    ["RENAME", dog, new_name] => :report(:renamed(name(dog), name(new_name)))
    ["SOLO", dog] => :report(:solo(name(dog), true))
    ["SOCIAL", dog] => :report(:solo(name(dog), false))
    ["APART", one, other] => :report(:keep_apart(name(one), name(other)))
    ["ALLOW", one, other] => :report(:allow_together(name(one), name(other)))
    [word, ..] if is_command(word) => fail Refusal.arguments
    else => fail Refusal.unknown
  }
}

fn is_command(word: Str) -> Bool {
  word is "MOVE" | "CANCEL" | "PASSED" | "DOG" | "STAFF" | "HOME" | "SOLO" | "SOCIAL" | "APART"
    | "ALLOW" | "RENAME"
}

fn name(word: Str) -> Name { Name.of(word) else fail Refusal.bad_name }

fn names(word: Str) -> List<Name> {
  claim every dogs: List<Name> {
    if promises.lists(word, dogs) { succeeds and result == dogs }
  }

  claim never panics

  if word == "-" { [] } else { word.split(',').map(name) }
}

fn space(site: Site, word: Str) -> SpaceId { site.find(word) else fail Refusal.no_such_space }

// A gate's report says which side the handler is now on, so it means the same if it's sent twice,
// if an earlier one was lost, or if the clearance has been canceled meanwhile.
fn space_behind(site: Site, gate_word: Str, space_word: Str) -> SpaceId {
  gate = site.gates.get(name(gate_word)) else fail Refusal.no_such_gate
  into = space(site, space_word)
  if not gate.opens_on(into) { fail Refusal.wrong_gate }
  into
}
