// Reads a handler's command, and carries it out on the board. README.md lists the commands.
import ./board { Board }
import ./clearance { Clearance, Ending }
import ./facts { Report }
import ./refusal { Refusal }
import ./renaming
import ./renewal
import ./reports
import ./routes
import ./site { Name, Site, SpaceId }
import ./updates

type Command = report(Report) | move(dogs: List<Name>, to: SpaceId) | cancel(handler: Name)

pub type Outcome = done(board: Board, updates: Text) | refused(reason: Refusal, details: Text)

spec fn may_be_refused(board: Board, command: Command) -> Bool {
  match command {
    :report(report) => not reports.is_acceptable(board.facts, report)
    :move(_, _) => true  // That the search finds a clear route is only tested.
    :cancel(handler) => every clearance in board.clearances { clearance.handler != handler }
  }
}

// A command changes what it's about, and nothing else.
spec fn is_outcome(before: Board, sender: Name, command: Command, outcome: Outcome) -> Bool {
  :done(after, _) = outcome else return may_be_refused(before, command)
  identical(after.site, before.site) and match command {
    :report(report) => reports.is_recorded(before.facts, report, after.facts)
      and after.clearances == renewal.going_on(
        after.site.value,
        after.facts,
        report,
        renaming.with_new_names(report, before.clearances),
      )
    :move(dogs, to) => identical(after.facts, before.facts)
      and after.clearances.last() is some(added)
      and after.clearances == before.clearances + [added]
      and (added.handler, added.dogs, added.to) == (sender, dogs, to)
    :cancel(handler) => identical(after.facts, before.facts)
      and after.clearances == before.clearances.filter(other => other.handler != handler)
  }
}

// Returns the board as it is after `sender` has sent `line`, or why the command was refused.
pub fn run(before: Board, sender: Name, line: Str) -> Outcome {
  claim if parse(before.site.value, sender, line) returns command {
    is_outcome(before, sender, command, result)
  } else {
    result is :refused(_, _)
  }

  carry_out(before, sender, line) catch reason { :refused(reason, "") }
}

// Nothing calls this. It's here for its claim, which leaves out MOVE since that uses a library's
// search.
pub fn a_report_never_panics(before: Board, sender: Name, line: Str) {
  require line.words().list() is not ["MOVE", ..]
  claim never panics

  _ = run(before, sender, line)
}

fn carry_out(before: Board, sender: Name, line: Str) -> Outcome {
  match parse(before.site.value, sender, line) {
    :report(report) => record(before, report)
    :move(dogs, to) => request(before, routes.best(before, sender, dogs, to))
    :cancel(handler) => cancel(before, handler, sender)
  }
}

fn record(before: Board, report: Report) -> Outcome {
  proved require reports.is_on_site(before.site.value, report)
  claim never panics

  var board = copy before
  endings = board.record(report)
  done(before, board, endings)
}

fn request(before: Board, wanted: Clearance) -> Outcome {
  claim never panics

  var board = copy before
  obstacles = board.admit(wanted, enough: updates.max_first_lines)
  if not obstacles.is_empty() {
    return :refused(:blocked, updates.must_move_first(before, obstacles))
  }

  done(before, board, [])
}

fn cancel(before: Board, handler: Name, sender: Name) -> Outcome {
  claim never panics

  var board = copy before
  board.cancel(handler)
  done(before, board, [Ending { handler, reason: :called_off(sender) }])
}

inline fn done(before: Board, take after: Board, endings: [Ending]) -> Outcome {
  changes = updates.between(before, after, endings)
  :done(after, changes)
}

fn parse(site: Site, sender: Name, line: Str) -> Command {
  claim if succeeds and result is :report(report) { reports.is_on_site(site, report) }
  claim if succeeds and result is :move(_, _) { line.words().list() is ["MOVE", ..] }
  claim never panics

  match line.words().list() {
    ["MOVE", dogs, to] => :move(names(dogs), space(site, to))
    ["CANCEL", handler] => :cancel(name(handler))
    ["PASSED", gate, into, dogs] =>
      :report(:handler_at(sender, space_behind(site, gate, into), names(dogs)))
    ["DOG", dog, at] => :report(:dog_at(name(dog), space(site, at)))
    ["STAFF", handler, at] => :report(:handler_at(name(handler), space(site, at), []))
    ["HOME", dog] => :report(:gone_home(name(dog)))
    ["RENAME", dog, new_name] => :report(:renamed(name(dog), name(new_name)))
    ["SOLO", dog] => :report(:solo(name(dog), true))
    ["SOCIAL", dog] => :report(:solo(name(dog), false))
    ["APART", one, other] => :report(:keep_apart(name(one), name(other)))
    ["ALLOW", one, other] => :report(:allow_together(name(one), name(other)))
    [word, ..] if is_command(word) => fail Refusal.arguments
    else => fail Refusal.unknown
  }
}

fn is_command(word: Str) -> Bool {
  word is "MOVE" | "CANCEL" | "PASSED" | "DOG" | "STAFF" | "HOME" | "SOLO" | "SOCIAL" | "APART"
    | "ALLOW" | "RENAME"
}

fn name(word: Str) -> Name { Name.of(word) else fail Refusal.bad_name }

fn names(word: Str) -> List<Name> {
  claim every dogs: List<Name> {
    if lists(word, dogs) { succeeds and result == dogs }
  }

  claim never panics

  if word == "-" { [] } else { word.split(',').map(name) }
}

fn space(site: Site, word: Str) -> SpaceId { site.find(word) else fail Refusal.no_such_space }

// A gate's report says which side the handler is now on, so it means the same if it's sent twice,
// if an earlier one was lost, or if the clearance has been canceled meanwhile.
fn space_behind(site: Site, gate_word: Str, space_word: Str) -> SpaceId {
  gate = site.gates.get(name(gate_word)) else fail Refusal.no_such_gate
  into = space(site, space_word)
  if not gate.opens_on(into) { fail Refusal.wrong_gate }
  into
}

// Whether the word is these dogs' names with commas between them, or "-" if there are none.
pub spec fn lists(word: Str, dogs: [Name]) -> Bool {
  if dogs.size == 0 { return word == "-" }
  parts = word.parts(',')
  parts.size == dogs.size and every i in 0..dogs.size { parts[i] == dogs[i] }
}

// So the claims about a list cover a line that names one dog.
pub proof fn a_name_is_a_list(word: Str, dog: Name) {
  require word == dog
  claim lists(word, [dog])
}

// ## A report of where a dog is always gets accepted

pub proof fn a_sighting_is_accepted(
  before: Board,
  sender: Name,
  line: Str,
  dog: Name,
  at: SpaceId,
) {
  require before.site.spaces.get(Int(at)) is some(room)
    and line.words().list() is ["DOG", dog_word, space_word]
    and dog_word == dog
    and space_word == room.name
  claim if run(before, sender, line) returns outcome {
    outcome is :done(after, _) and after.facts.dogs.get(dog)?.space == at
  }
}

pub proof fn a_passing_is_accepted(
  before: Board,
  sender: Name,
  line: Str,
  gate: Name,
  dogs: [Name],
  at: SpaceId,
) {
  require before.site.spaces.get(Int(at)) is some(room)
    and line.words().list() is ["PASSED", gate_word, space_word, dogs_word]
    and gate_word == gate
    and lists(dogs_word, dogs)
    and space_word == room.name
  require before.site.gates.get(gate) is some(sides)
    and (sides.one_side == at or sides.other_side == at)
  require before.facts.handlers.has(sender)
  claim if run(before, sender, line) returns outcome {
    outcome is :done(after, _)
      and after.facts.handlers.get(sender) == at
      and every dog in dogs { after.facts.dogs.get(dog)?.space == at }
  }
}

// The rules for routes protect only the dogs in a clearance, so it mustn't lead any other.
pub proof fn a_clearance_covers_every_dog_that_passes(
  before: Board,
  sender: Name,
  line: Str,
  dogs: [Name],
) {
  require line.words().list() is ["PASSED", _, _, dogs_word] and lists(dogs_word, dogs)
  claim if run(before, sender, line) returns outcome and outcome is :done(after, _) {
    every route in after.clearances {
      if route.handler == sender {
        every dog in dogs { route.dogs.has(dog) }
      }
    }
  }
}

// ## MOVE and CANCEL are about whoever their line names

// If a dog were left out, its handler would be cleared to walk it into a foe.
pub proof fn a_move_is_for_what_it_names(
  before: Board,
  sender: Name,
  line: Str,
  dogs: [Name],
  to: SpaceId,
) {
  require before.site.spaces.get(Int(to)) is some(room)
    and line.words().list() is ["MOVE", dogs_word, space_word]
    and lists(dogs_word, dogs)
    and space_word == room.name
  claim if run(before, sender, line) returns outcome and outcome is :done(after, _) {
    after.clearances.last() is some(added)
      and added.handler == sender
      and added.dogs == dogs
      and added.to == to
  }
}

pub proof fn a_cancel_stops_whom_it_names(before: Board, sender: Name, line: Str, handler: Name) {
  require line.words().list() is ["CANCEL", handler_word] and handler_word == handler
  require before.clearances.any(clearance => clearance.handler == handler)
  claim if run(before, sender, line) returns outcome {
    outcome is :done(after, _)
      and after.clearances == before.clearances.filter(other => other.handler != handler)
  }
}
