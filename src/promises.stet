// What a handler can rely on when they send a line to `commands.run`, for claims only. Those about
// RENAME are in renaming.stet.
import ./board { Board }
import ./commands { Command, Outcome, run }
import ./renaming
import ./renewal
import ./reports
import ./site { Name, SpaceId }

// ## What a line means

spec fn may_be_refused(board: Board, command: Command) -> Bool {
  match command {
    :report(report) => not reports.is_acceptable(board.facts, report)
    :move(_, _) => true  // That the search finds a clear route is only tested.
    :cancel(handler) => every clearance in board.clearances { clearance.handler != handler }
  }
}

// A command changes what it's about, and nothing else.
pub spec fn is_outcome(before: Board, sender: Name, command: Command, outcome: Outcome) -> Bool {
  :done(after, _) = outcome else return may_be_refused(before, command)
  identical(after.site, before.site) and match command {
    :report(report) => reports.is_recorded(before.facts, report, after.facts)
      and after.clearances == renewal.going_on(
        after.site.value,
        after.facts,
        report,
        renaming.with_new_names(report, before.clearances),
      )
    :move(dogs, to) => identical(after.facts, before.facts)
      and after.clearances.last() is some(added)
      and after.clearances == before.clearances + [added]
      and (added.handler, added.dogs, added.to) == (sender, dogs, to)
    :cancel(handler) => identical(after.facts, before.facts)
      and after.clearances == before.clearances.filter(other => other.handler != handler)
  }
}

// Whether the word is these dogs' names with commas between them, or "-" if there are none.
pub spec fn lists(word: Str, dogs: [Name]) -> Bool {
  if dogs.size == 0 { return word == "-" }
  parts = word.parts(',')
  parts.size == dogs.size and every i in 0..dogs.size { parts[i] == dogs[i] }
}

// So the claims about a list cover a line that names one dog.
pub proof fn a_name_is_a_list(word: Str, dog: Name) {
  require word == dog
  claim lists(word, [dog])
}

// ## Only a MOVE could panic

// Nothing calls this. It's here for its claim, which leaves out MOVE since that uses a library's
// search.
pub fn a_report_never_panics(before: Board, sender: Name, line: Str) {
  require line.words().list() is not ["MOVE", ..]
  claim never panics

  _ = run(before, sender, line)
}

// ## A report of where a dog is always gets accepted

pub proof fn a_sighting_is_accepted(
  before: Board,
  sender: Name,
  line: Str,
  dog: Name,
  at: SpaceId,
) {
  require before.site.spaces.get(Int(at)) is some(room)
    and line.words().list() is ["DOG", dog_word, space_word]
    and dog_word == dog
    and space_word == room.name
  claim if run(before, sender, line) returns outcome {
    outcome is :done(after, _) and after.facts.dogs.get(dog)?.space == at
  }
}

pub proof fn a_passing_is_accepted(
  before: Board,
  sender: Name,
  line: Str,
  gate: Name,
  dogs: [Name],
  at: SpaceId,
) {
  require before.site.spaces.get(Int(at)) is some(room)
    and line.words().list() is ["PASSED", gate_word, space_word, dogs_word]
    and gate_word == gate
    and lists(dogs_word, dogs)
    and space_word == room.name
  require before.site.gates.get(gate) is some(sides)
    and (sides.one_side == at or sides.other_side == at)
  require before.facts.handlers.has(sender)
  claim if run(before, sender, line) returns outcome {
    outcome is :done(after, _)
      and after.facts.handlers.get(sender) == at
      and every dog in dogs { after.facts.dogs.get(dog)?.space == at }
  }
}

// The rules for routes protect only the dogs in a clearance, so it mustn't lead any other.
pub proof fn a_clearance_covers_every_dog_that_passes(
  before: Board,
  sender: Name,
  line: Str,
  dogs: [Name],
) {
  require line.words().list() is ["PASSED", _, _, dogs_word] and lists(dogs_word, dogs)
  claim if run(before, sender, line) returns outcome and outcome is :done(after, _) {
    every clearance in after.clearances {
      if clearance.handler == sender {
        every dog in dogs { clearance.dogs.has(dog) }
      }
    }
  }
}

// ## MOVE and CANCEL are about whoever their line names

// If a dog were left out, its handler would be cleared to walk it into a foe.
pub proof fn a_move_is_for_what_it_names(
  before: Board,
  sender: Name,
  line: Str,
  dogs: [Name],
  to: SpaceId,
) {
  require before.site.spaces.get(Int(to)) is some(room)
    and line.words().list() is ["MOVE", dogs_word, space_word]
    and lists(dogs_word, dogs)
    and space_word == room.name
  claim if run(before, sender, line) returns outcome and outcome is :done(after, _) {
    after.clearances.last() is some(added)
      and added.handler == sender
      and added.dogs == dogs
      and added.to == to
  }
}

pub proof fn a_cancel_stops_whom_it_names(before: Board, sender: Name, line: Str, handler: Name) {
  require line.words().list() is ["CANCEL", handler_word] and handler_word == handler
  require before.clearances.any(clearance => clearance.handler == handler)
  claim if run(before, sender, line) returns outcome {
    outcome is :done(after, _)
      and after.clearances == before.clearances.filter(other => other.handler != handler)
  }
}
