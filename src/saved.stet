// The board as it's kept on disk. Spaces are saved by name, so the site file can be edited between
// runs.
import server/saved_state
import server/store
import ./board { Board }
import ./clearance { Clearance }
import ./facts { Dog, Facts, Pair }
import ./site { Name, Site }

data DogRow { space: Name, is_solo: Bool }
data HandlerRow { space: Name }
data PairRow {}
data RouteRow { handler: Name, dogs: List<Name>, path: List<Name> }

RouteRow is store.Row {
  version = 2

  fn upgrade(take old: RouteRowV1) -> RouteRow {
    dogs: List<Name> = if old.dog is some(dog) { [dog] } else { [] }
    RouteRow { handler: old.handler, dogs, path: old.path }
  }
}

// A route as it was saved before there were groups.
data RouteRowV1 { handler: Name, dog: Name?, path: List<Name> }

RouteRowV1 is store.Row

pub type State {
  dogs: store.Table<Name, DogRow> = store.Table(),
  handlers: store.Table<Name, HandlerRow> = store.Table(),
  apart: store.Table<Pair, PairRow> = store.Table(),
  routes: store.Table<Int, RouteRow> = store.Table(),  // By position, so the oldest is first.
}

pub State is store.Tables

pub State is saved_state.Stored {
  // The rules are the Board's. Only a Board is saved, and its routes are admitted again on reading.
  fn rules(_before: State, _after: State, edit _tx: saved_state.Tx) {}
}

pub const database = saved_state.Database<State>.new()

// Makes the tables match the board, and writes only the rows that differ.
pub fn State.write(edit self, board: Board) {
  site = board.site.value
  var dogs = Map<Name, DogRow>(), handlers = Map<Name, HandlerRow>()
  var apart = Map<Pair, PairRow>(), routes = Map<Int, RouteRow>()
  for name, dog in board.facts.dogs {
    dogs[name] = DogRow { space: site.space(dog.space).name, is_solo: dog.is_solo }
  }

  for name, space in board.facts.handlers {
    handlers[name] = HandlerRow { space: site.space(space).name }
  }

  for pair in board.facts.apart { apart[pair] = PairRow {} }
  for position, clearance in board.clearances {
    path = clearance.path().map(space => copy site.space(space).name)
    routes[position] = RouteRow { handler: clearance.handler, dogs: clearance.dogs, path }
  }

  replace_rows(edit @dogs, dogs)
  replace_rows(edit @handlers, handlers)
  replace_rows(edit @apart, apart)
  replace_rows(edit @routes, routes)
}

fn replace_rows<K: store.SavedKey + Key, V: Copy + Owned + Equal>(
  edit table: store.Table<K, V>,
  rows: Map<K, V>,
) {
  for key in table.all().keys() {
    if not rows.has(key) { table.remove(key) }
  }

  for key, row in rows {
    if table.get(key) != row { table.put(key, row) }
  }
}

pub data StrandedDog { dog: Name, space: Name }

// The site and the roster may have changed since the board was saved. A dog's position is never
// guessed, so this fails if its space has gone.
pub fn State.read(self, site: Site, roster: [Name]) -> Board {
  var facts = Facts(roster)
  for (name, row) in @dogs.all().to_list() {
    space = site.find(row.space) else fail StrandedDog { dog: name, space: row.space }
    facts.dogs[name] = Dog { space, is_solo: row.is_solo }
  }

  // A handler whose space has gone stays outside, and so isn't counted as watching any yard.
  for name in roster {
    row = @handlers.get(name) else continue
    if site.find(row.space) is some(space) { facts.handlers[name] = space }
  }

  facts.apart = Frozen.of(Set.of(@apart.all().keys()))

  var board = Board(site, facts)
  for row in @routes.all().values() {
    if not restore_route(edit board, row) {
      Log.line("the route of {row.handler} is canceled, since the site or the roster has changed")
    }
  }

  board
}

fn restore_route(edit board: Board, row: RouteRow) -> Bool {
  path = row.path.filter_map(name => board.site.find(name))
  if path.size != row.path.size { return false }

  wanted = Clearance(row.handler, row.dogs, path)

  // This fails if the handler is no longer there, or the route can no longer be walked.
  obstacles = board.admit(wanted, enough: 1) catch _ { return false }
  obstacles.is_empty()
}
