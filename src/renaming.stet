// That a rename stops nobody, for claims only. Every clearance is admitted again after one, so this
// shows that each rule in safety.stet still holds under the new name.
import ./board { Board }
import ./clearance { Clearance }
import ./facts { Dog, Facts, Report }
import ./renewal
import ./reports
import ./safety
import ./site { Name, Site, SpaceId }

pub spec data Rename { before: Facts, dog: Name, new_name: Name, after: Facts }

spec fn Rename.report(self) -> Report { :renamed(@dog, @new_name) }

spec fn Rename.was_recorded(self) -> Bool {
  reports.is_acceptable(@before, @report()) and reports.is_recorded(@before, @report(), @after)
}

// Any boarded dog that the new name was already paired with is a foe of this dog anyway.
pub spec fn adds_no_foe(facts: Facts, dog: Name, new_name: Name) -> Bool {
  every other, _ in facts.dogs {
    if facts.apart.has((new_name, other)) or facts.apart.has((other, new_name)) {
      other == dog or safety.are_foes(facts, dog, other)
    }
  }
}

spec fn Rename.name_after(self, name: Name) -> Name {
  if name == @dog { @new_name } else { name }
}

spec fn Rename.routes_after(self, routes: [Clearance]) -> [Clearance] {
  renewal.with_new_names(@report(), routes)
}

pub proof fn every_route_goes_on(board: Board, rename: Rename) {
  require identical(rename.before, board.facts),
    rename.was_recorded(),
    adds_no_foe(rename.before, rename.dog, rename.new_name)

  spec routes = rename.routes_after(board.clearances)
  claim renewal.going_on(board.site.value, rename.after, rename.report(), routes) == routes

  routes_stay_in_place(rename, board.clearances)
  foes_stay_apart(rename, board.clearances)
  dogs_still_fit(board.site.value, rename, board.clearances)
  yards_stay_staffed(board.site.value, rename, board.clearances)
  safe_routes_all_go_on(board.site.value, rename.after, rename.report(), routes)
}

proof fn routes_stay_in_place(rename: Rename, earlier: [Clearance]) {
  require rename.was_recorded(), safety.are_in_place(rename.before, earlier)
  claim safety.are_in_place(rename.after, rename.routes_after(earlier))
}

proof fn foes_stay_apart(rename: Rename, earlier: [Clearance]) {
  require rename.was_recorded(), adds_no_foe(rename.before, rename.dog, rename.new_name)
  require safety.are_in_place(rename.before, earlier),
    safety.keep_foes_apart(rename.before, earlier)

  spec routes = rename.routes_after(earlier)
  claim safety.keep_foes_apart(rename.after, routes)

  prove every one, _ in rename.before.dogs {
    every other, _ in rename.before.dogs {
      if safety.are_foes(rename.after, rename.name_after(one), rename.name_after(other)) {
        safety.are_foes(rename.before, one, other)
      }
    }
  }

  prove every at, route in earlier {
    every other, _ in rename.before.dogs {
      if safety.has_foe(rename.after, routes[at].dogs, rename.name_after(other)) {
        safety.has_foe(rename.before, route.dogs, other)
      }
    }
  }
}

proof fn dogs_still_fit(site: Site, rename: Rename, earlier: [Clearance]) {
  require rename.was_recorded(), safety.fit(site, rename.before, earlier)

  spec routes = rename.routes_after(earlier)
  claim safety.fit(site, rename.after, routes)

  prove every space: SpaceId {
    safety.peak_dogs(rename.after, routes, space) <= safety.peak_dogs(rename.before, earlier, space)
  } by {
    no_count_rises(rename, (_, dog) => dog.space == space, (_, dog) => dog.space == space)
  }
}

proof fn yards_stay_staffed(site: Site, rename: Rename, earlier: [Clearance]) {
  require rename.was_recorded(), safety.are_in_place(rename.before, earlier)
  require safety.keep_yards_staffed(site, rename.before, earlier)

  spec routes = rename.routes_after(earlier)
  claim safety.keep_yards_staffed(site, rename.after, routes)

  prove every name, _ in rename.before.dogs {
    routes.any(route => route.dogs.has(rename.name_after(name)))
      == earlier.any(route => route.dogs.has(name))
  }

  prove every space: SpaceId {
    safety.dogs_staying(rename.after, routes, space)
      <= safety.dogs_staying(rename.before, earlier, space)
  } by {
    no_count_rises(
      rename,
      (name, dog) => dog.space == space and not earlier.any(route => route.dogs.has(name)),
      (name, dog) => dog.space == space and not routes.any(route => route.dogs.has(name)),
    )
  }

  prove every space: SpaceId {
    safety.handlers_staying(rename.after, routes, space)
      == safety.handlers_staying(rename.before, earlier, space)
  }
}

// Each dog that's counted afterward was counted before, under the name that it had then.
proof fn no_count_rises(
  rename: Rename,
  was_counted: fn(Name, Dog) -> Bool,
  is_counted: fn(Name, Dog) -> Bool,
) {
  require rename.was_recorded()
  require every name, dog in rename.before.dogs {
    is_counted(rename.name_after(name), dog) == was_counted(name, dog)
  }

  claim rename.after.dogs.count(is_counted) <= rename.before.dogs.count(was_counted)

  spec then = rename.before.dogs.entry_list().filter(entry => was_counted(entry.key, entry.value))
  spec now = rename.after.dogs.entry_list().filter(entry => is_counted(entry.key, entry.value))
  spec names = then.map(entry => rename.name_after(entry.key))
  prove every name, dog in rename.before.dogs {
    if was_counted(name, dog) { names.has(rename.name_after(name)) }
  }

  prove every name, dog in rename.after.dogs {
    if is_counted(name, dog) { names.has(name) }
  } by {
    prove rename.before.dogs.get(if name == rename.new_name { rename.dog } else { name }) == dog
  }

  pigeonhole(now, entry => entry.key, names)
}

proof fn safe_routes_all_go_on(site: Site, facts: Facts, report: Report, routes: [Clearance]) {
  require report is :renamed(_, _)
  require safety.are_in_place(facts, routes), safety.are_safe(site, facts, routes)
  claim renewal.going_on(site, facts, report, routes) == routes

  if routes.last() is some(newest) {
    spec older = routes[..routes.size - 1]
    safety.fewer_routes_are_safe(site, facts, routes, routes.size - 1)
    safe_routes_all_go_on(site, facts, report, older)
    prove safety.is_free_of_foes(facts, routes, newest.to, newest.dogs)
  }
}
