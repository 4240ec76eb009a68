// Looks for the best route for a move. This only proposes one, and `Board.admit` decides.
import graph
import ./board { Board, EntryCheck }
import ./clearance { Clearance, Obstacle, Visit }
import ./refusal { Refusal }
import ./site { Name, Site, SpaceId }

// It's more than the gates on any route, so a clear route always costs less than a blocked one.
const cost_of_a_move = site.max_shared_spaces + 2

// Returns the clear route with the fewest gates. If none is clear, it returns the one that needs
// the least to be moved first.
pub fn best(board: Board, handler: Name, dogs: [Name], to: SpaceId) -> Clearance {
  claim if succeeds {
    result.handler == handler and result.dogs == dogs and result.to == to
  }

  from = board.start_of_move(handler, dogs)
  if from == to { fail Refusal.already_there }
  entry = EntryCheck(board, dogs)

  // Nobody takes a short cut through a kennel, so only those at the ends are on the map.
  var costs = Map<SpaceId, u32>()
  for index, space in board.site.spaces {
    id = SpaceId(index)
    if id != from and id != to and space.kind is :kennel { continue }
    entering = entry.obstacles(id)
    visit: Visit = if id == from { :starting } else if id == to { :ending } else { :passing }
    staffing = board.lack_of_staff(id, visit, handler, dogs)
    costs[id] = u32(1 + cost_of_a_move * moves_to_clear(entering, staffing))
  }

  wide_enough = costs.filter((id, _) => board.site.space(id).capacity >= dogs.size)
  path = cheapest_path(board.site.value, wide_enough, from, to) else {
    if cheapest_path(board.site.value, costs, from, to) is none { fail Refusal.no_route }
    fail Refusal.too_narrow
  }

  // The ends are taken from the request, so that a route can't be for any other move.
  Clearance { handler, dogs, from, through: path[1..path.size - 1], to }
}

// How many dogs and handlers have to move before one space can be used.
fn moves_to_clear(entering: [Obstacle], staffing: Obstacle?) -> Int {
  foes = entering.count(obstacle => obstacle is :foe_inside(_, _) | :foe_coming(_, _))
  excess = entering.sum(obstacle => if obstacle is :full(_, dogs) { dogs } else { 0 })
  missing = if staffing is some(:understaffed(_, handlers)) { handlers } else { 0 }

  // Moving a foe also makes room.
  max(foes, excess) + missing
}

// `costs` has the spaces that may be used, and what it costs to go into each.
fn cheapest_path(
  site: Site,
  costs: Map<SpaceId, u32>,
  from: SpaceId,
  to: SpaceId,
) -> List<SpaceId>? {
  var edges = List<(Int, Int)>(), edge_costs = List<u32>()
  for _, gate in site.gates {
    for (start, end) in [(gate.one_side, gate.other_side), (gate.other_side, gate.one_side)] {
      edge_costs.push(costs.get(end) else continue)
      edges.push((Int(start), Int(end)))
    }
  }

  network = graph.Network.from_edges(site.spaces.size, edges)
    else panic("a gate joins two of the site's spaces")
  path = try network.shortest_path(Int(from), Int(to), edge_costs)
  path.nodes.map(node => SpaceId(Int(node)))
}
