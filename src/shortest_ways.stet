// All the shortest ways from the start to each state, and from there to a win, with every tie kept.
//
// It has only the moves and states of solutions that are shorter than intended. They're ordered by
// their distances and names, so nothing that's worked out from it depends on who played first.
must only panic explicitly

import ./distances { Distances }
import ./play { Move, StateId }
import ./state_map { StateMap }

pub type Id = index of Ways.nodes

pub data Node {
  state: StateId,
  from_start: Size,
  to_win: Size,
  befores: List<Id> = [],  // where a shortest way from the start may have just come from
  afters: List<Id> = [],   // where a shortest way to a win may go next
}

// The number of moves in a shortest solution through this state.
pub fn Node.length(self) -> Int { @from_start + @to_win }

// A move, and the number of moves in a shortest solution through it.
pub data Link { before: Id, after: Id, length: Size }

pub type Ways {
  pub readonly nodes: List<Node> = [],
  pub readonly links: List<Link> = [],
  pub readonly moves: ProofOnly<Set<Move>>,
}
  claim every id: Id, node in @nodes {
    every before in node.befores { leads_back(@nodes, @moves, id, before) }
  }
  claim every id: Id, node in @nodes {
    every after in node.afters { leads_on(@nodes, @moves, id, after) }
  }
  claim every link in @links { is_link(@nodes, @moves, link) }
  claim every link in @links { is_kept(@nodes, link.before, link.after) }

// What a claim can say of an id, even one that's out of range.
pub spec fn is_node(nodes: [Node], id: Id) -> Bool { Int(id) < nodes.size }
pub spec fn state_of(nodes: [Node], id: Id) -> StateId? { nodes.get(Int(id))?.state }
pub spec fn from_start(nodes: [Node], id: Id) -> Int { nodes.get(Int(id))?.from_start else 0 }
pub spec fn to_win(nodes: [Node], id: Id) -> Int { nodes.get(Int(id))?.to_win else 0 }
pub spec fn length(nodes: [Node], id: Id) -> Int { from_start(nodes, id) + to_win(nodes, id) }
pub spec fn befores(nodes: [Node], id: Id) -> [Id] { nodes.get(Int(id))?.befores else [] }
pub spec fn afters(nodes: [Node], id: Id) -> [Id] { nodes.get(Int(id))?.afters else [] }

pub spec fn is_move(nodes: [Node], moves: Set<Move>, before: Id, after: Id) -> Bool {
  is_node(nodes, before)
    and is_node(nodes, after)
    and moves.has(Move { before: nodes[Int(before)].state, after: nodes[Int(after)].state })
}

// What's true of each of a node's `befores`, and then of each of its `afters`.
pub spec fn leads_back(nodes: [Node], moves: Set<Move>, id: Id, before: Id) -> Bool {
  is_move(nodes, moves, before, id)
    and from_start(nodes, before) == from_start(nodes, id) - 1
    and length(nodes, before) <= length(nodes, id)
}

pub spec fn leads_on(nodes: [Node], moves: Set<Move>, id: Id, after: Id) -> Bool {
  is_move(nodes, moves, id, after)
    and to_win(nodes, after) == to_win(nodes, id) - 1
    and length(nodes, after) <= length(nodes, id)
}

pub spec fn is_link(nodes: [Node], moves: Set<Move>, link: Link) -> Bool {
  is_move(nodes, moves, link.before, link.after)
    and link.length == from_start(nodes, link.before) + 1 + to_win(nodes, link.after)
    and link.length >= max(length(nodes, link.before), length(nodes, link.after))
}

// If this move is on a shortest way to `after`, or on from `before`, that node lists it.
pub spec fn is_kept(nodes: [Node], before: Id, after: Id) -> Bool {
  (from_start(nodes, after) != from_start(nodes, before) + 1 or befores(nodes, after).has(before))
    and (to_win(nodes, before) != to_win(nodes, after) + 1 or afters(nodes, before).has(after))
}

// A solution through any state goes through the start too, so none is shorter than the start's.
pub spec fn start_is_shortest(nodes: [Node]) -> Bool {
  every start in nodes {
    every node in nodes {
      start.from_start > 0 or start.to_win <= node.from_start + node.to_win
    }
  }
}

// No state has two nodes.
pub spec fn are_distinct(nodes: [Node]) -> Bool {
  every i, one in nodes {
    every j, other in nodes { i == j or one.state != other.state }
  }
}

pub spec fn Ways.has_link(self, move: Move) -> Bool {
  any link in @links {
    state_of(@nodes, link.before) == move.before and state_of(@nodes, link.after) == move.after
  }
}

// Whether some solution through `move` is shorter than intended.
spec fn is_short(move: Move, map: StateMap, to_start: Distances, intended: Size) -> Bool {
  to_start.get(move.before) is some(before)
    and map.distance(move.after) is some(after)
    and before + 1 + after < intended
}

// Whether the nodes have their true distances, and every move that's short enough has a link.
pub spec fn Ways.are_all_of(self, map: StateMap, to_start: Distances, intended: Size) -> Bool {
  are_distinct(@nodes) and are_measured(@nodes, map, to_start) and every move in map.moves {
    if is_short(move, map, to_start, intended) { @has_link(move) }
  }
}

pub fn Ways.new(map: StateMap, start: StateId, intended: Size) -> Ways {
  claim identical(result.moves, map.moves) and start_is_shortest(result.nodes)
  claim every node in result.nodes {
    map.distance(node.state) == node.to_win and (node.from_start > 0 or node.state == start)
  }

  claim result.are_all_of(map, distances_from(start, map), intended)

  // The links are in the order of their lengths, and all are short enough.
  claim every link in result.links {
    map.distance(start) is some(fewest) and fewest <= link.length < intended
  }

  claim every j in 0..result.links.size {
    every i in 0..j { result.links[i].length <= result.links[j].length }
  }

  to_start = distances_from(start, map)
  var ways = Ways { moves: proof_only(map.moves) }, ids = Map<Str, Id>()

  // If someone won at the start, that's a solution with no moves, and no link need add its node.
  if map.distance(start) == 0 and intended > 0 { ids[start] = ways.add_node(start, map, to_start) }

  moves = short_moves(map, to_start, intended)
  for done, (length, _, before, after) in moves {
    invariant identical(ways.moves, map.moves)
    invariant are_measured(ways.nodes, map, to_start) and are_listed(ways.nodes, ids)
    invariant ways.links.size == done
    invariant every i, link in ways.links { link.length == moves[i].0 }
    invariant every i in 0..done {
      state_of(ways.nodes, ways.links[i].before) == moves[i].2
        and state_of(ways.nodes, ways.links[i].after) == moves[i].3
    }

    proof distances.one_move_farther(to_start, Move { before: after, after: before })
    proof distances.one_move_farther(map.to_win, Move { before, after })
    link = Link {
      before: ids.get_or_insert_by(before, () => ways.add_node(before, map, to_start)),
      after: ids.get_or_insert_by(after, () => ways.add_node(after, map, to_start)),
      length,
    }

    ways.add_link(link)
  }

  prove every node in ways.nodes {
    map.distance(start) is some(fewest) and fewest <= node.from_start + node.to_win
  } by {
    distances.no_detour_is_shorter(to_start, map.to_win, start, node.state)
  }

  ways
}

// Whether `ids` are the nodes of the path's states.
pub spec fn are_along(path: [StateId], ids: [Id], ways: Ways) -> Bool {
  path.size == ids.size and every i in 0..ids.size { state_of(ways.nodes, ids[i]) == path[i] }
}

pub fn states_along(ids: [Id], ways: Ways) -> List<StateId> {
  proved require every id in ids { is_node(ways.nodes, id) }
  claim are_along(result, ids, ways)

  ids.map(id => ways.nodes[id].state)
}

// Whether each of these states is given its own node.
pub spec fn are_indexed(ids_by_state: Map<Str, Id>, ways: Ways) -> Bool {
  every state, id in ids_by_state {
    is_node(ways.nodes, id) and ways.nodes[Int(id)].state == state
  }
}

pub fn Ways.ids_by_state(self) -> Map<Str, Id> {
  claim are_indexed(result, self)

  var ids = Map<Str, Id>()
  for id: Id, node in @nodes { ids[node.state] = id }
  ids
}

// `path` has to be a solution that's shorter than intended.
pub fn ids_along(path: [StateId], ids_by_state: Map<Str, Id>, ways: Ways) -> List<Id> {
  proved require are_indexed(ids_by_state, ways)
  claim are_along(path, result, ways)

  path.map(state => ids_by_state.get(state) else panic("a shortcut's states have nodes"))
}

pub spec fn are_measured(nodes: [Node], map: StateMap, to_start: Distances) -> Bool {
  every node in nodes {
    to_start.get(node.state) == node.from_start and map.distance(node.state) == node.to_win
  }
}

spec fn are_listed(nodes: [Node], ids: Map<Str, Id>) -> Bool {
  every i, node in nodes { ids.get(node.state) is some(id) and Int(id) == i }
    and every state, id in ids { is_node(nodes, id) and nodes[Int(id)].state == state }
}

// The fewest moves from the start to each state.
pub fn distances_from(start: StateId, map: StateMap) -> Distances {
  claim measures_from(result, start, map)

  Distances(backward(map.moves), Set.of([start]))
}

pub spec fn measures_from(to_start: Distances, start: StateId, map: StateMap) -> Bool {
  is_backward(to_start.moves, map.moves)
    and to_start.goals.has(start)
    and every goal in to_start.goals { goal == start }
}

pub spec fn is_backward(turned: Set<Move>, moves: Set<Move>) -> Bool {
  every move in moves { turned.has(Move { before: move.after, after: move.before }) }
    and every move in turned { moves.has(Move { before: move.after, after: move.before }) }
}

fn backward(moves: Set<Move>) -> Set<Move> {
  claim is_backward(result, moves)

  var turned = Set<Move>()
  for move in moves { turned.put(Move { before: move.after, after: move.before }) }
  turned
}

// Each move that has a short enough solution, as that solution's length, the move's place in it and
// its two states, and sorted by those.
fn short_moves(map: StateMap, to_start: Distances, intended: Size) -> List<(Size, Size, Str, Str)> {
  claim every (length, _, before, after) in result {
    1 <= before.size <= 128
      and 1 <= after.size <= 128
      and map.moves.has(Move { before, after })
      and to_start.get(before) is some(moves_before)
      and map.distance(after) is some(moves_after)
      and length == moves_before + 1 + moves_after
      and length < intended
  }

  claim every move in map.moves {
    if is_short(move, map, to_start, intended) {
      any (_, _, before, after) in result { before == move.before and after == move.after }
    }
  }

  claim every j in 0..result.size {
    every i in 0..j { result[i].0 <= result[j].0 }
  }

  var found = List<(Size, Size, Str, Str)>()
  for move in map.moves {
    moves_before = to_start.get(move.before) else continue
    moves_after = map.distance(move.after) else continue
    length = moves_before + 1 + moves_after
    if length < intended { found.push((length, moves_before, move.before, move.after)) }
  }

  found.sort()
  found
}

fn Ways.add_node(edit self, state: StateId, map: StateMap, to_start: Distances) -> Id {
  proved require to_start.get(state) is not none and map.distance(state) is not none

  @nodes.push(Node {
    state,
    from_start: to_start.get(state) else panic("a solution's states can be reached"),
    to_win: map.distance(state) else panic("a solution's states are solvable"),
  })

  Id.at(@nodes, @nodes.size - 1)
}

fn Ways.add_link(edit self, link: Link) {
  proved require is_link(@nodes, @moves, link)
  claim identical(@moves, old @moves) and @links == old @links + [link]
  claim @nodes.size == old @nodes.size
  claim every i, node in old @nodes {
    @nodes[i].state == node.state
      and @nodes[i].from_start == node.from_start
      and @nodes[i].to_win == node.to_win
  }

  if link.length == @nodes[link.after].length() { @nodes[link.after].befores.push(link.before) }
  if link.length == @nodes[link.before].length() { @nodes[link.before].afters.push(link.after) }
  @links.push(link)
}
