// All the shortest ways from the start to each state, and from there to a win, with every tie kept.
//
// It has only the moves and states of solutions that are shorter than intended. They're ordered by
// their names, so nothing that's worked out from it depends on who played first.
import ./distances { Distances }
import ./play { Move, StateId }
import ./state_map { StateMap }

pub type Id = index of Ways.nodes

pub data Node {
  state: StateId,
  from_start: Size,
  to_win: Size,
  befores: List<Id> = [],  // where a shortest way from the start may have just come from
  afters: List<Id> = [],   // where a shortest way to a win may go next
}

// The number of moves in a shortest solution through this state.
pub fn Node.length(self) -> Int { @from_start + @to_win }

// A move, and the number of moves in a shortest solution through it.
pub data Link { before: Id, after: Id, length: Size }

// `links` are in the order of their lengths.
pub type Ways { pub readonly nodes: List<Node> = [], pub readonly links: List<Link> = [] }

pub fn Ways.new(map: StateMap, start: StateId, intended: Int) -> Ways {
  from_start = Distances(backward(map.moves), Set.of([start]))
  var ways = Ways {}, ids = Map<Str, Id>()
  for (length, before, after) in short_moves(map, from_start, intended) {
    link = Link {
      before: ids.get_or_insert_by(before, () => ways.add_node(before, map, from_start)),
      after: ids.get_or_insert_by(after, () => ways.add_node(after, map, from_start)),
      length,
    }

    ways.add_link(link)
  }

  ways
}

fn backward(moves: Set<Move>) -> Set<Move> {
  var turned = Set<Move>()
  for move in moves { turned.put(Move { before: move.after, after: move.before }) }
  turned
}

// The length and the two states of each move that has a short enough solution, in that order.
fn short_moves(map: StateMap, from_start: Distances, intended: Int) -> List<(Size, Str, Str)> {
  var found = List<(Size, Str, Str)>()
  for move in map.moves {
    moves_before = from_start.get(move.before) else continue
    moves_after = map.distance(move.after) else continue
    length = moves_before + 1 + moves_after
    if length < intended { found.push((length, move.before, move.after)) }
  }

  found.sort()
  found
}

fn Ways.add_node(edit self, state: StateId, map: StateMap, from_start: Distances) -> Id {
  @nodes.push(Node {
    state,
    from_start: from_start.get(state) else panic("a solution's states can be reached"),
    to_win: map.distance(state) else panic("a solution's states are solvable"),
  })

  Id.at(@nodes, @nodes.size - 1)
}

fn Ways.add_link(edit self, link: Link) {
  if link.length == @nodes[link.after].length() { @nodes[link.after].befores.push(link.before) }
  if link.length == @nodes[link.before].length() { @nodes[link.before].afters.push(link.after) }
  @links.push(link)
}
