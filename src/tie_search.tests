import random
import ./scripts { plays_of, road_scripts }
import ./state_map { StateMap }

// Whether a solution is found through the road's move from "u" to "v", and the steps wasted on it.
fn search_road(doors: [Str], budget: Size) -> (Bool, Size) {
  ways = Ways(StateMap(plays_of(road_scripts(60, doors))), "s", 1_000)
  turn = ways.links.first_where(
    link => ways.nodes[link.before].state == "u" and ways.nodes[link.after].state == "v"
  ) else panic("the road has that move")
  var search = Search(budget)
  is_found = search.solution_through(ways, turn) is not none
  (is_found, search.wasted)
}

test "ties that multiply take few steps to settle, either way" {
  doors = each<List<Str>>(["left"], ["left", "right"])
  (is_found, wasted) = search_road(doors, usual_budget)
  expect is_found == (doors.size == 2) and wasted < 5_000
}

test "a search stops at its budget, but for taking back the steps that it's on" {
  (is_found, wasted) = search_road(["door"], 300)
  expect not is_found and 300 <= wasted <= 300 + 3 * 64
  expect search_road(["door"], usual_budget).1 > 300 + 3 * 64
}

// Attempts at a level with so many states that players seldom meet once they leave its road. Each
// follows an earlier one for a while, strolls off alone, and is then put back on the road by a
// move, as by a pit.
fn strolling_scripts(edit rng: random.Rng) -> List<Text> {
  road = List.filled_by(1 + rng.below(20), i => "road{i}")
  var walks: List<List<Text>> = [road]
  for _ in 0..1 + rng.below(20) {
    earlier = walks[rng.below(walks.size)]
    stroll = List.filled_by(rng.below(200), _ => "{rng.below(1_000_000_000)}")
    checkpoint = if rng.below(2) == 0 { "s" } else { road[rng.below(road.size)] }
    walks.push(earlier[..rng.below(earlier.size)] + stroll + [checkpoint])
  }

  walks.map(walk => walk.join(" ")) + ["{road.join(" ")} goal win"]
}

test "a playtest that's full of ways round wastes no more than its share of the budget" (
  seed: u64,
) {
  var rng = random.new(seed), search = Search(usual_budget)
  map = StateMap(plays_of(strolling_scripts(edit rng)))
  ways = Ways(map, "s", 10_000)
  for link in ways.links { _ = search.solution_through(ways, link) }

  // At this rate, even a full revision stays within it.
  expect search.wasted <= usual_budget * map.plays.sum(play => play.events.size) / 500_000
}
