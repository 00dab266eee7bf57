import ./scripts { plays_of, road_scripts }
import ./state_map { StateMap }

// Whether a solution is found through the road's move from "u" to "v", and the steps wasted on it.
fn search_road(doors: [Str], budget: Size) -> (Bool, Size) {
  ways = Ways(StateMap(plays_of(road_scripts(60, doors))), "s", 1_000)
  turn = ways.links.first_where(
    link => ways.nodes[link.before].state == "u" and ways.nodes[link.after].state == "v"
  ) else panic("the road has that move")
  var search = Search(budget)
  is_found = search.solution_through(ways, turn) is not none
  (is_found, search.wasted)
}

test "ties that multiply take few steps to settle, either way" {
  doors = each<List<Str>>(["left"], ["left", "right"])
  (is_found, wasted) = search_road(doors, usual_budget)
  expect is_found == (doors.size == 2) and wasted < 5_000
}

test "a search stops at its budget, but for taking back the steps that it's on" {
  (is_found, wasted) = search_road(["door"], 300)
  expect not is_found and 300 <= wasted <= 300 + 3 * 64
  expect search_road(["door"], usual_budget).1 > 300 + 3 * 64
}
