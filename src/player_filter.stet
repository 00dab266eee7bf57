// How a request asks about one person's attempts, by `?player=`.
import server/http
import ./play { Outcome, Play }
import ./players

// Any other text will do, since an ID that was never anyone's just has no attempts.
pub type PlayerId = Text where not it.is_empty(), "can't be empty"

// With no `player`, it's about everyone. An empty one is refused, and doesn't mean that.
pub data Whose { player: PlayerId? }
pub Whose is http.Query { null_is_none = false }

pub fn Whose.includes(self, player: Str) -> Bool { @player is none or @player == player }

// Returns one person's attempts, in the order that they were in.
pub fn plays_by(player: Str, plays: [Play]) -> List<Play> {
  // Nobody else's attempt is among them, and none of theirs is left out.
  claim every play in result { play.player == player and plays.has(play) }
  claim every play in plays {
    if play.player == player { result.has(play) }
  }

  plays.filter(play => play.player == player)
}

// Over everyone who played, their attempts add up to the whole, and so do those with each outcome.
pub proof fn players_add_up(plays: [Play], outcome: Outcome) {
  claim players.everyone(plays).keys().sum(player => plays_by(player, plays).size) == plays.size
  claim players.everyone(plays)
      .keys()
      .sum(player => plays_by(player, plays).count(play => play.outcome == outcome))
    == plays.count(play => play.outcome == outcome)

  people = players.everyone(plays).keys()
  prove every player in people {
    identical(plays_by(player, plays), plays.filter(play => play.player == player))
  }

  counts_add_up(people, plays, _ => true)
  prove plays.count(_ => true) == plays.size
  counts_add_up(people, plays, play => play.outcome == outcome)
}

proof fn counts_add_up(people: [Text], plays: [Play], is_counted: fn(Play) -> Bool) {
  require people.all_distinct(it => it), every play in plays { people.has(play.player) }
  claim people.sum(player => plays.filter(play => play.player == player).count(is_counted))
    == plays.count(is_counted)

  last = plays.last() else return
  earlier = plays[..plays.size - 1]
  counts_add_up(people, earlier, is_counted)
  at = people.find(last.player) else return
  sum_differs_at(
    people,
    at,
    player => plays.filter(play => play.player == player).count(is_counted),
    player => earlier.filter(play => play.player == player).count(is_counted),
  )
}
