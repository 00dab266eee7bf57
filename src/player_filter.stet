// How a request asks about one person's attempts, by `?player=`.
import server/http
import ./play { Play }

// Any other text will do, since an ID that was never anyone's just has no attempts.
pub type PlayerId = Text where not it.is_empty(), "can't be empty"

// With no `player`, it's about everyone. An empty one is refused, and doesn't mean that.
pub data Whose { player: PlayerId? }
pub Whose is http.Query { null_is_none = false }

pub fn Whose.includes(self, player: Str) -> Bool { @player is none or @player == player }

// Returns one person's attempts, in the order that they were in.
pub fn plays_by(player: Str, plays: [Play]) -> List<Play> {
  plays.filter(play => play.player == player)
}
