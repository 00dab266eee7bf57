// The people behind a revision's attempts, each counted once however often they played.
import ./play { Outcome, Play }

pub fn everyone(plays: [Play]) -> Set<Text> {
  claim every player: Text {
    result.has(player) == plays.any(play => play.player == player)
  }

  claim every play in plays { result.has(play.player) }

  var found = Set<Text>()
  for play in plays { found.add(play.player) }
  found
}

spec fn has_had(player: Text, outcome: Outcome, plays: [Play]) -> Bool {
  any play in plays { play.player == player and play.outcome == outcome }
}

// Those who gave up and never won, whether earlier or later.
pub fn lost(plays: [Play]) -> Set<Text> {
  claim every player: Text {
    result.has(player) == (has_had(player, :gave_up, plays) and not has_had(player, :won, plays))
  }

  var quitters = Set<Text>(), winners = Set<Text>()
  for done, play in plays {
    invariant every player: Text {
      quitters.has(player) == has_had(player, :gave_up, plays[..done])
    }

    invariant every player: Text { winners.has(player) == has_had(player, :won, plays[..done]) }

    match play.outcome {
      :gave_up => quitters.add(play.player)
      :won => winners.add(play.player)
      :playing | :cut_off => {}
    }
  }

  quitters.difference(winners)
}
