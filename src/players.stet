// The people behind a revision's attempts, each counted once however often they played.
import ./play { Play }

pub fn everyone(plays: [Play]) -> Set<Text> {
  var found = Set<Text>()
  for play in plays { found.add(play.player) }
  found
}

// Those who gave up and never won, whether earlier or later.
pub fn lost(plays: [Play]) -> Set<Text> {
  var quitters = Set<Text>(), winners = Set<Text>()
  for play in plays {
    match play.outcome {
      :gave_up => quitters.add(play.player)
      :won => winners.add(play.player)
      :playing | :cut_off => {}
    }
  }

  quitters.difference(winners)
}
