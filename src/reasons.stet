// A revision's give-ups, gathered by their reasons.
import ./blame { Charge, Reason }
import ./play { Play, StateId }
import ./players
import ./state_map { StateMap }

// `attempt` is a position among the plays that were ranked, and `event` is the one that its charge
// names.
pub data GiveUp { attempt: Int, event: Int? }

// `give_ups` has the oldest attempt first.
pub data Row { reason: Reason, give_ups: List<GiveUp>, players: Size, players_lost: Size }

// Whether this attempt gave up, and really made any wrong turn that `reason` blames.
spec fn belongs(give_up: GiveUp, reason: Reason, plays: [Play], map: StateMap) -> Bool {
  plays.get(give_up.attempt) is some(play)
    and play.outcome is :gave_up
    and blame.is_fair(Charge { reason, event: give_up.event }, play.events, map)
}

// Lists each reason that any of `plays` was given up for, beginning with the one that the most
// people had. `map` judges them, and may know ways to win that `plays` never took.
pub fn ranked(plays: [Play], start: StateId, map: StateMap) -> List<Row> {
  // Each attempt that gave up is in a row, and no other is. They add up, so none is there twice.
  claim every attempt, play in plays {
    if play.outcome is :gave_up {
      any row in result { row.give_ups.any(it => it.attempt == attempt) }
    }
  }

  claim every row in result {
    every it in row.give_ups { belongs(it, row.reason, plays, map) }
  }

  claim result.sum(row => row.give_ups.size) == plays.count(play => play.outcome is :gave_up)

  lost = players.lost(plays)
  var rows = gather(plays, start, map).map((reason, give_ups) => {
    people = Set.of(give_ups.map(give_up => plays[give_up.attempt].player))
    Row { reason, give_ups, players: people.size, players_lost: people.count(it => lost.has(it)) }
  })

  rows.sort_by(row => (-row.players, -row.players_lost, -row.give_ups.size, tie_break(row.reason)))
  rows
}

// Reasons of one kind either all have a `before`, or none does.
fn tie_break(reason: Reason) -> (Str, Str, Str) {
  (reason.kind.name, reason.state, reason.before else "")
}

fn gather(plays: [Play], start: StateId, map: StateMap) -> Map<Reason, List<GiveUp>> {
  claim every attempt, play in plays {
    if play.outcome is :gave_up {
      any _, group in result { group.any(it => it.attempt == attempt) }
    }
  }

  claim every reason, group in result {
    every it in group { belongs(it, reason, plays, map) }
  }

  claim result.values().sum(group => group.size) == plays.count(play => play.outcome is :gave_up)

  var groups = Map<Reason, List<GiveUp>>()
  for attempt, play in plays {
    if play.outcome is not :gave_up { continue }
    Charge { reason, event } = blame.charge(play.events, start, map)
    groups.get_or_insert(reason, []).push(GiveUp { attempt, event })
  }

  groups
}
