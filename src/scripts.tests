// A short way for tests to write attempts.
import ./play { Event, Move, Play, Progress, StateId, Win }

// Reads a script such as "a b undo:a restart c win", in which any other word is a move to that
// state. The level starts at "s".
pub fn events_of(script: Str, from: Str = "s") -> List<Event> {
  var events = List<Event>(), state: StateId = from
  for word in script.words() {
    (event, next) = read_word(word, state)
    events.push(event)
    state = next
  }

  events
}

fn read_word(word: Str, state: StateId) -> (Event, StateId) {
  match word.cut(':') {
    ("restart", _) => (:restart, "s")
    ("win", _) => (:win(Win { state }), state)
    ("quit", _) => (:quit, state)
    ("undo", some(after)) => (:undo(Move { before: state, after }), after)
    else => (:move(Move { before: state, after: word }), word)
  }
}

pub fn plays_of(scripts: [Text]) -> List<Play> {
  scripts.map(script => {
    events = events_of(script)
    var progress = Progress { state: "s" }
    for event in events { progress.apply("s", event) }
    Play { events, outcome: progress.outcome }
  })
}
