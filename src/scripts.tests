// A short way for tests to write attempts.
import ./play { Event, Move, Outcome, Play, Progress, StateId, Win }

// Reads a script such as "a b undo:a restart c win", in which any other word is a move to that
// state. The level starts at "s".
pub fn events_of(script: Str, from: Str = "s") -> List<Event> {
  var events = List<Event>(), state: StateId = from
  for word in script.words() {
    (event, next) = read_word(word, state)
    events.push(event)
    state = next
  }

  events
}

fn read_word(word: Str, state: StateId) -> (Event, StateId) {
  match word.cut(':') {
    ("restart", _) => (:restart, "s")
    ("win", _) => (:win(Win { state }), state)
    ("quit", _) => (:quit, state)
    ("undo", some(after)) => (:undo(Move { before: state, after }), after)
    else => (:move(Move { before: state, after: word }), word)
  }
}

// Each attempt's id is its script.
pub fn plays_of(scripts: [Text], player: Str = "ann") -> List<Play> {
  scripts.map(script => {
    events = events_of(script)
    var progress = Progress { state: "s" }
    for event in events { progress.apply("s", event) }
    Play { id: script, player, events, outcome: progress.outcome }
  })
}

// An attempt's line after these events, by README.md's words.
pub fn plain_line(events: [Event]) -> List<StateId> {
  var line: List<StateId> = ["s"]
  for event in events {
    match event {
      :move(move) => line.push(move.after)
      :undo(undo) => match line.find_last_where(state => state == undo.after) {
        some(place) => line.truncate(place + 1)
        none => line.push(undo.after)
      }
      :restart => line = ["s"]
      :win(_) | :quit => {}
    }
  }

  line
}

// Whether the line after the event at `now` is too short to have the move at `made`.
pub fn is_off_the_line(events: [Event], made: Int, now: Int) -> Bool {
  plain_line(events[..=now]).size < plain_line(events[..=made]).size
}

// There are few states, so that generated attempts often cross. Place 0 is the start.
pub type Place = Int where 0 <= it <= 6
pub type Action = go(Place) | go_twice(Place, Place) | undo_to(Place) | restart

fn name_of(place: Place) -> Text {
  if place == 0 { "s" } else { "{place}" }
}

pub fn generated_script(actions: [Action], outcome: Outcome) -> Text {
  var script = ""
  for action in actions {
    script.add(match action {
      :go(place) => "{name_of(place)} "
      :go_twice(first, second) => "{name_of(first)} {name_of(second)} "
      :undo_to(place) => "undo:{name_of(place)} "
      :restart => "restart "
    })
  }

  script + ending_of(outcome)
}

pub fn generated_plays(attempts: [(List<Action>, Outcome)]) -> List<Play> {
  plays_of(attempts.map(((actions, outcome)) => generated_script(actions, outcome)))
}

pub table ending_of(outcome: Outcome) -> Str {
  :won                 => "win"
  :gave_up             => "quit"
  :playing or :cut_off => ""
}

// A level with a move from "u" to "v". The way to it and the way on from it both go down a road of
// two lanes, where they may change lanes in each row, and then through one of `doors`.
pub fn road_scripts(rows: Size, doors: [Str]) -> List<Text> {
  var scripts = List<Text>()
  for lanes in [["a", "a"], ["a", "b"], ["b", "a"], ["b", "b"]] {
    road = List.filled_by(rows, row => "{lanes[row % 2]}{row}").join(" ")
    for door in doors {
      scripts.append(["p {road} {door} u v", "v {road} {door} q w win"])
    }
  }

  scripts + ["undo:u w"]
}
