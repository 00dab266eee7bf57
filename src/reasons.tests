import ./scripts { plays_of }

fn shown(plays: List<Play>) -> List<Text> {
  ranked(StateMap(plays_of(["a b w win"], "dee") + plays), "s")
    .map(row => "{row.reason.kind.name} {row.reason.before else ""}>{row.reason.state}")
}

test "rows go by their players, then those who were lost, then their give-ups" {
  plays = plays_of(["z quit", "x quit", "x quit", "p quit"], "lost")
    + plays_of(["z quit", "c quit", "c quit", "c quit"], "dee")
  expect shown(plays) == ["strayed s>z", "strayed s>x", "strayed s>p", "strayed s>c"]
}

test "ties go by kind, then state, then before, in byte order" {
  scripts = ["x s x", "é", "p", "a p", "a z", "Z", "a", "undo:y z", ""]
  expect shown(plays_of(scripts.map(script => "{script} quit"))) == [
    "never_moved >s",
    "no_known_way >z",
    "on_course >a",
    "strayed s>Z",
    "strayed a>p",
    "strayed s>p",
    "strayed a>z",
    "strayed s>é",
    "wandering s>x",
  ]
}
