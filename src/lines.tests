import ./scripts { events_of }

fn shown(script: Str) -> Text { without_loops(events_of(script), "s").join(" ") }

test shown {
  "win"                          => "s"
  "s a a b win"                  => "s a b"
  "p restart a q undo:a b c b c" => "s a b c"
  "a undo:z b"                   => "s a z b"
  "a b undo:s undo:b"            => "s b"
  "a b c a d undo:b"             => "s a b"
  "a b a c undo:a undo:b"        => "s a b"
  "a b c a d b"                  => "s a d b"
}
