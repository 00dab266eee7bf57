# Reviews

## 2027-01-08, at b3f512c
**No bug found.** All of this was tried on the built server, over HTTP.

- About 14,000 random playtests, with ties, odd state IDs and discarded attempts. The summary and
  the six lists matched a separate model written from README.md, for everyone and for each `player`,
  in pages. The shortcuts matched a search of every tied path.
- Strangers, testers and removed members on the reports and on others' attempts; borrowed cursors;
  reused idempotency keys; and odd queries and JSON.
- Sixteen batches racing for a revision's last ten events, a discard racing a batch, and a change of
  start racing a first attempt. Eight kills during duplicate uploads lost and doubled nothing.
- Full revisions: 500,000 batches of one event, 200,000 attempts, the longest IDs, and crossing
  shortcuts of 9,999 moves. Reports took up to 3 s, and first pages of shortcuts up to 6 s.
- Simulated Klotski, Rush Hour, Hanoi, Sokoban, lever and lock playtests, of up to 480,000 moves. None
  reached the bound on the search for shortcuts.
- A second server on the same data is refused. A journal that's cut in half by hand opens with what's
  left, and the store's log mentions only the torn line.

### For the owner to decide
These follow README.md or NOTES.md, but could hurt a user. The worst is first.

1. **A tester's own short win can be missing from the shortcuts, with no warning.** With 10 moves
   intended, Ann wins by s→b→s→w and Bob by s→a→b→c→d→w. The list has s→w and s→b→c→d→w, and
   `may_be_incomplete` is false. Bob's s→a and a→b are in no path, since the shortest solution through
   them repeats `s`. SPEC.md says "any solution shorter than they intended".
2. **A win in an oversized batch becomes a give-up.** After s→c, a batch of over 1 MiB that ends in a
   win gets 413. If the build doesn't split it and send again, then 30 minutes later the attempt is
   `gave_up`, and the reasons blame s→c. Only the two quotas make an attempt `cut_off`.
3. **A player whose win was cut off can be lost.** Ann quits once, and then her winning batch gets
   `player_full`. The summary has `cut_off` 1 and `players_lost` 1.
4. **One false event spoils a revision until it's discarded.** A tester's lone `win` at the start
   makes the start a won state, and gives a shortcut of 0 moves. The shortcut doesn't say which attempt
   to discard.
5. **A removed designer can still sign in as a tester whom they added,** until that tester changes
   their password.
6. **Reports that run together can all fail.** With `STET_MEMORY=1G`, the nine reports on a full
   revision were asked for at once, three times. 26 of the 27 got 503 or 507. A tester's batches were
   all accepted meanwhile, and a report by itself then took 1 s.
7. **Late pages of long shortcuts can't be reached.** Among 160,000 of 9,999 moves, `from=20000` took
   15 s, and `from=150000` got 504.
8. **A smaller map than README.md's example reaches the search's bound.** 200 attempts of 200 random
   moves did, in a dead-end room of 12 switches (4,096 states) with 30 moves intended. The page said
   `may_be_incomplete`, and both real shortcuts were still on it.

## 2027-01-08, at ef088be
**One small bug found.** This review looked where the one above didn't, again on the built server.

- Data saved by three earlier builds (7e633db, 26bec1e and 5214f0b), after a clean stop and after a
  kill. Events, tokens and idempotency keys all carried over. The two builds that can't read a cut-off
  attempt refuse to start on one, and leave the data as it was.
- Writes that the disk refuses. A table file that's missing, cut short or altered, and a missing
  journal. A data folder behind a link, or moved, replaced or deleted in use. The link works, and each
  of the others gives an error and no wrong map. A full disk was imitated by a limit on file size.
- A studio of 100 levels, 400,000 attempts and 10 million events, with `STET_MEMORY=1G`. It started in
  about 1 s, and each report on one level took under 0.1 s.
- Four minutes of six testers' uploads (18 million events), 88,000 discards and 2,000 reports, with 30
  kills and restarts. Just the events that were sent and not discarded were left.
- Thirty real minutes of silence, across a kill and a resent batch. Reading and discarding an attempt
  of 50,000 batches. The 20,000th attempt, and the next. The largest page of shortcuts, with IDs that
  JSON has to escape.
- Odd names and passwords, racing password changes, racing additions of one name, a changed
  `ADMIN_NAME`, and paging the members and the levels.

### Bug: a player whose events a full disk refuses is shown as giving up
**Input.** A revision starts at `s`, and a designer wins it by s→a→b→w. Ann's s→p is accepted. Then
the disk fills. (I ran the server with SIGXFSZ ignored, lowered its RLIMIT_FSIZE to 4 MiB, and began
attempts at another revision until they got 507.) Ann's build sends p→b, b→w and a win at offset 1,
every 10 s for just over 30 minutes. All 183 tries get 507 `full`, "there's no room to save it".

**Right answer.** Her attempt isn't a give-up, and no move is blamed for it. Rule 11 in NOTES.md says
"I'm never told that someone gave up because there was no room for their events", and README.md says
that an attempt is `cut_off` "if there was no room for its events". Both go on to speak only of the
two quotas, so the owner may prefer to narrow the rule.

**What it did.** The attempt is `gave_up`. The summary has `gave_up` 1, `cut_off` 0 and `players_lost`
1, and the reasons blame s→p as `strayed`. No report warns of it, and `/healthz` still says ok. It
stays so once there's room again, until her build sends the batch once more.

### For the owner to decide
These follow README.md or NOTES.md, or neither mentions them. The worst is first.

1. **One shortcut makes the intended solution take the blame.** With 4 moves intended, a designer wins
   by s→a→b→c→w, and Ann plays s→a and quits. Her reason is `on_course`. Once Bob wins by s→w, the
   intended s→a is the top wrong turn, and her reason is `wandering`, charged to s→a.
2. **A win that's followed by a quit in the same batch is lost.** A build that always sends `quit` as
   it closes gets 409 `already_over` for a→w, win, quit. None of the three is kept, and the attempt
   stays `playing`, so silence will make it a give-up.
3. **An undo that goes back past a wrong turn doesn't end the wander.** The level is won by
   s→a→b→c→d→e→w, and also through e→x→w. Ann plays to `x`, undoes to `s` in one step, plays the best
   moves to `d`, and quits. She's `wandering`, charged to e→x, which becomes a trap with a
   `longest_wander` of 5. A restart in place of that undo would have ended the wander.
4. **An admin can never be removed.** NOTES.md's cure for a forgotten password is to remove the member.
   Starting with a new `ADMIN_NAME` adds a second admin, but they get 403 for removing the first, whose
   password still works. So an admin who has left keeps their access.
5. **Tokens end, and README.md doesn't say so.** A member's 21st sign-in ends their least recently
   used token, and that build's next batch gets 401. The server's log says that a token also ends after
   30 days. A build that doesn't sign in again leaves a give-up.
6. **A forgotten password can make a lost player.** Bob quits once, is removed and added again as
   NOTES.md advises, and then wins. He counts as two `players`, and one of them is lost.
