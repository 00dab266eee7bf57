# Reviews

## 2027-01-08, at b3f512c
**No bug found.** All of this was tried on the built server, over HTTP.

- About 14,000 random playtests, with ties, odd state IDs and discarded attempts. The summary and
  the six lists matched a separate model written from README.md, for everyone and for each `player`,
  in pages. The shortcuts matched a search of every tied path.
- Strangers, testers and removed members on the reports and on others' attempts; borrowed cursors;
  reused idempotency keys; and odd queries and JSON.
- Sixteen batches racing for a revision's last ten events, a discard racing a batch, and a change of
  start racing a first attempt. Eight kills during duplicate uploads lost and doubled nothing.
- Full revisions: 500,000 batches of one event, 200,000 attempts, the longest IDs, and crossing
  shortcuts of 9,999 moves. Reports took up to 3 s, and first pages of shortcuts up to 6 s.
- Simulated Klotski, Rush Hour, Hanoi, Sokoban, lever and lock playtests, of up to 480,000 moves. None
  reached the bound on the search for shortcuts.
- A second server on the same data is refused. A journal that's cut in half by hand opens with what's
  left, and the store's log mentions only the torn line.

### For the owner to decide
These follow README.md or NOTES.md, but could hurt a user. The worst is first.

1. **A tester's own short win can be missing from the shortcuts, with no warning.** With 10 moves
   intended, Ann wins by s→b→s→w and Bob by s→a→b→c→d→w. The list has s→w and s→b→c→d→w, and
   `may_be_incomplete` is false. Bob's s→a and a→b are in no path, since the shortest solution through
   them repeats `s`. SPEC.md says "any solution shorter than they intended".
2. **A win in an oversized batch becomes a give-up.** After s→c, a batch of over 1 MiB that ends in a
   win gets 413. If the build doesn't split it and send again, then 30 minutes later the attempt is
   `gave_up`, and the reasons blame s→c. Only the two quotas make an attempt `cut_off`.
3. **A player whose win was cut off can be lost.** Ann quits once, and then her winning batch gets
   `player_full`. The summary has `cut_off` 1 and `players_lost` 1.
4. **One false event spoils a revision until it's discarded.** A tester's lone `win` at the start
   makes the start a won state, and gives a shortcut of 0 moves. The shortcut doesn't say which attempt
   to discard.
5. **A removed designer can still sign in as a tester whom they added,** until that tester changes
   their password.
6. **Reports that run together can all fail.** With `STET_MEMORY=1G`, the nine reports on a full
   revision were asked for at once, three times. 26 of the 27 got 503 or 507. A tester's batches were
   all accepted meanwhile, and a report by itself then took 1 s.
7. **Late pages of long shortcuts can't be reached.** Among 160,000 of 9,999 moves, `from=20000` took
   15 s, and `from=150000` got 504.
8. **A smaller map than README.md's example reaches the search's bound.** 200 attempts of 200 random
   moves did, in a dead-end room of 12 switches (4,096 states) with 30 moves intended. The page said
   `may_be_incomplete`, and both real shortcuts were still on it.
