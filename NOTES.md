# Notes

## Open questions
- Should `strayed` still blame a wrong turn that was undone? That takes an undo from one unproven
  state back to an earlier one. It ends the wander, but `strayed` goes by the last move out of a
  solvable state, and not by wanders, so for now that move is blamed.

## Rules that must always hold
1. Every solution that I'm shown uses only moves that were recorded on that revision of the level,
   and ends where somebody won.
2. Undos and restarts never count as steps of a solution.
3. A state with no recorded way to win is called unproven, never impossible. A state that has one is
   never called unproven.
4. A state's distance is the shortest known: no recorded moves win from it sooner. So if my level can
   be won in fewer moves than I intended, I'm told.
5. An outside tester sees only their own attempts, and nobody can add to someone else's.
   `revision_full` may give away the others' total of events on a revision once it's over 450,000,
   and nothing else.
6. Events that the service has accepted are never lost in a crash, or counted twice after a retry.
7. Every shortcut is shorter than I intended, and visits no state twice. Each is listed once,
   and the shortest come first.
8. Whether a move has a shortcut in the list doesn't depend on the order of the attempts.
9. The first page of shortcuts on a full revision comes in a few seconds, and an ordinary playtest
   doesn't reach the bound on that search.
10. A report draws on every event of every attempt at its revision, and on no others. With `player`,
    everyone's events still decide the distances, and so what's unproven and what's a wrong turn.
11. I'm never told that someone gave up because there was no room for their events. From the moment
    that a quota refuses a batch, or a good one gets 507, its attempt is `cut_off`, until new events of
    it are accepted. A won attempt never is. README.md says when not even that can be saved.
12. If the last page of shortcuts says that `may_be_incomplete` is false, no move's shortcut was left
    out.
13. Every attempt is counted in exactly one of `won`, `gave_up`, `playing` and `cut_off`, and it's the
    outcome that the attempt itself shows.
14. Every attempt that gave up is in exactly one row of the reasons, and no other attempt is. So the
    rows' `gave_up` add up to the summary's. With `player`, that goes for that person's attempts.
15. A move is blamed for a give-up only if it's a wrong turn that each of the row's attempts really
    made. An undo, a restart or a step of a shortest solution never is.
16. The first page of reasons on a full revision comes in a few seconds.
17. With `player`, nobody else's attempt is counted or given as an example.
18. Over all of a revision's players, their summaries' `attempts`, `won`, `gave_up`, `playing` and
    `cut_off` add up to the whole revision's.
19. If somebody's winning line, without its loops, is a solution shorter than I intended, it's among
    the shortcuts. The search's bound never drops it.
20. An attempt whose win was accepted stays `won`, and no report counts it as giving up.
21. Nothing that a player does after undoing a wrong turn counts in its wander.
22. Only the admin whom `ADMIN_NAME` named at the latest start can remove an admin, and never
    themselves.

## Other rules
- Wandering is counted in actions and not in seconds, so a tea break or a late upload doesn't make a
  trap.
- Someone has given up after a `quit`, or after 30 minutes without an event unless they're cut off.
- The list of shortcuts has a shortest solution through each recorded move, and each short win. It
  doesn't have every path that's shorter than intended, since there can be exponentially many.
- A server belongs to one studio, which makes every account, so that strangers can't spoil its maps.
- A designer chooses a tester's first password.
- A revision's limit on events is shared by its players. It has no limit on its attempts.
- Very late pages of very long shortcuts may be slow, and simultaneous reports may run out of memory.
  Both are accepted limits, which README.md gives.
- A revision has to be declared before it's played. Once it has attempts, its start can't change
  (409), though its intended length can.
- A level's or a revision's name is 1 to 64 letters, digits, `-`, `_` or `.`, and doesn't begin with
  a dot. Case matters, there and in state IDs.
- A state ID is taken to stand for the whole position, so a move that one player made from it is open
  to anyone who gets there. The service can't check that a move was legal.
- An undo may lead to any state, even one that the attempt hasn't been in.
- A restart goes on with the same attempt. In the states and the give-ups, someone who restarts and
  then quits gave up at the start, as did someone who never moved. The reasons go by their last move.
- An attempt is newer than another if it was begun later, whenever either was given up.
- An attempt that was given up by silence may go on, and is then no longer counted as given up.
- A batch that's sent again under the same `Idempotency-Key` gets its first reply, with the outcome
  of that time, even if the attempt has been cut off since.
- Designers' own attempts count in the reports like anyone's.
- A move that changes nothing, or reaches a state where someone won, is never a wrong turn.
- A wrong turn that's made while wandering has a wander of its own, so one action may count for
  several.
- A state that nobody has reached is unproven too.
- A removed member's attempts stay in the maps, under an id that no longer has a name. They still
  count among the `players`, and someone who's added again counts as another person.
- A forgotten password can't be reset. Remove the member, and add them again.
- If `ADMIN_NAME` isn't set, or names someone who isn't an admin, nobody can remove an admin. Its case
  doesn't matter.
- Each page of a report is worked out afresh, so rows may shift between pages while people play.
- With `player`, states, moves and tied rows come in the order that they first appear in that person's
  attempts, wherever they'd otherwise go by everyone's.
- A tester who asks `GET /attempts` for someone else's ID gets an empty list, as for an ID that was
  never anyone's.
