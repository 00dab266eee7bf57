# Notes

## Rules that must always hold
1. Every solution that I'm shown uses only moves that were recorded on that revision of the level,
   never an undo or a restart, and ends where somebody won.
2. A state's distance is the shortest known: no recorded moves win from it sooner. A state is called
   unproven just when it has no recorded way to win, and is never called impossible.
3. If my level can be won in fewer moves than I intended, the list of shortcuts tells me.
   - Every shortcut is shorter than I intended, and visits no state twice. Each is listed once, and
     the shortest come first.
   - Whether a move has a shortcut in the list doesn't depend on the order of the attempts. If the
     last page says that `may_be_incomplete` is false, no move's shortcut was left out.
   - If somebody's winning line, without its loops, is a solution shorter than I intended, it's in
     the list. The search's bound never drops it.
4. An outside tester sees only their own attempts, and nobody can add to someone else's.
   `revision_full` may give away the others' total of events on a revision once it's over 450,000,
   and nothing else.
5. Events that the service has accepted are never lost in a crash, or counted twice after a retry.
6. A report draws on every event of every attempt at its revision, and on no others. With `player`,
   nobody else's attempt is counted or given as an example, but everyone's events still decide the
   distances, and so what's unproven and what's a wrong turn. Over all of a revision's players, their
   summaries' `attempts`, `won`, `gave_up`, `playing` and `cut_off` add up to the whole revision's.
7. Every attempt is counted in exactly one of `won`, `gave_up`, `playing` and `cut_off`, and it's the
   outcome that the attempt itself shows. Once its win is accepted, it stays `won` in every report.
   Any other attempt is `cut_off` from the moment that a quota refuses a batch, or a good one gets
   507, until new events of it are accepted. So I'm never told that someone gave up because there was
   no room for their events. README.md says when not even that can be saved.
8. Every attempt that gave up is in exactly one row of the reasons, and no other attempt is, so the
   rows' `gave_up` add up to the summary's. With `player`, that goes for that person's attempts. A
   row blames a move only if it's a wrong turn that each of its attempts really made, and never an
   undo, a restart or a step of a shortest solution.
9. Nothing that a player does after undoing a wrong turn counts in its wander.
10. On a full revision, the first page of shortcuts and that of reasons each come in a few seconds.
    An ordinary playtest doesn't reach the bound on the search for shortcuts.
11. Only the admin whom `ADMIN_NAME` named at the latest start can remove an admin, and never
    themselves.

## Other rules
Members:
- The studio makes every account, so that strangers can't spoil its maps.
- A forgotten password can't be reset. Remove the member, and add them again.
- A removed member's attempts stay in the maps, under an id that no longer has a name. Someone who's
  added again is another person, and can't see those attempts as a tester.
- If `ADMIN_NAME` isn't set, or names someone who isn't an admin, nobody can remove an admin. Its case
  doesn't matter.

Levels and attempts:
- A revision has to be declared before it's played. Once it has attempts, its start can't change
  (409), though its intended length can.
- A level's or a revision's name is 1 to 64 letters, digits, `-`, `_` or `.`, and doesn't begin with
  a dot. Case matters, there and in state IDs.
- A state ID is taken to stand for the whole position, so a move that one player made from it is open
  to anyone who gets there. The service can't check that a move was legal.
- An undo may lead to any state, even one that the attempt hasn't been in.
- An attempt is newer than another if it was begun later, whenever either was given up.
- A batch that's sent again under the same `Idempotency-Key` gets its first reply, with the outcome
  of that time, even if the attempt has been cut off since.
- A tester who asks `GET /attempts` for someone else's ID gets an empty list, as for an ID that was
  never anyone's.

Reports:
- Designers' own attempts count in the reports like anyone's.
- A restart goes on with the same attempt. In the states and the give-ups, someone who restarts and
  then quits gave up at the start, as did someone who never moved.
- A move that changes nothing, or reaches a state where someone won, is never a wrong turn.
- A wrong turn that's made while wandering has a wander of its own, so one action may count for
  several.
- Each page of a report is worked out afresh, so rows may shift between pages while people play.
- With `player`, states, moves and tied rows come in the order that they first appear in that person's
  attempts, wherever they'd otherwise go by everyone's.
