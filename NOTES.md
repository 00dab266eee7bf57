# Notes

## Open questions
- **What is wandering?** The spec doesn't say. Here it's counted in actions and not in seconds, so
  a tea break or a late upload doesn't make a trap. README.md has the exact rule.
- **When has someone given up?** A build can't always say so. Here it's a `quit` event, or 30
  minutes without an event.
- **Is "any solution shorter than they intended" every such path?** There can be exponentially
  many, mostly mixes of one another. Here each listed one has a move that no earlier one has.
- **Who may be a tester?** Here a server belongs to one studio, which makes every account, so that
  strangers can't spoil its maps.

## Rules that must always hold
1. Every solution that I'm shown uses only moves that were recorded on that revision of the level,
   and ends where somebody won.
2. Undos and restarts never count as steps of a solution.
3. A state with no recorded way to win is called unproven, never impossible. A state that has one is
   never called unproven.
4. A state's distance is the shortest known: no recorded moves win from it sooner. So if my level can
   be won in fewer moves than I intended, I'm told.
5. An outside tester sees only their own attempts, and nobody can add to someone else's.
6. Events that the service has accepted are never lost in a crash, or counted twice after a retry.
