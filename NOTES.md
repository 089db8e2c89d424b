# Notes

## Rules that must always hold
1. Every row leaves with exactly the numbers it started with.
2. No tube belongs to two gates at the same height.
3. My challenge is judged against the gates in place at its release.
4. A challenge only earns points if it comes out wrong, and an already known failure earns nothing.
   No arrangement pays the same finder twice.
5. A failure keeps returning until every row with its arrangement comes out in order, and no longer.
   It waits through a rest, and then goes on in its turn.
6. A gate wears only when it swaps. Only its builder may remove it, unless it's idle.
7. Nobody else can play under my name, and the points that I've been told of are never lost.
8. A build, a removal or a commit pays its builder, and nobody else, exactly the worth of the other
   players' failures that it fixed and that haven't paid them for a fix before. No arrangement ever
   pays the same player twice for fixing it, even across a crash. Only a fix that paid me uses up
   that one payment, and fixes from before they were kept on record don't count.
9. My key is shown to nobody but me, and is never saved or logged.
10. A commit happens whole or not at all, even across a crash, and no row ever meets half of one.
    Only its final gates decide which failures are fixed.
11. Planning changes no gate, failure, score or news.
12. If nothing has changed since the forecast, a commit sorts, fixes and pays exactly what it said.
13. A renewal never changes how any row rises, and changes no other gate, no failure and no score.
14. `renew` never renews a gate that has more than 10 swaps left.
15. I never hear of an earlier event after the reply to a build, removal, renewal, commit or
    challenge of mine that was made, and I never hear of an event twice.
16. The fountain never releases more than 40 rows of its own without a command from someone or a
    restart. Any command wakes it.
17. A commit of a plan that was already blocked costs me nothing, and is refused as blocked however
    few moves I have left. One that only becomes blocked while it's being made counts in full, even
    if that's by a move or a row that was still being saved when I committed.

## Other rules

### Rows and failures
- A row rises at once. It's released, judged and paid for in one step, and then drawn height by
  height. A gate finishes its last swap.
- A failure is worth 10 points if the gates got at most 36 arrangements wrong at its release, 5 for
  at most 120, 2 for at most 360, and otherwise 1.
- A failure is fixed as soon as a build, a removal, a commit or wear leaves gates that would sort its
  arrangement.
- A fix that pays nothing is still counted in the reply and the news, with the points really paid.
  The reply also says how many of those failures have paid me for a fix before, if any have. That
  includes one that I found myself this time.
- Equal numbers can hide a failure: a gate from A to F sorts `9 0 0 0 0 0`, but not `6 1 2 3 4 5`.
  While they do, it's listed and returns with the numbers 1 to 6.
- A random row that comes out wrong isn't a known failure. Watchers see it, and may claim it.
- The gates that a new fountain starts with have no builder.

### Rests
- Any line that gets a reply starts the count of 40 rows again, even a visitor's, a refused one or
  one that's too long. A blank line doesn't, and nor does connecting.
- A row counts toward the 40 once it's saved, or may have been. So if a command arrives while a row
  is being saved, that row is the first of the next 40.
- Only those who are watching when the 40th row has risen hear of the rest, once, after that row's
  news. A watcher who reads nothing through several rests may only hear of the last.
- After a rest, rows go on from the next beat, and none is made up.

### Names
- A name is 1 to 16 letters or digits, and case never matters. There's room for 100,000. A lost key
  can't be replaced, even if the reply that carried it never arrived.
- A sign-up that may not have been saved still gives its key, but doesn't sign the connection in.
- A key of 16 bytes or more is always checked. A public address may try 30 shorter ones, and then
  one every 2 seconds.
- `scores` shows the ten best players, with ties in order of name.

### Pace and refusals
- An address that has used up its sign-ups gets one more each minute. A restart resets every count
  toward the pace.
- A move or a trial is refused first as badly written, then for a visitor, then as too fast, and then
  for its own reason, such as a missing gate or a trial's blocked plan. In that last case it still
  counts toward the pace. Rule 17 is the exception.
- With an empty plan, a trial or a commit is refused as empty, and is free.
- Every `plan` command needs a name, though a badly written one is refused for that first. A new step
  is then refused for a blocked plan, then for a full one, and then for its own reason.

### Plans
- A step names a place, and not one gate. So a planned removal takes whichever gate is there at the
  commit, if I may remove it then.
- Joining again under the same name empties my plan too. A join that's refused, or that may not have
  been saved, doesn't.
- A commit that couldn't be saved, or that may not have been, leaves the plan as it was.

### News and connections
- Players get no news of their own moves, on any connection. A connection that falls over 200 events
  behind is told how many it missed.
- Any reply but that to a move that was made, such as a refusal or a welcome, may overtake news that
  came in while it was being worked on.
- There's room for one connection for each 600 KB of the server's memory, if it has the file
  descriptors. A newcomer beyond that is told that the fountain is too crowded.
- A connection is closed for a wrong key, a line of over 256 bytes, five minutes with no more of an
  unfinished line, an unknown word before its first command, or half an hour of silence unless it's
  watching.
