# Notes

## Open questions
- **What makes a failure "already known"?** Here it's the row's arrangement and not its numbers, so
  `20 10 30 40 50 60` is the same failure as `2 1 3 4 5 6`. It's known to everyone until it's fixed.
  Gates wear out, so a fixed arrangement can fail again. It then pays a new finder, but never a
  player whom it has paid before. If it were known for good, the game would end after 719 finds.
- **How long does a row take to rise?** Here it takes no time: it's released, judged and paid for in
  one step, and then drawn height by height. So no gate can change under a rising row.
- **Who may take a gate out?** The spec doesn't say. Here its builder may, and anyone may once it's
  idle, so that nobody can wreck working gates or block the tubes with useless ones.
- **May one person have several names?** Nothing stops it, so two names can feed each other points.

## Rules that must always hold
1. Every row leaves with exactly the numbers it started with.
2. No tube belongs to two gates at the same height.
3. My challenge is judged against the gates in place at its release.
4. A challenge only earns points if it comes out wrong, and an already known failure earns nothing.
5. A failure keeps returning until it's fixed, and no longer.
6. A gate wears only when it swaps, and nobody else can take mine out unless it's idle.
7. Nobody else can play under my name, and the points that I've been told of are never lost.
