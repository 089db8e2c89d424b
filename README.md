# The Bubbling Number Fountain

A shared sorting game, played over TCP. Rows of six numbers rise through tubes A to F. Builders
connect pairs of tubes with gates, which send the smaller number left. Challengers look for rows
that still surface out of order.

## Run it
Build it with `stet build`, and then:

    tmp/main --listen 127.0.0.1:7000

It saves the game in `data`, or in the folder given by `--data`. `--beat 2s` makes the fountain run
faster. Connect with any line-by-line client, such as `nc 127.0.0.1 7000`, and type `help`. The
connection isn't encrypted.

    join ann
    Welcome, ann. To come back, keep this line: join ann a263f24b0b751b2ba8ec55dffb8f94f2
    challenge 1 6 2 3 4 5
              A   B   C   D   E   F
    surface   1   2   3   4   6   5   OUT OF ORDER
          5   1   2   3 ( 4)( 6)  5   D<>E
          4   1   2 ( 3)( 6)  4   5   C<>D
          3   1   2   6   3   4   5
          2   1 ( 2)( 6)  3   4   5   B<>C
          1   1   6   2   3   4   5
    release   1   6   2   3   4   5
    You found failure 162345, and earn 2 points!
    build 1 b d
    Built 1 B D. The fountain sorts 576 of the 720 arrangements (it was 468).
    You fixed 1 failure, and earn 0 points.

## Limits
The game is for people who mean well. If you run a server, know that:
- One person may have several names, each with its own pace and its own payments. Someone with many
  can wear out the gates and claim most failures in a moment. One address can sign up 100 at once,
  and names are never freed.
- A vandal can idle a good gate, by building a copy just under it, and then remove both. They can
  also keep a useless gate from going idle, by rebuilding it.
- A local or private address can take every connection.
- Once a plan has been committed, a build from before plans refuses to open the saved game. So does
  one from before `renew`, once a gate has been renewed.

## How to play
| Command | What it does |
|-|-|
| `join NAME`, `join NAME KEY` | Become a player, or come back as one. A visitor can only look on. |
| `look` | Draw the gates, with their wear, and highlight the idle ones. |
| `build 3 A D`, `remove 3 A D` | Add or take out a gate between two tubes, at a height from 1 to 8. |
| `renew 3 A D` | Make a gate as good as new where it stands, once it has 10 swaps left or fewer. |
| `plan build 3 A D`, `plan remove 3 A D` | Add a step to your private plan, and see its forecast. |
| `plan` | List the steps, and draw the gates that they would leave. |
| `plan try 6 5 4 3 2 1` | See a row rise through those gates. It finds, wears and earns nothing. |
| `plan drop 2`, `plan clear` | Take out one step, or all of them. |
| `commit` | Make all the steps as one move. |
| `challenge 6 5 4 3 2 1` | Release a row of six numbers from 0 to 99. |
| `failures`, `replay 162345` | List the rows that wait for a fix, or see one rise again. |
| `watch`, `unwatch` | Start or stop seeing every row, with a replay of each failure. |
| `scores`, `help`, `quit` | |

- **Finding.** A failure is named by its arrangement, which is each number's place in the sorted
  row. A new one earns from 1 to 10 points: the better the fountain sorts, the more it pays.
- **Fixing.** A builder who makes another player's failure come out in order earns its worth too.
  An arrangement pays each player at most once for fixing it, as it does for finding it, and the two
  count separately. Fixing your own failure pays nothing, and doesn't use up that payment.
- **Plans.** Each connection has a plan of up to 24 steps, until it commits, joins again or closes.
  The forecast is what a commit would sort, fix and earn now. Only the final gates fix failures, and
  no row can get in between steps. So removing and building a gate in one plan renews it, as yours.
  A trial counts as a challenge toward your pace, and a commit as a build or removal for each step.
- **Blocked steps.** A plan reserves nothing. If a drop, a move or a row makes a step impossible,
  the plan can't be added to, tried or committed until that step is dropped or is possible again.
  A commit of a plan that's already blocked doesn't count toward your pace.
- **Returns.** Every five seconds the fountain releases a row. Every other one is a known failure,
  if there are any, and the rest are random.
- **Rests.** The fountain rests while nobody is connected. It also rests once it has released 40 rows
  since anyone's last command, or since the server started, and then tells its watchers so. Any
  command wakes it.
- **Wear.** A gate is gone after 50 swaps. It's idle once 20 random rows have passed since its last
  swap or renewal, and then anyone may remove it.
- **Renewing.** Any player may renew a worn gate, which gives it 50 swaps again. It becomes theirs,
  except that another player's gate only changes hands if it's idle, and the reply says when it
  hasn't. A renewal earns nothing, counts as a build toward your pace, and can't be a step of a plan.

A line that begins with `*` is news, and one that begins with `!` is a refusal. When a build,
removal, renewal, commit or challenge of yours is made, news of everything before it comes ahead of
its reply, and the rest follows. NOTES.md has the smaller rules.

## What's proved
These rules are proved of the moves themselves. The steps around a move are only tested:
- reading your command, and passing it on unless you have no name or are too fast
- saving the move, so that it survives a crash whole or not at all. It's only proved that you aren't
  told a move's result until the store, which keeps the saved game, has confirmed a change.
- sending you its news and its reply in order
- choosing which refusal to give, and putting the result into words and pictures.

The proofs take the store on trust, and don't rule out a panic or a hang.

**Rows and gates**
- Every row reaches the surface with exactly the numbers it started with. It meets every gate in
  place, from the bottom up, and each sends the smaller number left.
- No tube belongs to two gates at the same height, and a gate can always be built where both of its
  tubes are free.
- A gate starts with 50 swaps. Each row that's released wears it by one if it swaps there, and
  nothing else wears it.
- Only the random rows count toward the 20 that make a gate idle, and any swap starts that count
  again. That those rows are varied is only tested.
- A gate can be removed exactly when it's the player's own or idle, and no other is touched.
- `renew` works on a gate exactly when it has 10 swaps left or fewer. It then has 50, and its count
  toward idleness starts again. It becomes the renewer's if it had no builder or was idle, and
  otherwise keeps its builder. The renewal's result names that builder exactly when it's someone
  else.
- A renewal never changes how any row rises, and changes no other gate, no failure and no score.

**Points**
- A challenge is judged against the gates in place at its release. It's paid exactly when it comes
  out wrong, isn't known and hasn't paid that player before. Only the challenger is paid, and the
  payment stays on record. How much a failure is worth is only tested.
- Changing a row's numbers while keeping their order doesn't make it a new failure, and rows in
  different orders are never the same one. Equal numbers count from left to right.
- A build, a removal or a commit pays its builder, and nobody else, exactly the worth of the other
  players' failures that it fixed and that haven't paid them for a fix before. The fountain's own
  rows pay nobody, and nor does a fix by wear.
- Each fix that pays stays on record, so no arrangement pays the same player twice for fixing it. A
  find, a fix of your own failure, a fix by wear and another builder's fix never use that up.
- Points are never taken away.

**Failures**
- A challenge's wrong row becomes known, unless that row wears out a gate and so fixes itself. It
  stays known, with its finder and worth, until the gates sort every row that has its arrangement.
- Each known failure always has a row that the present gates get wrong, and that's the row that
  returns. This holds from a new fountain on, but isn't checked when a saved game is opened.
- While any failure is known, every second row that the fountain releases is one of them. They go in
  the order of their numbers, and none returns twice while another waits, whatever is found or fixed
  meanwhile. That the rows keep coming is only tested.

**Rests**
- Each command is noted as waking the fountain before it runs. The fountain only releases a row if
  its count says that it isn't resting, and each row that's saved is counted. That the count starts
  again, that it stops at 40 and that watchers are told are only tested.

**Plans**
- A step is added exactly when the plan has fewer than 24, and it and every earlier step would be
  allowed in their turn. That your plan keeps your steps from one command to the next, and when it's
  emptied, are only tested.
- A commit leaves the gates as if its steps had been made one by one. If any of them would be
  refused, it changes nothing. It can't touch someone else's gate unless that's idle.
- A commit only draws on your pace if the saved gates allow its whole plan. If they don't, it's
  refused as blocked.
- A commit is one change to the saved game, so no row meets half of it.
- A commit fixes exactly the known failures that its final gates sort.
- No `plan` command changes any gate, failure, score or news.
- A commit sorts, fixes and pays exactly what a forecast made just before it would say. That you're
  shown that forecast is only tested. So is the count of arrangements sorted, wherever it appears.

**Names**
- A name stays with its first key. You only get a name by signing up for a new one, or by giving a
  key with the right SHA-256 hash, and your moves are made under that name. That a new connection
  has no name, and that keys are long and differ, are only tested.
- Text that's been written to a connection is sent before its next command runs. That each reply,
  such as a new key, is written straight away is only tested.
- What `look`, `failures` and `replay` show doesn't depend on anyone's key. For `scores`, the news,
  the replies to moves, the log and the disk, it's only tested that no key is given away.

Five of those rules are also checked on every change, and nothing is saved if one is broken: a name
stays with its first key, points are never taken away, a failure stays as found until it's fixed,
a payment stays on record, and the points earned add up to those that go on record.

## What's only tested
Whole games are compared with a plain model, which covers the amounts paid, wear, idleness,
renewals, their news, and which row each beat releases. The real server is run on a simulated
network and disk, for parsing, signing in, pictures, trials, drops, returns, news, pace, races, and
points, commits and renewals that survive a crash. In drawn races, what each player reads is compared
with what a bystander does, and rests are counted through drawn commands, restarts and full disks.

A script has the built server pay for all 719 failures in front of 500 watchers, and keep serving a
player while 400 clients try to fill its memory. It then has one builder fix all 719, and after a
kill fix them again for nothing. Another fixes them all with one commit of 24 steps, and a third
renews the worn ones among those gates. It also races a build against a removal, and has the
fountain rest in front of 500 watchers.

The limit on wrong keys is tested apart from the server, since it spares local addresses and every
test's client has one.
