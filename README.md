# The Bubbling Number Fountain

This is a server for a shared sorting game, which people play over TCP with any line-by-line client.

Rows of six numbers rise through six tubes, A to F. A *gate* connects two tubes at a height from 1
to 8, and sends the smaller of their numbers left. A row that still surfaces out of order is a
*failure*. You earn points by finding failures, and by building gates that fix those that other
players have found. A new fountain has ten of the twelve gates that would sort every row.

## Start a server
Build the program and run it:

    stet build
    tmp/main --listen 127.0.0.1:7000

It saves the game in the folder `data`, or in the one that you give with `--data`. The fountain
releases a row of its own at each *beat*, which is five seconds unless you set it, as in `--beat 2s`.

## Play a first game
Connect from another terminal, with `nc 127.0.0.1 7000`. This is how a game begins on a new
fountain. You type the lines that are marked with `>`, without that mark. Your key, which is the long
code after your name, will differ from this one.

    Welcome to the Bubbling Number Fountain!
    Type help for the commands, or join NAME to play.
    > join ann
    Welcome, ann. To come back, keep this line: join ann a263f24b0b751b2ba8ec55dffb8f94f2
    > challenge 1 6 2 3 4 5
              A   B   C   D   E   F
    surface   1   2   3   4   6   5   OUT OF ORDER
          5   1   2   3 ( 4)( 6)  5   D<>E
          4   1   2 ( 3)( 6)  4   5   C<>D
          3   1   2   6   3   4   5
          2   1 ( 2)( 6)  3   4   5   B<>C
          1   1   6   2   3   4   5
    release   1   6   2   3   4   5
    You found failure 162345, and earn 2 points!
    > build 1 b d
    Built 1 B D. The fountain sorts 576 of the 720 arrangements (it was 468).
    You fixed 1 failure, and earn 0 points.
    > quit
    Goodbye.

Read the picture from the bottom up. The numbers in brackets have just been swapped. Ann's gate
earns her nothing, because the failure that it fixes is her own.

## How to play
| Command | What it does |
|-|-|
| `join NAME`, `join NAME KEY` | Become a player, or come back as one. A visitor can only look on. |
| `look` | Draw the gates, with their wear, and highlight the idle ones. |
| `challenge 6 5 4 3 2 1` | Release a row of six numbers from 0 to 99. |
| `failures`, `replay 162345` | List the rows that wait for a fix, or see one rise again. |
| `build 3 A D`, `remove 3 A D` | Add or take out a gate between two tubes, at a height from 1 to 8. |
| `renew 3 A D` | Make a gate as good as new where it stands, once it has 10 swaps left or fewer. |
| `plan build 3 A D`, `plan remove 3 A D` | Add a step to your private plan, and see its forecast. |
| `plan` | List the steps, and draw the gates that they would leave. |
| `plan try 6 5 4 3 2 1` | See a row rise through those gates. This trial finds, wears and earns nothing. |
| `plan drop 2`, `plan clear` | Take out one step, or all of them. |
| `commit` | Make all the steps as one move. |
| `watch`, `unwatch` | Start or stop seeing every row, with a replay of each failure. |
| `scores`, `help`, `quit` | See the best players, list the commands, or leave. |

- **Finding.** A failure is named by its *arrangement*, which is each number's place in the sorted
  row. So `20 10 30 40 50 60` is 213456, and equal numbers count from left to right. A new failure
  earns from 1 to 10 points: the better the fountain sorts, the more it's worth.
- **Fixing.** A builder who makes another player's failure come out in order earns its worth too.
  An arrangement pays each player at most once for fixing it, as it does for finding it, and the two
  count separately. Fixing your own failure pays nothing, and doesn't use up that payment.
- **Returns.** At every other beat, the fountain releases a known failure again, if there are any.
  Its other rows are random.
- **Wear.** A gate is gone after 50 swaps. It's *idle* once 20 random rows have passed since it was
  built, or since its last swap or renewal. You may remove your own gates, and any that's idle.
- **Renewing.** Any player may renew a worn gate, which gives it 50 swaps again. It becomes theirs,
  except that another player's gate only changes hands if it's idle, and the reply says when it
  hasn't. A renewal earns nothing, and can't be a step of a plan.
- **Plans.** A plan lets you make up to 24 builds and removals as one move. Each connection has its
  own, until it commits, joins again or closes. The forecast is what a commit would sort, fix and
  earn now. Only the final gates fix failures, and no row can get in between steps. So you can
  replace a gate with a new one of your own, by removing it and building it in one plan.
- **Blocked steps.** A plan reserves nothing. If a drop, a move or a row makes a step impossible,
  the plan can't be added to, tried or committed until that step is dropped or is possible again.
- **Pace.** You may challenge 5 times at once, and then every 5 seconds. You may build, remove or
  renew 24 times at once, and then every 2 seconds. A trial counts as a challenge. A commit counts
  once for each of its steps, unless its plan was already blocked.
- **Rests.** The fountain rests while nobody is connected. It also rests once it has released 40 rows
  since anyone's last command, or since the server started, and then tells its watchers so. Any
  command wakes it.
- **News.** A line that begins with `*` is news, and one that begins with `!` is a refusal. When a
  build, removal, renewal, commit or challenge of yours is made, news of everything before it comes
  ahead of its reply, and the rest follows.

NOTES.md has the smaller rules.

## Limits
The game is for people who mean well, and it can't stop these things:
- One person may have several names, each with its own pace and its own payments. Someone with many
  can wear out the gates and claim most failures in a moment. One address can sign up 100 at once,
  and names are never freed.
- A builder with a partner can be paid for fixing what they broke, once for each arrangement.
- A vandal can make a good gate go idle, by building a copy just under it, and then remove both.
  They can also keep a useless gate from going idle, by replacing it again and again.
- A useful gate can also go idle by chance, and then anyone may remove it.

If you run a server, you should also know these:
- Connections aren't encrypted.
- A local or private address can take every connection.
- A burst of some 300 players can make even a prompt reader miss news.
- Stop the server before you move or restore its folder. A running server goes on writing to the
  folder that was moved.
- After a kill, a journal (the file of saved moves) that has been cut short can open without its
  later moves. A kill alone loses nothing.
- Once a plan has been committed, a version of the server from before plans refuses to open the
  saved game. So does one from before `renew`, once a gate has been renewed.

## What's proved
`stet prove` proves the rules below, for every input. They are about the moves themselves, and the
next section has the steps around a move. The proofs take the store, which keeps the saved game, on
trust. They don't rule out a panic or a hang.

**Rows and gates**
- Every row reaches the surface with exactly the numbers it started with. It meets every gate in
  place, from the bottom up, and each sends the smaller number left.
- No tube belongs to two gates at the same height, and a gate can always be built where both of its
  tubes are free.
- A gate starts with 50 swaps. Each row that's released wears it by one if it swaps there, and
  nothing else wears it.
- Only the random rows count toward the 20 that make a gate idle, and any swap starts that count
  again.
- A gate can be removed exactly when it's the player's own or idle, and no other is touched.
- `renew` works on a gate exactly when it has 10 swaps left or fewer. It then has 50, and its count
  toward idleness starts again. It becomes the renewer's if it had no builder or was idle, and
  otherwise keeps its builder. The renewal's result names that builder exactly when it's someone
  else.
- A renewal never changes how any row rises, and changes no other gate, no failure and no score.

**Points**
- A challenge is judged against the gates in place at its release. It's paid exactly when it comes
  out wrong, isn't known and hasn't paid that player before. Only the challenger is paid, and the
  payment stays on record.
- Changing a row's numbers while keeping their order doesn't make it a new failure, and rows in
  different orders are never the same one. Equal numbers count from left to right.
- A build, a removal or a commit pays its builder, and nobody else, exactly the worth of the other
  players' failures that it fixed and that haven't paid them for a fix before. The fountain's own
  rows pay nobody, and nor does a fix by wear.
- Each fix that pays stays on record, so no arrangement pays the same player twice for fixing it. A
  find, a fix of your own failure, a fix by wear and another builder's fix never use that up.
- Points are never taken away.

**Failures**
- A challenge's wrong row becomes known, unless that row wears out a gate and so fixes itself. It
  stays known, with its finder and worth, until the gates sort every row that has its arrangement.
- Each known failure always has a row that the present gates get wrong, and that's the row that
  returns. This holds from a new fountain on, but isn't checked when a saved game is opened.
- While any failure is known, every second row that the fountain releases is one of them. They go in
  the order of their numbers, and none returns twice while another waits, whatever is found or fixed
  meanwhile.

**Rests**
- Each command is noted as waking the fountain before it runs. The fountain only releases a row
  after it has asked whether it's resting and been told no, and each row that's saved is counted.

**Plans**
- A step is added exactly when the plan has fewer than 24, and each step, including the new one,
  would be allowed after those before it.
- A commit leaves the gates as if its steps had been made one by one. If any of them would be
  refused, it changes nothing. It can't touch someone else's gate unless that's idle.
- A commit only draws on your pace if the saved gates allow its whole plan. If they don't, it's
  refused as blocked.
- A commit is one change to the saved game, so no row meets half of it.
- A commit fixes exactly the known failures that its final gates sort.
- No `plan` command changes any gate, failure, score or news.
- A commit sorts, fixes and pays exactly what a forecast made just before it would say.

**Names and replies**
- A name stays with its first key. You only get a name by signing up for a new one, or by giving a
  key with the right SHA-256 hash, and your moves are made under that name.
- What `look`, `failures` and `replay` show doesn't depend on anyone's key.
- You aren't told a move's result until the store has confirmed a change.
- Text that's been written to a connection is sent before its next command runs.

Five of those rules are also checked on every change, and nothing is saved if one is broken: a name
stays with its first key, points are never taken away, a failure stays as found until it's fixed,
a payment stays on record, and the points earned add up to those that go on record.

## What's only tested
These things are tested, but not proved:
- **Commands.** The server reads your command, passes it on unless you have no name or are too fast,
  chooses the right refusal, and puts the result into words and pictures.
- **Saving.** A move survives a crash whole or not at all.
- **News.** Your news and your replies come in order, and each reply, such as a new key, is written
  straight away.
- **Figures.** A failure is worth the right amount, and the count of arrangements sorted is right
  wherever it appears.
- **Beats.** The fountain's rows keep coming, and the random ones are varied.
- **Rests.** The fountain rests when everyone has gone, and after 40 rows. A command starts that
  count again, and watchers are told of the rest.
- **Plans.** Your plan keeps your steps from one command to the next, and is emptied when it should
  be. The forecast that you're shown is the one that the proof is about.
- **Keys.** A new connection has no name, and keys are long and differ. No key is given away by
  `scores`, the news, the replies to moves, the log or the disk.

`stet test --scripts` runs the tests. Besides the small ones beside each module, there are three
kinds:
- src/model.tests compares whole games with a plain model. That covers the amounts paid, wear,
  idleness, renewals, their news, and which row each beat releases.
- src/scenes/ runs the real server on a simulated network and disk, with races, crashes and full
  disks. In drawn races, what each player reads is compared with what a bystander does. The limit on
  wrong keys is tested apart from the server, since it spares local addresses and every scene's
  client has one.
- test/run.stet plays the largest game on the built server. All 719 failures are found in front of
  500 watchers, and a player is still served while 400 clients try to fill the server's memory. The
  failures are then fixed, by builds and by one commit of 24 steps, with kills in between. The script
  also renews gates, races a build against a removal, and has the fountain rest before the crowd.
