# Reviews

## 2027-01-07, at 955c8c9
**No bug found.** All of this was tried on the built server, apart from the timeouts, which ran in a
scene.

- **Whole games.** 20 games against a model written for this review, with about 48,000 moves, 1,800
  beats, and a kill after every 250 moves or so. Replies, gates, failures, scores and the order of
  returns all agreed, through ties, all four worths, wear, idleness, renewals and blocked plans.
- **Crashes and races.** 12 clients moved at once through 20 kills. None of 6,194 names lost its key
  or any points that it had been told of.
- **Size.** With 100,000 names and 718 failures, it used 30 MB and restarted in 0.1 s, and the next
  name was refused. A full server threw no player out. A slow reader was told what news it missed.
- **Input.** Lines of 256 and 257 bytes, CR LF, tabs, bad UTF-8, HTTP, signed and huge numbers, and a
  last line cut short. Both timeouts still fall due while news is arriving.
- **Saved games.** Those from before plans and before `renew` open unchanged. A journal that's cut
  short or altered is refused, as is a second server on the same folder, even through a link. No
  points were lost when the journal was swapped for a copy while in use.

### For the owner to decide
README.md or NOTES.md already names each of these but the last. I saw each one happen.

1. **One stranger can wreck the game at once.** One connection signed up 98 names and sent five
   challenges from each. In 0.1 s, all twelve gates of a perfect fountain had worn out, and it had
   claimed 408 failures. Names are never freed, so once 100,000 are taken nobody new can ever join.
2. **A vandal can remove a builder's good gate.** Ann built 7 C D. Another player built 6 C D, waited
   for 20 random rows, and removed both. The fountain went from sorting 564 to 468.
3. **`renew` doesn't always make the gate mine, though the ticket says so** (the open question in
   NOTES.md). Bo renewed ann's working 4 E F, and got the usual `Renewed 4 E F. …`. It stayed ann's,
   and bo's `remove 4 e f` was refused. Nothing in the reply says that it's still hers.
4. **A crash during a sign-up can lose the name for good.** When killed amid a burst of `join`s, the
   server had saved a name whose key never arrived in 18 tries of 20. Asking again gives
   `! That name is taken.`
5. **One local address can take every connection.** With 32 MB it took all 54. One more client got in
   from another address, and the rest were told that the fountain is too crowded.
6. **A blocked commit uses up the builder's pace.** Bo's build blocked ann's plan of 24 steps. Her
   `commit` changed nothing, and her next `build` was refused as too fast.
7. **There's no going back after a renewal.** The build from before `renew` then refuses to start.
   The present one still opens the game.
8. **The server follows a data folder that's moved while it runs.** I renamed it and put a copy in
   its place. Ann was then told of 2 points, with no warning in the log, and had 0 after a restart
   on the copy. So stop the server before moving or restoring the folder.

## 2027-01-07, at c76bf23
**No bug found.** The code is the same as in the review above, so this one looked elsewhere. All of
it was tried on the built server.

- **News and pictures.** While 8 players moved at once, a watcher rebuilt four games from the news
  alone. Its gates, wear and points agreed with 8,922 replays, 8,378 other rows, and what each player
  was told. The fountain rests after connections are reset, and doesn't rush after a pause.
- **Long play.** 100,000 names earned 600,000 points in 32 MB, through rewrites of the store and
  restarts after SIGKILL, SIGTERM, SIGHUP and SIGINT. At each, 4,000 sampled names had their exact
  points. When memory ran short, moves were refused as not saved, and later ones worked.
- **Failing writes.** With the file size capped at four different points, moves were refused, and no
  name was lost or wrongly taken. Play, news and a waiting plan went on once the cap was lifted. If
  the data folder is deleted while in use, moves are refused too.
- **Saved files.** Each was removed or emptied, and the journal was cut, zeroed or altered at about
  50 places, after a kill and after a clean stop. Only item 9 lost anything, apart from removing the
  whole store. All 25 copies taken during play opened.
- **Floods.** With 719 failures known, 100 connections sent `failures` or a 24-step `plan` nonstop.
  Another player's replies took at most 0.11 s.
- **Clients and flags.** A byte at a time, 20,000 commands and a half-close, telnet negotiation, a
  byte order mark, odd spaces and names, and odd values of `--listen`, `--data` and `--beat`.
- **Slow and failed syncs.** When one failed during a sign-up, a challenge or a commit, the player was
  told that it may not have been saved, and a second `commit` paid just once. During a slow one,
  nobody saw the unsaved points, and two finders of one failure weren't both paid. Nothing was lost
  to a stall of 70 s, and a sign-up still got its key when SIGTERM came in the middle of its sync.
- **Connections and pace.** A new key arrived even when `quit`, a long line or a wrong key came right
  after it, and the 5,000 commands behind those didn't run. With 40 to 1,024 file descriptors, a full
  server turned newcomers away and still saved moves. Three connections under one name shared exactly
  one pace for 31 s.

### For the owner to decide
These are in addition to the eight above. I saw each one happen. README.md or NOTES.md already gives
the rule behind each from 11 on.

9. **After a kill, a journal that's been cut short can open without its later moves.** The review
   above says that it's refused, but I only found that always so after a clean stop. Ann was told of
   2 points, I killed the server and cut the end off `state.1`, and she came back to 0. With nine
   tenths cut off, her name was gone too. The log reports a cut within a line, but said nothing of
   one between two moves. A kill alone lost nothing.
10. **News of an earlier move can come after the reply to a later one.** Bo sent `remove 8 a b` for
    their own gate, and ann sent `build 8 a b` at the same moment. She read `Built 8 A B. …` and then
    `* bo removed 8 A B.`, though her gate was still there. That happened in 60 tries of 60. A client
    that follows the gates from what it reads would get them wrong. Nothing promises this order.
11. **One name can hold every free place.** A player built in all 14, and kept rebuilding them with
    two-step commits, within the pace. In nearly five minutes at the default beat, none went idle,
    though several never swapped. Ann could neither build nor remove the one that she tried.
12. **A good gate can go idle by chance, with no vandal.** On a new fountain, ann's 8 E F raises the
    count sorted from 468 to 540. In 10 games of 40 it went idle before any gate wore out, and bo
    could remove it.
13. **A crowd can make a prompt reader miss news.** When 300 players joined and challenged at once, a
    watcher that was reading all the time got `* You fell behind, and missed 75 events.`
14. **One forgotten watcher wears the whole fountain away.** A visitor sent `watch` and nothing more.
    In five games, all ten gates were gone after 126 to 151 rows, which is under 13 minutes at the
    default beat. The fountain then sorted 1 arrangement of the 720.
15. **A builder is paid for fixing what they broke.** On a perfect fountain, ann removed her 3 C F, bo
    found two failures, and she built it again. Each earned 4 points, and 4 more by doing it again
    with two other rows. One person can hold both names.
16. **A line can stay unfinished for over five minutes, if it keeps growing.** A challenge sent in
    pieces 58 s apart was accepted after 348 s. A line that got no more bytes closed its connection,
    so the five minutes in NOTES.md are of silence.
