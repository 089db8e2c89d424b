# Reviews

## 2027-01-07, at 955c8c9
**No bug found.** All of this was tried on the built server, apart from the timeouts, which ran in a
scene.

- **Whole games.** 20 games against a model written for this review, with about 48,000 moves, 1,800
  beats, and a kill after every 250 moves or so. Replies, gates, failures, scores and the order of
  returns all agreed, through ties, all four worths, wear, idleness, renewals and blocked plans.
- **Crashes and races.** 12 clients moved at once through 20 kills. None of 6,194 names lost its key
  or any points that it had been told of.
- **Size.** With 100,000 names and 718 failures, it used 30 MB and restarted in 0.1 s, and the next
  name was refused. A full server threw no player out. A slow reader was told what news it missed.
- **Input.** Lines of 256 and 257 bytes, CR LF, tabs, bad UTF-8, HTTP, signed and huge numbers, and a
  last line cut short. Both timeouts still fall due while news is arriving.
- **Saved games.** Those from before plans and before `renew` open unchanged. A journal that's cut
  short or altered is refused, as is a second server on the same folder, even through a link. No
  points were lost when the journal was swapped for a copy while in use.

### For the owner to decide
README.md or NOTES.md already names each of these but the last. I saw each one happen.

1. **One stranger can wreck the game at once.** One connection signed up 98 names and sent five
   challenges from each. In 0.1 s, all twelve gates of a perfect fountain had worn out, and it had
   claimed 408 failures. Names are never freed, so once 100,000 are taken nobody new can ever join.
2. **A vandal can remove a builder's good gate.** Ann built 7 C D. Another player built 6 C D, waited
   for 20 random rows, and removed both. The fountain went from sorting 564 to 468.
3. **`renew` doesn't always make the gate mine, though the ticket says so** (the open question in
   NOTES.md). Bo renewed ann's working 4 E F, and got the usual `Renewed 4 E F. …`. It stayed ann's,
   and bo's `remove 4 e f` was refused. Nothing in the reply says that it's still hers.
4. **A crash during a sign-up can lose the name for good.** When killed amid a burst of `join`s, the
   server had saved a name whose key never arrived in 18 tries of 20. Asking again gives
   `! That name is taken.`
5. **One local address can take every connection.** With 32 MB it took all 54. One more client got in
   from another address, and the rest were told that the fountain is too crowded.
6. **A blocked commit uses up the builder's pace.** Bo's build blocked ann's plan of 24 steps. Her
   `commit` changed nothing, and her next `build` was refused as too fast.
7. **There's no going back after a renewal.** The build from before `renew` then refuses to start.
   The present one still opens the game.
8. **The server follows a data folder that's moved while it runs.** I renamed it and put a copy in
   its place. Ann was then told of 2 points, with no warning in the log, and had 0 after a restart
   on the copy. So stop the server before moving or restoring the folder.
