# Reviews

## 2027-01-09, at c780084, after "Our own line"

**Tried.** Eight mixes of activities on nine lines from 2/1 to 36.8/2.4 and 2/50, with fair turns off and
on, reading the verdict four times a second. 150 random evenings of about 100 seconds on lines from 2/1 to
200/50, with things switched and resized, checking the packet count, the capacity and the shares of each
wait. In those with fixed settings, the replay and the search's score matched the real evening. Four hours
on 200/50 with all six on. Random clicks. In Chromium: odd and huge entries, six searches started and
stopped, a search that met a refusal, new speeds and Start over, and 2/50 at 360 px. Nothing panicked, and
no count was wrong. Two things that the page says are.

### Bug 1: the roof gets a call's backlog wrong, and never suggests the remedy that clears it

**Input.** Pause, switch off the game and the film, and use 16/1. Resume, and switch off the backup at
0:10. From 0:30, press each remedy that the roof suggests.

**What it did.** At 0:30, 0:45 and still at 2:00, the call's room says "Breaking up, 4,117 ms round trip, 0%
lost. Waits 4,082 ms behind its own packets". The roof says "Maya's video call is short of speed. Little of
anyone else's traffic is ahead of it, but it isn't getting all the data that it needs." It suggests fair
turns, then a 50% cap, with no transfer on. Neither changes anything, and then it has no more to suggest.

**The right answer.** The call gets all its data, 4 seconds late, since the queue that the backup filled
never drains. The roof should say that it's waiting in the queue, and suggest a short one. README.md says
that "the roof still suggests the remedies that haven't been tried", and this is the only one that helps:
32 kB gives 283 ms in "What if?", and 16 kB makes the call Clear. The line isn't too slow for the call,
which is Clear alone on 2/1 (the ticket's case 7).

On 16/1 with the backup left on, the roof says the same from 0:43 to 0:45, and names nobody. On 36.8/1.2,
with the backup switched off at 0:20, it says so from 0:30 to 0:40, while the queue drains.

### Bug 2: "What if?" shows a call that's losing every packet as if it were off

**Input.** Pause, leave only the backup on, and use 16/1. Resume, and switch on the call at 0:30.

**What it did.** From 0:31 to 0:34, the room says "Breaking up" and "100.0% lost going up". In "What if?", the
call's cell in "What happened" and "Do nothing" is a plain "–", as for something that's off. The four remedies'
rows have figures in the colors of trouble, so doing nothing looks best. With a 1,024 kB queue, "What
happened" still has the dash at 0:37. On the ticket's 36.8/2.4, both rows have it at 0:31.

**The right answer.** Those rows should show the loss, as bad. README.md said, as proved, that in the comparison
a running call "is always bad while either [direction] loses 10%". The ticket "Mend the loss figure" says
that loss is never shown as less than that of the worse direction, "What if?" included.

### For the owner to decide

- **Someone who cost a sliver of the wait gets all the blame.** On 10/20 with the film and the backup, at
  0:30: "Sam did. Gran's film is softer", for 26 ms of a 325 ms wait. But 10 down is too slow for 4K. From 0:30
  to 2:00, the film is in trouble for 52 s with the backup and 50 s without. On 2/1 with the film, the game
  and fair turns, "Leo did", for 23 ms of 573. That follows README.md's rule, but a parent would stop the wrong
  person. Should the roof say when most of a wait is behind the victim's own packets?
- **The roof never says that the line is too slow,** as README.md admits. With only the film on 12/2, it goes
  between "All is well", "short of speed" and "recovering" from when "the line was slow", though nothing
  changes. It suggests fair turns with one device on, and on 2/1 a cap with no transfer on.
- **The arrow keys can't reach "Our own line" without ending the evening.** In Chromium on Linux, pressing
  Down twice on the closed menu passes through 100/10. The clock goes to 0:00, and the boxes have 100 and 10,
  not 50 and 5. Opening the menu first should avoid that. Is it acceptable?

## 2027-01-09, at ce570cb, where the review above didn't look

**Tried.** Short queues on lines from 100 to 200 down. 480 evenings of 80 seconds, on eight lines under six
settings. Following the roof's suggestions to their end, for every mix with a call, a game or a film, on seven
lines. 49 searches, each followed by "Use" and 90 more seconds. Sorting "What if?". The released site in
Chromium: a search whose worker can't load, and its retry; eleven widths from 320 to 1,920 px; and nine
households at once on 200/50, which keep time at Fast. Nothing panicked. There's one new bug, and the two
above are still open.

### Bug 3: with a 16 kB queue, a line over 120 Mbit/s drops packets that it has the speed to send

**Input.** Pause, leave only the download on, and choose a 16 kB queue and a 70% cap. Use 200/50, and resume.

**What it did.** At 0:30, the download has 75.7 Mbit/s, and 111 packets have been dropped. The router says
"0 of 16 kB", "7 dropped in 2 s" and "Using 75.7 of 200 Mbit/s". With no cap, 120/50, 150/50 and 200/50 all
give the same 75.7 Mbit/s and the same packet count: 192,730 sent and 161 dropped.

It also ruins a call. With the call, the game, the film and the download, a 16 kB queue and a 50% cap, 200/50
has the call "Breaking up" with 13.0% lost at 0:30, and the film Softer. The line is using 107 of 200 Mbit/s,
the call "Hardly waits at all", and nobody is named. It's the same at 1:00. On 100/10, all is well.

**The right answer.** In the first case, 140 Mbit/s with nothing dropped, as a 32 kB queue gives. The only
sender is held to 140 on a line of 200, so no queue should build. The page itself says that "a queue only
builds when the line is asked for too much", and the ticket that "everything goes by her speeds". A parent with
a fast line is shown losses that it wouldn't have. The three plans are too slow to meet this, and a search only
tries 16 kB if it's in use.

### For the owner to decide

- **"Use" on the best setting can leave the call breaking up for good, under "Nobody has any trouble".** Pause,
  leave only the call and the sync on, and choose the 100/10 plan. Search at 0:30. The best is "a cap of 90%
  alone", with no trouble. Press Use, and the call goes from Choppy at 395 ms to Breaking up at 423 ms, where it
  still is at 5:00. A second search at 2:00 gives the same best, "In use" and "Nobody has any trouble", beside
  119.5 of 120 s in "What happened". On 20/2 with the call and the backup, the best is fair turns alone, and the
  call stays at 1,796 ms after Use. It happened in 4 of the 49 searches. Each follows the rules, since a score
  is for a setting that was used from 0:00, but these settings never empty a queue that's already full. Should
  the choice prefer one that does, or the answer warn of it?
- **The roof speaks against fair turns whenever Maya's sync is on, even if someone else is to blame.** On 10/50
  with the call, the sync and the download, at 0:30: "Ivy did", for 344 ms of a 387 ms wait, of which the sync
  has 5. Under that is "Fair turns can't part two things on one laptop", and a 50% cap. Fair turns make the call
  Clear, and leave the uploads 48.9 Mbit/s where the cap leaves 25.0. Should that go by who is named?
- **Stopping whoever is named can fail on one of the three plans too.** On 25/3 with the call, the sync, the
  backup and fair turns, at 0:30, only Sam is named for a round trip of 1,298 ms. Switch his backup off, and at
  1:00 it's still 1,199 ms, and "Maya did". README.md warns of this only "on a slow line". Should the roof name
  her sync as well?
