# Reviews

## 2027-01-09, at c780084, after "Our own line"

**Tried.** Eight mixes of activities on nine lines from 2/1 to 36.8/2.4 and 2/50, with fair turns off and
on, reading the verdict four times a second. 150 random evenings of about 100 seconds on lines from 2/1 to
200/50, with things switched and resized, checking the packet count, the capacity and the shares of each
wait. In those with fixed settings, the replay and the search's score matched the real evening. Four hours
on 200/50 with all six on. Random clicks. In Chromium: odd and huge entries, six searches started and
stopped, a search that met a refusal, new speeds and Start over, and 2/50 at 360 px. Nothing panicked, and
no count was wrong. Two things that the page says are.

### Bug 1: the roof gets a call's backlog wrong, and never suggests the remedy that clears it

**Input.** Pause, switch off the game and the film, and use 16/1. Resume, and switch off the backup at
0:10. From 0:30, press each remedy that the roof suggests.

**What it did.** At 0:30, 0:45 and still at 2:00, the call's room says "Breaking up, 4,117 ms round trip, 0%
lost. Waits 4,082 ms behind its own packets". The roof says "Maya's video call is short of speed. Little of
anyone else's traffic is ahead of it, but it isn't getting all the data that it needs." It suggests fair
turns, then a 50% cap, with no transfer on. Neither changes anything, and then it has no more to suggest.

**The right answer.** The call gets all its data, 4 seconds late, since the queue that the backup filled
never drains. The roof should say that it's waiting in the queue, and suggest a short one. README.md says
that "the roof still suggests the remedies that haven't been tried", and this is the only one that helps:
32 kB gives 283 ms in "What if?", and 16 kB makes the call Clear. The line isn't too slow for the call,
which is Clear alone on 2/1 (the ticket's case 7).

On 16/1 with the backup left on, the roof says the same from 0:43 to 0:45, and names nobody. On 36.8/1.2,
with the backup switched off at 0:20, it says so from 0:30 to 0:40, while the queue drains.

### Bug 2: "What if?" shows a call that's losing every packet as if it were off

**Input.** Pause, leave only the backup on, and use 16/1. Resume, and switch on the call at 0:30.

**What it did.** From 0:31 to 0:34, the room says "Breaking up" and "100.0% lost going up". In "What if?", the
call's cell in "What happened" and "Do nothing" is a plain "–", as for something that's off. The four remedies'
rows have figures in the colors of trouble, so doing nothing looks best. With a 1,024 kB queue, "What
happened" still has the dash at 0:37. On the ticket's 36.8/2.4, both rows have it at 0:31.

**The right answer.** Those rows should show the loss, as bad. README.md said, as proved, that in the comparison
a running call "is always bad while either [direction] loses 10%". The ticket "Mend the loss figure" says
that loss is never shown as less than that of the worse direction, "What if?" included.

### For the owner to decide

- **Someone who cost a sliver of the wait gets all the blame.** On 10/20 with the film and the backup, at
  0:30: "Sam did. Gran's film is softer", for 26 ms of a 325 ms wait. But 10 down is too slow for 4K. From 0:30
  to 2:00, the film is in trouble for 52 s with the backup and 50 s without. On 2/1 with the film, the game
  and fair turns, "Leo did", for 23 ms of 573. That follows README.md's rule, but a parent would stop the wrong
  person. Should the roof say when most of a wait is behind the victim's own packets?
- **The roof never says that the line is too slow,** as README.md admits. With only the film on 12/2, it goes
  between "All is well", "short of speed" and "recovering" from when "the line was slow", though nothing
  changes. It suggests fair turns with one device on, and on 2/1 a cap with no transfer on.
- **The arrow keys can't reach "Our own line" without ending the evening.** In Chromium on Linux, pressing
  Down twice on the closed menu passes through 100/10. The clock goes to 0:00, and the boxes have 100 and 10,
  not 50 and 5. Opening the menu first should avoid that. Is it acceptable?
