# Who Slowed the Internet

This is a web page for a parent who wants to know why calls stutter on a fast connection. It simulates
a family's line packet by packet, shows why one upload ruins a video call, and lets you try the remedies
while everything keeps running. It runs in the browser, and has no server of its own.

The page is drawn as a house. Each of its six rooms has an activity that you can switch on and off, and
the roof says who is to blame for any trouble. Below the house, you can change the router's settings,
watch its queues, and replay the same evening under other settings.

## Run it

The page is written in Stet, and needs Node 22.15 or later. Stet's pages are experimental, and this one
has only been tried in Chromium.

1. Run this in the project's folder, and open http://127.0.0.1:8080.

   ```sh
   stet run --watch
   ```

2. The page opens 20 seconds into an evening, just after Sam's photo backup has begun. The roof says
   **"Sam did. Maya's video call is breaking up."** Her room shows that her packets wait mostly behind his.
3. Press **Try fair turns,** which the roof offers. Within a few seconds, the call's room says **"Clear"**,
   and the backup is still uploading.

To work on the page, `stet test` checks the code and runs its tests, `stet prove` proves its claims, and
`stet release` writes the site to site/dist.

## What's proved, in brief

These things are proved, on every line from 2/1 to 200/50. A line is written down/up, in Mbit/s.

- Every packet is delivered, dropped or still on its way, and neither direction exceeds its capacity.
- A wait is blamed only on traffic that was sent during it, and loss is never less than that of the
  worse direction.
- Whoever the roof names had the share or the speed that's given, and a remedy that it suggests has
  something to work on.
- Compared settings replay the same activities, and the best setting is the one that the choice's steps
  give.

How the transfers and the film behave is only tested. So are what the remedies achieve, which one the
roof suggests, the page's clock and controls, and every word and drawing. The proofs are of the figures
that are worked out, and page tests check that the page then shows them.

The proofs are about calls that return. They don't rule out a panic, such as a counter overflowing,
which is checked as the page runs.

The rest of this file has the rules, by the part of the page. Each part ends with just what's proved
there, and what's only tested.

## The top bar

- The plan menu has three plans, 25/3, 50/5 and 100/10, and "Our own line". A plan is nothing but its two
  speeds, so your own line is the same as a plan that has them.
- Changing the plan begins the evening again without asking, and keeps the activities, remedies and
  comparisons. Speeds that are already in use, typed or chosen, let the evening go on.
- Nothing is saved. Start over or a reload goes back to the opening on 50/5, and forgets the settings
  that you added.
- "Our own line" shows two boxes, filled from the line in use. Nothing changes until "Use these speeds"
  is pressed, or Enter in a box. Choosing one of the three plans hides the boxes, and so does Start over.
- The download is from 2 to 200 Mbit/s, and the upload from 1 to 50. Either may be the faster.
- A box takes digits with at most one decimal point or comma, and ignores spaces at either end. So "5."
  is 5, and "1,000" is 1. It's rounded to the nearest tenth, halves up, before its range is checked.
- Anything else is refused, with a sentence by its box that stays until the next press. Both boxes then
  keep what was typed, and the line, the evening and the search are as they were.
- A line's speeds are written as "2.4" or "20". Measured speeds and the cap's keep their one decimal.

**It's proved** that, given the number that's read from each box, an entry is accepted just when both are
in range, that the line then has those two speeds, each in its own direction, and that otherwise just the
boxes at fault are refused.

**Only tested** are reading and rounding what's typed, and all that a change of plan or a refusal keeps.

## The rooms and the chart

The rooms describe the last 2 seconds. Their pictures only illustrate their figures.

### Waits

- A round trip is an average packet up and an average packet down.
- A packet's wait runs from the moment when it's offered to the router, even if it pushes another out, to
  its own first bit on the wire. Its blame is exactly the bits that each activity had on the wire in
  between, and those make up the whole wait.
- A wait counts once its packet arrives. So when fair turns end, a call can look clear for about a
  second while it's stuck, and a new one can have no culprit for as long as the queue takes to drain.
  That's up to 3 seconds on the three plans, and over 8 at 1 Mbit/s. Until packets have arrived in both
  directions, a room says that it waits "at least" so long, or that no wait has been measured.
- Each activity's time, in a room or in the chart, is its share of the average wait, rounded down to a
  microsecond in each direction.
- A room lists its three largest shares of a millisecond or more. If there's a fourth of that size, a
  last line, "Others", has the sum of every share that isn't listed, rounded once to the nearest
  millisecond.
- Each line is rounded by itself, and without "Others" the shares under a millisecond are left out, so
  the lines can miss the wait by a few milliseconds. The bar above them has each share of a millisecond
  or more.

**It's proved** that a packet's wait and blame, each activity's time and a room's list are as above. The
blame for a stretch of time is that of just the packets that were delivered in it. Each activity with a
share is counted once, and no other is, and the shares add up to the room's wait to within 0.51 ms.

**Only tested** is working out the round trip.

### Loss

This goes for the roof and "What if?" too.

- Loss is that of the worse direction: its dropped packets as a share of its dropped and delivered
  ones, or 0% if it has neither. A tie is up.
- A room and the roof say which direction it is, unless nothing was lost.
- A drop counts at once, so a new call's loss can be high while its first packets are still in the queue.

**It's proved** that a loss has the counts of the direction that it names, and that the other direction
lost no larger a share.

**Only tested** are writing those counts as a percentage, and that a tie is up.

### Moods

| | Good | Strained | Bad |
|-|-|-|-|
| The call | Clear | Choppy, from 150 ms or 3% lost | Breaking up, from 400 ms or 10% lost |
| The game | Responsive | Laggy, from 100 ms or 3% lost | Unplayable, from 250 ms or 10% lost |
| The film | Sharp | Softer | Blurry or Buffering |

- A strained or a bad mood is *trouble*. A call or a game is *delayed* once its round trip reaches the
  first of its two limits.
- Anything but the film that has been on for 2 seconds, and has had nothing arrive in one direction, is
  cut off. A call is then breaking up, a game is unplayable and a transfer is stalled.
- Each time that a film is switched on, its opening doesn't count as trouble. That lasts for 6 seconds
  of play, or until it stops. Having no picture 6 seconds after it's switched on counts as a stop.
- "What if?" leaves that opening out of the film's quality and color too, and says "Starting" if a row
  holds no more of the film than that. Stops always count.

**It's proved** that a call or a game that's running is never judged better than the table allows for
its loss in either direction. That goes for its room and for "What if?".

**Only tested** are that a smaller loss spoils no mood, what the round trip does to one, the film's
moods, the word for each mood, and measuring how long something was on.

## The roof

### The verdict

1. The verdict goes by the rooms, so it describes the same 2 seconds. It's "All is well" just when
   something is on, and each call, game or film that's on is good.
2. It tells of the call's trouble first, then the game's, then the film's. If it has no trouble to tell
   of, but one of the three is starting or cut off, it's too soon to tell.
3. A film is recovering while it's fetching 4K again, but still playing what it fetched before.
4. Otherwise, a call's or a game's trouble is a wait just when it's delayed, even with nobody to name. A
   film's is just when others' shares reach both 20 ms and a quarter of its wait. Any other trouble is
   put down to losing packets or to being short of speed.
5. For a wait, the roof names whoever else cost the most, and any who cost at least half as much. It
   never names the victim, and names nobody just when the wait is all behind the victim's own packets.
6. When the victim's own packets are over half of its wait, the roof gives that figure too. It comes
   only with a wait, and never with other trouble.
7. For lost packets the roof looks at the worse direction, and for a want of speed at the way down. If
   that delivered 90% of its capacity, it names each activity but the victim that had a quarter of that
   capacity, and nobody else. That's use of the line, and never blame for a wait.
8. Each person is named once, in the family's order. Someone who has just switched off can still be
   named, for what was delivered in those 2 seconds, or while their last packets are in the queue.
9. When the film is short of speed on a download of 15 Mbit/s or less, the roof says that the line is too
   slow for 4K.

**It's proved** that:

- Given the rooms' moods, "All is well" follows rule 1. If a call, a game or a film is in trouble and has
  a round trip, the verdict tells of someone's trouble. None is said to be just short of speed until it
  has a round trip.
- Unless the victim is recovering, its trouble is a wait just when rule 4 says so.
- Whoever is named for a wait has their true share of it, and nobody else who cost more is left out. The
  second sentence of rule 5 holds too.
- Just the activities of rule 7 are named, once each. Each one's speed is that of its own bytes in that
  direction and that time, and the capacity is the plan's.

**Only tested** are whose trouble is told first, who is recovering, whether other trouble is put down to
loss or to speed, the "half as much" of rule 5, rules 6, 8 and 9, rounding the speeds, and the wording.
Stopping whoever is named can fail to end the trouble, on any line.

### What it suggests

While the house is quiet or all is well, the roof invites you to start the first of the call, the backup,
the sync and the download that's off.

For trouble, it has rules of thumb, which can fail. It doesn't try a remedy before it offers it, as
"What if?" and the search do. Suggestions go by who is named, even someone who has just switched off.

A trouble's direction is the longer queue for a wait, and otherwise the one that rule 7 looks at. The
call is *beside her sync* if that direction is up and the sync is on. The roof offers the first of these
that applies, or nothing:

1. **Fair turns,** if they're off and someone is named. For the call, they're skipped if it's beside her
   sync, or if splitting the direction equally among her device and those named gives under 1.2 Mbit/s.
2. **A lower cap,** if the sync, the backup or the download is named. That's 50%. For the call, it's the
   slider's highest step up to 50% that leaves 1.2 Mbit/s of that direction, or else 10%. If the call is
   beside her sync, the roof says that fair turns can't part two things on one laptop.
3. **A shorter queue,** for a wait. That's 32 kB, if it's longer now. At 32 kB, a call or a game that's
   losing under 3% is offered 16 kB.

**It's proved** that the roof only offers fair turns if they're off and someone is named, a cap if it's
lower and a transfer is named, and a queue if it's shorter and the trouble is a wait.

**Only tested** are that it offers anything, and which remedy, what size and why, against a plain model of
these rules. So are the invitation, and listing who is named from the verdict. Nothing proves that a
remedy works.

## The remedies

- Both directions have a queue of the chosen size. Shrinking it drops what no longer fits, as soon as
  the evening is running.
- The cap is on the big transfers, at their source: the sync, the backup and the download. Those in
  each direction share a percentage of its capacity equally. Each one's share is rounded down to whole
  bytes a millisecond, which is 8 kbit/s. It doesn't slow the line, or cap the call, the game or the film.
- The cap's step is 5%.
- Fair turns are by device, so they don't save Maya's call from her own laptop's sync.
- A line can be too slow for what's on, whatever the remedy. The call needs 1 Mbit/s each way, the game
  0.08, and the film over 15 coming down for 4K.

**Only tested** is what the cap and fair turns do. That includes that a lone transfer, capped below its
line's speed, gets its cap and loses no packet with any queue.

## The router and the packet count

- "Inside the router" draws every waiting packet, and slow motion lets you follow one.
- The wider direction is drawn at full thickness, and the other in proportion. The page says which is the
  narrow one, or that they're equal.
- A millisecond's packets reach the router together, at its start. But a line over 102.4 Mbit/s sends more
  in that time than four fifths of a 16 kB queue. There, the first packet that doesn't fit, and those after
  it, come later in the millisecond, once the wire has sent that excess. Their waits begin then.
- The traffic is a model. Transfers follow a simplified CUBIC and never finish, every server is 12 ms
  away, and the call never lowers its rate.
- A transfer that's switched back on begins as a new one would, however long it was off.

**It's proved** that:

- The router is offered every packet that an activity sends, and no others. Each is then delivered,
  dropped or still on its way, and just one of those.
- Nothing is dropped while everything fits in the queue, the line never rests while a packet waits,
  and a packet that has been sent is delivered in the millisecond when it's due.
- Nor is anything dropped when a packet is offered, if the line has the speed to send it and all that's
  waiting before that millisecond is over.
- The packet count has the true number sent, delivered and dropped for each direction, and the rest
  are on the way.
- After every millisecond, the tallies behind the rooms, the chart and the comparison have counted
  each delivery and each drop just once, in the quarter second when it happened. They have just the
  bytes that were delivered.
- Each direction has its plan's capacity, no millisecond sends more than that, and no more has been
  delivered than the time so far allows. The wire counts bits, so that's exact for any tenth of a megabit.

**Only tested** are that every waiting packet gets its turn in the end, which ones a full queue drops and
how many, and turning bytes into speeds and percentages. The router is compared after every step with a
slow model that moves one bit at a time: with one queue, with fair turns, and as they're switched and
resized while packets wait, on a slow line and on one that outruns its queue.

## What if?

- This table replays your evening under five settings, and up to three of your own. Each row describes the
  last 10 seconds.
- A setting that you add is replayed from the evening's start, so late in a long evening it takes a
  while to show. A row has no figures until it has caught up.
- Once it has, a call or a game has a dash just when it wasn't on in those 10 seconds, and has no round
  trip. One that was on and has none shows "…" and its loss. That's colored bad just when it's losing 10%
  or was on for 2 seconds.

**It's proved** that:

- A replay is handed out for comparison just when it has caught up. By then it has had the same
  plan as the real evening, and the same activities in every millisecond.
- In any household, an activity that's off sends nothing, and a call or a game sends the same
  packets at the same moments, whatever the settings.
- A replay's queues and transfers have been given its own settings in every millisecond.
- Each row's figures are worked out from the replay with that row's settings, and there are none
  until it has caught up.
- A row has a call or a game as off, or as bad with no round trip, just when the last rule above says so.

**Only tested** is the rest of working out a row's figures.

## The best setting

### The search

- It can begin once the evening is 10 seconds old. It replays the evening, up to the last whole quarter
  second before the press, under 30 settings: a queue of 32, 128 or 512 kB, with no cap or one of 90, 70,
  50 or 30%, and fair turns off or on. The settings in use are tried too, if they're different.
- It never changes the running evening, and nothing that's switched meanwhile alters it.
- A result stays until another search finishes, even if one is stopped. A new plan or Start over ends the
  search and clears the result.

It takes up to about a fifth as long as the evening did on the three plans, and about a third on 200/50
with everything on. It uses one core, so a slower or busier device takes longer. These times are from
headless Chromium on four cores, with the evening running:

| Evening | Search |
|-|-|
| The opening, at 0:20 | 2.2 s |
| 100/10 with all six on, at 0:30 | 6.3 s |
| The same at 1:00 | 11 s |
| The same at 5:00, running at Fast | 59 s |
| 200/50 with all six on, at 0:30 | 9.7 s |
| The same at 1:00 | 18 s |
| The same at 5:00, running at Fast | 92 s |

**It's proved** that a search has each of those settings just once, and no others. It has findings just
when all of them have been replayed. Each has then had the real evening's plan, and its activities and
the replay's own settings in every millisecond, up to that last quarter second. The compiler checks that a
search only reads the evening, and it runs in a worker on its own copy.

**Only tested** is that the page's packet count is the same with a search as without.

### A score

- A score judges the call, the game and the film at the end of each quarter second that they were on in.
  That quarter counts against them if their room would show trouble. One that was switched off partway
  through says "Off", which isn't trouble.
- Time on counts whole quarter seconds, as trouble does, so each start or stop can add up to a quarter
  second to it.
- A score also has the data that the sync and the backup delivered going up, and the download coming down,
  by the end of the last quarter. That leaves out receipts, and includes what arrived after they were
  switched off.

**It's proved** that the real evening, and each of a search's replays, is judged once at the end of every
quarter second. Its trouble and its data are just as above, and trouble is never more than the time on.

**Only tested** are measuring whether something was on in a quarter, and writing a score out. Scores are
compared with a slow model that reads each room's word four times a second.

### The choice

The choice narrows the settings in this order, by their exact figures:

1. For the call, the game and the film in turn, if it's ticked, keep those whose trouble exceeds the
   least of those left by at most 2% of its time on.
2. Add the uploads' share of the upward capacity to the download's share of the downward. Keep those
   with at least 98% of the highest sum left.
3. The best has the least ticked trouble in all. Ties go to the fewest remedies changed from the
   router's defaults, then the longer queue, then the higher cap. No cap is the highest.

A new plan keeps the ticks, and Start over ticks all three again.

**It's proved** that, given the scores, the best gets through steps 1 and 2, and no other that does beats
it in step 3. No other setting that was tried would spare a protected call more trouble than 2% of its time
on. One that wasn't tried might.

**Only tested** are what's said to have ruled out each of the others, and the page's handing of the
findings and the ticks to the choice.

### The answer

- The answer compares the best with doing nothing, and tells of any trouble that it adds or leaves,
  ticked or not. It says what would have happened with that setting from 0:00, and not what will happen
  once it's used.
- What it costs a transfer is the difference between the two figures as they're shown, each to the
  nearest 0.1 MB.
- A warning shows while the best is in use, and a call or a game that's on is delayed though the best's
  score has no trouble for it. That covers one that wasn't on in the evening that was searched. It says
  that a queue that's already full may never empty, and that briefly shrinking it helps.

**Only tested** are the answer's sentences and its warning.

## The code

| In site/src | What's there |
|-|-|
| network/ | One direction of the connection: its wire, lanes and queue, with most of the claims |
| traffic/ | What the activities send: transfers, their window, and the film player |
| family, settings, entry | Who does what, a line and its remedies, and reading the speeds that are typed |
| household, diary, evening | A household, when its activities ran, and its replays |
| history, reading, loss, speed, filling, experience | From measurements to figures and moods |
| verdict, suggestion, roof | The roof's judgment, what it suggests, and its sentences |
| listing, lineup, timeline, comparison, ledger | The data for the rooms' lists and for each panel |
| score, search, choice, answer | From an evening to its best setting, in words |
| words | How figures are written |
| session, searching | The page's state, its clock, and the search's worker |
| views/ | The page, each part with its styles and its page tests |

A file's tests are beside it. helpers.tests has what they share, such as `open_evening` to begin an
evening on the page, `grid_of` to read a table by its headings, and `live_through` to run a household.

The page uses Stet's look, icons, tabs and extra/data_table. It leaves out toasts and tooltips,
since whatever they'd say is written on the page, where it stays in view and works by touch.
