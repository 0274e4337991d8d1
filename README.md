# Who Slowed the Internet

A web page that simulates a family's connection, packet by packet. It shows why one upload ruins a
video call, and lets you try the remedies while everything keeps running.

It opens just after Sam's photo backup has begun. The roof says who's to blame, and suggests what to
try next.

- **Switch things on and off** in the six rooms. Each shows what its person gets, and whose traffic
  its packets wait behind.
- **Enter your own line's speeds,** or choose one of three plans.
- **Try a remedy:** resize the router's queue, cap big transfers, or give each device a fair turn.
- **Look inside the router,** where every waiting packet is drawn. Slow motion lets you follow one.
- **Compare** in "What if?", which replays your evening under five settings, and up to three of your own.
- **Find our best setting,** which replays the whole evening under 30 settings or 31, and picks one.

```sh
stet run --watch    # serves it at http://127.0.0.1:8080
stet test           # checks the code and runs its tests
stet prove          # proves its claims
stet release        # writes the site to site/dist
```

It's written in Stet, and needs Node 22.15 or later. Stet's pages are experimental, and this one has
only been tried in Chromium.

## Your own line

The plan menu has three plans, 25/3, 50/5 and 100/10, and "Our own line". That shows two boxes, filled
from the line in use. Nothing changes until "Use these speeds" is pressed, or Enter in a box.

- **The download is from 2 to 200 Mbit/s, and the upload from 1 to 50.** Either may be the faster.
- A box takes digits with at most one decimal point or comma, and ignores spaces at either end. So "5."
  is 5, and "1,000" is 1. It's rounded to the nearest tenth, halves up, before its range is checked.
- Anything else is refused, with a sentence by its box that stays until the next press. Both boxes then
  keep what was typed, and the line, the evening and the search are as they were.
- New speeds are a new plan. Speeds that are already in use, typed or chosen, let the evening go on.
- Choosing one of the three plans hides the boxes, and so does Start over, which goes back to 50/5.
- A line's speeds are written as "2.4" or "20". Measured speeds and the cap's keep their one decimal.
- The wider direction is drawn at full thickness, and the other in proportion. The page says which is the
  narrow one, or that they're equal.

## The rules, and what's proved

All that's proved holds on every line from 2/1 to 200/50. A plan is nothing but its two speeds, so your
own line is the same as a plan that has them. The proofs are of the figures that are worked out. That the
page then shows them is only tested.

**Only speeds within the ranges are used.** It's proved that, given the number that's read from each box,
an entry is accepted just when both are in range, that the line then has those two speeds, each in its own
direction, and that otherwise just the boxes at fault are refused.

Reading and rounding what's typed is only tested, as is that a refusal leaves the line, the evening and
the search alone.

**Every packet is delivered, dropped or still on its way.** It's proved that:

- The router is offered every packet that an activity sends, and no others. Each is then in just
  one of the three states.
- Nothing is dropped while everything fits in the queue, the line never rests while a packet waits,
  and a packet that has been sent is delivered in the millisecond when it's due.
- Nor is anything dropped when a packet is offered, if the line has the speed to send it and all that's
  waiting before that millisecond is over.
- The packet count has the true number sent, delivered and dropped for each direction, and the rest
  are on the way.
- After every millisecond, the tallies behind the rooms, the chart and the comparison have counted
  each delivery and each drop just once, in the quarter second when it happened.

That every waiting packet gets its turn in the end is only tested, as is which ones a full queue
drops, and how many. So is that a lone transfer, capped below its line's speed, gets its cap and loses no
packet with any queue.

**Neither direction exceeds its capacity.** It's proved that each direction has its plan's capacity,
that no millisecond sends more than that, that no more has been delivered than the time so far
allows, and that the tallies have just the bytes that were delivered. The wire counts bits, so that's
exact for any tenth of a megabit. Turning bytes into the speeds and percentages on the page is only tested.

**Delay is blamed only on traffic that was sent while the packet waited.** It's proved that:

- A packet's wait runs from the moment when it's offered, even if it pushes another out, to its own
  first bit on the wire. Its blame is exactly the bits that each activity had on the wire in
  between, and those make up the whole wait.
- The blame for a stretch of time is that of just the packets that were delivered in it.
- The time that's worked out for each name, in a room or in the chart, is that activity's share of
  the average wait, rounded down to a microsecond in each direction. Each activity with a share is
  listed once, and no other is. The shares add up to the room's wait, to within 0.51 ms of rounding.
- A room lists the three largest shares of a millisecond or more, and has "Others" just when there's a
  fourth. That's then all the rest of the shares, to the nearest millisecond.
- When the roof blames someone for a wait, it gives their true share of it, and nobody else who cost
  more is left out. It never names the victim, whose own packets may be most of the wait. It names
  nobody just when the wait is all behind those.
- Unless the victim is recovering, a call's or a game's trouble is put down to waiting just when its round
  trip reaches 150 or 100 ms. A film's is just when others' shares reach both 20 ms and a quarter of its
  wait.
- Given the rooms' moods, the verdict is "All is well" just when something is on, and each call, game
  or film that's on is good. If any of those is troubled and has a round trip, the verdict tells of
  someone's trouble. None is said to be just short of speed until it has a round trip.

The round trip, what it does to a mood, who is recovering, and whether other trouble is put down
to loss or to speed, are only tested. So are the roof's figure for the victim's own packets and its word
on 4K. Stopping whoever is named can fail to end the trouble, on any line.

**Loss is never less than that of the worse direction.** It's proved that:

- An activity's loss has the counts of the direction that it names, and the other direction lost no
  larger a share.
- A call or a game that's running is never judged good while either direction loses 3%, and is always
  judged bad while either loses 10%. That goes for its room and for "What if?".
- A row that has caught up has a call or a game as off just when it wasn't on in the row's 10 seconds, and
  has no round trip. If it was on and has none, it's bad just when it's losing 10% or was on for 2 seconds.

Writing those counts as a percentage, that a tie is up, that a smaller loss spoils no mood, and measuring
how long something was on, are only tested.

**Someone who's named for filling the line had the speed that's given.** It's proved that:

- A verdict of "short of speed" looks at the way down, and one of "losing packets" at the worse
  direction.
- If that delivered 90% of its capacity in the last 2 seconds, each activity but the victim that had a
  quarter of that capacity is named once. Nobody else is named.
- Each one's speed is that of its own bytes in that direction and that time, and the capacity is the
  plan's.

Rounding those speeds, the order of the names and the roof's wording are only tested.

**A suggested remedy has something to work on.** It's proved that the roof only offers fair turns if
they're off and someone is named, a cap if it's lower and a transfer is named, and a queue if it's shorter
and the trouble is a wait.

That it offers anything, and which remedy and what size, is only tested, against a plain model of the
rules below. So is listing who is named, from the verdict. Nothing proves that the remedy works.

**Compared settings replay the same activities.** It's proved that:

- A replay is handed out for comparison just when it has caught up. By then it has had the same
  plan as the real evening, and the same activities in every millisecond.
- In any household, an activity that's off sends nothing, and a call or a game sends the same
  packets at the same moments, whatever the settings.
- A replay's queues and transfers have been given its own settings in every millisecond.
- Each row's figures are worked out from the replay with that row's settings, and there are none
  until it has caught up.

What the cap and fair turns then do is only tested, as is working out a row's figures.

**A setting's score is what its rooms would have shown, and its transfers delivered.** It's proved that:

- The real evening, and each of a search's replays, is judged once at the end of every quarter second.
- A call's, a game's or a film's trouble is just the quarters that it was on in and that ended with its
  room's mood strained or bad. It's never more than its time on.
- The data is just the bytes that the sync and the backup had delivered going up, and the download coming
  down, by the end of the last of those quarters.

Measuring whether something was on in a quarter, the word for each mood, and writing a score out are only
tested. Scores are compared with a slow model that reads each room's word four times a second.

**No best is named until every setting has replayed the same evening, and it's the one that the steps
give.** It's proved that:

- A search has each of the 30 settings and those in use just once, and no others.
- It has findings just when all of them have been replayed. Each has then had the real evening's plan, and
  its activities and the replay's own settings in every millisecond, up to the last whole quarter second.
- Given the scores, the best gets through steps 1 and 2 below, and no other that does beats it in step 3.
- No other setting that was tried would spare a protected call more trouble than 2% of its time on. One
  that wasn't tried might.

What's said to have ruled out each of the others, the answer's sentences and its warning, and the page's
handing of the findings and the ticks to the choice are only tested.

**Searching never changes the running evening.** A search only reads the evening, which the compiler
checks, and runs in a worker on its own copy. That the packet count is the same is tested.

**The rest is only tested:** how transfers speed up and back off, the film player, the page's clock
and controls, and all that the page draws. The router is compared after every step with a slow model
that moves one bit at a time, with one queue, with fair turns, and as they're switched and resized
while packets wait, on a slow line and on one that outruns its queue. Page tests read back the figures and
the drawings.

The proofs are about calls that return. They don't rule out a panic, such as a counter overflowing,
which is checked as the page runs.

## What the roof suggests

These are rules of thumb, and they can fail. The roof doesn't try a remedy before it offers it, as
"What if?" and the search do.

A trouble's direction is the longer queue for a wait, the worse direction for loss, and down for speed.
The roof offers the first of these that applies, or nothing:

1. **Fair turns,** if they're off and someone is named. For the call, they're skipped if the direction is
   up and the sync is on, or if splitting it equally among her device and those named gives under
   1.2 Mbit/s.
2. **A lower cap,** if the sync, the backup or the download is named. That's 50%. For the call, it's the
   slider's highest step up to 50% that leaves 1.2 Mbit/s of that direction, or else 10%.
3. **A shorter queue,** for a wait. That's 32 kB, if it's longer now. At 32 kB, a call or a game that's
   losing under 3% is offered 16 kB.

They go by who is named, and that can be someone who has switched off, while their last packets are still
in the queue.

## How the best setting is found

**The search** can begin once the evening is 10 seconds old. It replays the evening, up to the last whole
quarter second before the press, under 30 settings: a queue of 32, 128 or 512 kB, with no cap or one of
90, 70, 50 or 30%, and fair turns off or on. The settings in use are tried too, if they're different.
Nothing that's switched meanwhile alters it. A result stays until another search finishes, even if one
is stopped. A new plan or Start over ends the search and clears the result.

**It takes** up to about a fifth as long as the evening did on the three plans, and about a third on
200/50 with everything on. It uses one core, so a slower or busier device takes longer. These times are
from headless Chromium on four cores, with the evening running:

| Evening | Search |
|-|-|
| The opening, at 0:20 | 2.2 s |
| 100/10 with all six on, at 0:30 | 6.3 s |
| The same at 1:00 | 11 s |
| The same at 5:00, running at Fast | 59 s |
| 200/50 with all six on, at 0:30 | 9.7 s |
| The same at 1:00 | 18 s |
| The same at 5:00, running at Fast | 92 s |

**A score** judges the call, the game and the film at the end of each quarter second that they were on
in. That quarter is trouble if the room would say Choppy, Breaking up, Laggy, Unplayable, Softer, Blurry
or Buffering. One that was switched off partway through says "Off", which isn't trouble. The score also
has the data that the uploads and the download delivered, without receipts, including what arrived after
they were switched off. Time on counts whole quarter seconds, as trouble does, so each start or stop can
add up to a quarter second to it.

**The choice** narrows the settings in this order, by their exact figures:

1. For the call, the game and the film in turn, if it's ticked, keep those whose trouble exceeds the
   least of those left by at most 2% of its time on.
2. Add the uploads' share of the upward capacity to the download's share of the downward. Keep those
   with at least 98% of the highest sum left.
3. The best has the least ticked trouble in all. Ties go to the fewest remedies changed from the
   router's defaults, then the longer queue, then the higher cap. No cap is the highest.

A new plan keeps the ticks, and Start over ticks all three again.

**The answer** compares the best with doing nothing, and tells of any trouble that it adds or leaves,
ticked or not. It says what would have happened with that setting from 0:00, and not what will happen
once it's used. What it costs a transfer is the difference between the two figures as they're shown, each
to the nearest 0.1 MB.

**A warning** shows while the best is in use, and a call or a game that's on is delayed (from 150 or
100 ms) though the best's score has no trouble for it. That includes one that wasn't on in the evening
that was searched. It says that a queue that's already full may never empty, and that briefly shrinking
it helps.

## Other rules that you'd notice

- The rooms and the verdict describe the last 2 seconds, and the comparison the last 10.
- A round trip is an average packet up and an average packet down.
- Loss is that of the worse direction: its dropped packets as a share of its dropped and delivered
  ones, or 0% if it has neither. A room and the roof say which direction it is, unless nothing was
  lost. A tie is up. A drop counts at once, so a new call's loss can be high while its first packets
  are still in the queue.
- A wait counts once its packet arrives. So when fair turns end, a call can look clear for about a
  second while it's stuck, and a new one can have no culprit for as long as the queue takes to drain.
  That's up to 3 seconds on the three plans, and over 8 at 1 Mbit/s. Until packets have arrived in both
  directions, a room says that it waits "at least" so long, or that no wait has been measured.
- A room lists its three largest causes of a millisecond or more. If there are more of that size, a
  last line, "Others", has the sum of every share that isn't listed, rounded once. Each line is rounded
  by itself, and without "Others" the shares under a millisecond are left out, so the lines can still
  miss the wait by a few milliseconds. The bar above them has each cause of a millisecond or more.
- A call is choppy from 150 ms and breaks up from 400. A game is laggy from 100 ms and unplayable
  from 250. Losing 3% of packets is as bad as the first limit, and 10% as the second.
- The verdict tells of the call first, then the game, then the film. It names whoever else cost the
  most, and any who cost at least half as much. If it has no trouble to tell of, but one of the three
  is starting or cut off, it's too soon to tell.
- A delayed call or game is told of as waiting, even with nobody to name. When the roof tells of a wait,
  and the victim's own packets are over half of it, it gives that figure too.
- When the film is short of speed on a download of 15 Mbit/s or less, the roof says that the line is too
  slow for 4K.
- For lost packets or a want of speed, the verdict names those who fill the line, as above, each person
  once and in the family's order. That's use of the line, and never blame for a wait. Someone who has
  just switched off can still be named, for what was delivered in those 2 seconds.
- Each time that a film is switched on, its opening doesn't count as trouble. That lasts for 6 seconds
  of play, or until it stops. Having no picture 6 seconds after it's switched on counts as a stop.
- In the comparison, a call or a game that was on in a row's 10 seconds never has a dash, once the row has
  caught up. Without a round trip, it has "…" and its loss.
- A row of the comparison leaves the opening out of the film's quality and color, and says "Starting"
  if its 10 seconds hold no more of the film than that. Stops always count.
- A transfer that's switched back on begins as a new one would, however long it was off.
- Anything else that has been on for 2 seconds, and has had nothing arrive in one direction, is cut
  off. A call is then breaking up, a game is unplayable and a transfer is stalled.
- The cap is on the big transfers, at their source: the sync, the backup and the download. Those in
  each direction share a percentage of its capacity equally. It doesn't slow the line, or cap the call,
  the game or the film. Each one's share is rounded down to whole bytes a millisecond, which is 8 kbit/s.
- A line can be too slow for what's on, whatever the remedy. The call needs 1 Mbit/s each way, the game
  0.08, and the film over 15 coming down for 4K.
- Fair turns are by device. So they don't save Maya's call from her own laptop's sync. The roof says so
  when it offers a cap for her call, if the sync is on and the trouble's direction is up.
- Both directions have a queue of the chosen size. Shrinking it drops what no longer fits, as soon as
  the evening is running.
- A millisecond's packets reach the router together, at its start. But a line over 102.4 Mbit/s sends more
  in that time than four fifths of a 16 kB queue. There, the first packet that doesn't fit, and those after
  it, come later in the millisecond, once the wire has sent that excess. Their waits begin then.
- Changing the plan begins the evening again without asking, and keeps the activities, remedies and
  comparisons. Nothing is saved: Start over or a reload goes back to the opening, and forgets the
  settings that you added.
- A setting that you add is replayed from the evening's start, so late in a long evening it takes a
  while to show.
- It's a model. Transfers follow a simplified CUBIC and never finish, every server is 12 ms away,
  the call never lowers its rate, and the rooms' pictures only illustrate their figures.

## The code

| In site/src | What's there |
|-|-|
| network/ | One direction of the connection: its wire, lanes and queue, with most of the claims |
| traffic/ | What the activities send: transfers, their window, and the film player |
| settings, entry | A line and its remedies, and reading the speeds that are typed |
| household, diary, evening | A household, when its activities ran, and its replays |
| history, loss, reading, filling, experience, verdict | From measurements to figures, moods and a culprit |
| lineup, timeline, comparison, ledger | The data for each panel |
| score, search, choice, answer | From an evening to its best setting, in words |
| session, searching | The page's state, its clock, and the search's worker |
| views/ | The page, each part with its styles and its tests |

The page uses Stet's look, icons, tabs and extra/data_table. It leaves out toasts and tooltips,
since whatever they'd say is written on the page, where it stays in view and works by touch.
