# Who Slowed the Internet

A web page that simulates a family's connection, packet by packet. It shows why one upload ruins a
video call, and lets you try the remedies while everything keeps running.

It opens just after Sam's photo backup has begun. The roof says who's to blame, and suggests what to
try next.

- **Switch things on and off** in the six rooms. Each shows what its person gets, and whose traffic
  its packets wait behind.
- **Try a remedy:** resize the router's queue, cap big transfers, or give each device a fair turn.
- **Look inside the router,** where every waiting packet is drawn. Slow motion lets you follow one.
- **Compare** in "What if?", which replays your evening under five settings, and up to three of your own.

```sh
stet run --watch    # serves it at http://127.0.0.1:8080
stet test           # checks the code and runs its tests
stet prove          # proves its claims
stet release        # writes the site to site/dist
```

It's written in Stet, and needs Node 22.15 or later. Stet's pages are experimental, and this one has
only been tried in Chromium.

## Open questions

The brief leaves these open, so they were decided here.

- **What does "caps the rate" cap?** Here it's the sync, the backup and the download, at their
  source. Those in each direction share a percentage of its capacity equally. With one queue,
  slowing the whole line would only make each wait longer.
- **Is a fair turn for a device or for an app?** It's for a device, as the brief says. So it doesn't
  save Maya's call from her own laptop's sync, and the page points that out.

## The rules, and what's proved

**Every packet is delivered, dropped or still on its way.** It's proved that each packet that's
offered to the router is in just one of those states, and that the counts which are worked out for
the page add up. That a packet on its way does arrive in the end is only tested.

**Neither direction exceeds its capacity.** It's proved that each direction has its plan's capacity,
that no millisecond sends more than that, and that no more has been delivered than the time so far
allows. The speeds on the page are worked out from deliveries, which is only tested.

**Delay is blamed only on traffic that was sent while the packet waited.** It's proved that each
delivered packet's blame is exactly the bytes that each activity had on the wire between that
packet's arrival and its turn, and that those make up its whole wait. It's also proved that adding
blame up keeps each activity's share, that an activity with no share isn't listed as a cause, and
that the verdict names only listed causes. Picking the packets for a stretch of time, and averaging
their blame into milliseconds, is only tested.

**Compared settings replay the same activities.** It's proved that a replay is only handed out for
comparison when it has had the same plan, and the same activities in every millisecond, as the real
evening. That it runs with the settings on its row is only tested, by living the same evening again
under those settings.

The rest is only tested: which packet the router sends or drops next, how transfers speed up and back
off, the cap, the film player, and all that the page draws. The shared queue is compared with a
slow model that moves one byte at a time, and page tests read back the figures and the drawings.

## Other rules that you'd notice

- The rooms and the verdict describe the last 2 seconds, and the comparison the last 10.
- A round trip is an average packet up and an average packet down. Loss is a share of the packets in
  both directions together.
- A call is choppy from 150 ms and breaks up from 400. A game is laggy from 100 ms and unplayable
  from 250. Losing 3% of packets is as bad as the first limit, and 10% as the second.
- The verdict tells of the call first, then the game, then the film. It names whoever else cost the
  most, and any who cost at least half as much.
- A film's first 6 seconds don't count as trouble, unless it stops.
- Both directions have a queue of the chosen size. Shrinking it drops what no longer fits.
- Changing the plan begins the evening again, and keeps the activities, remedies and comparisons.
  Start over goes back to the opening. Nothing is saved.
- A setting that you add is replayed from the evening's start, so late in a long evening it takes a
  while to show.
- It's a model. Transfers follow a simplified CUBIC and never finish, every server is 12 ms away,
  the call never lowers its rate, and the rooms' pictures only illustrate their figures.

## The code

| In site/src | What's there |
|-|-|
| network/ | One direction of the connection: its wire, lanes and queue, with most of the claims |
| traffic/ | What the activities send: transfers, their window, and the film player |
| household, diary, evening | A household, when its activities ran, and its replays |
| history, reading, experience, verdict | From measurements to figures, moods and a culprit |
| lineup, timeline, comparison, ledger | The data for each panel |
| session | The page's state and its clock |
| views/ | The page, each part with its styles and its tests |

The page uses Stet's look, icons, tabs and extra/data_table. It leaves out toasts and tooltips,
since whatever they'd say is written on the page, where it stays in view and works by touch.
