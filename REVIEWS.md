# Reviews

## 2027-01-08, at 4218a72

One bug was found. Day 0 is the day that a case begins. Unless a case says otherwise, its quilt has
3 columns and 1 row, the starting tile (0, 0), `turn_days` 2 and no reviews.

### Bug: an artist who moves their turn earlier costs other artists their booked days

**Input.** The quilt has 2 columns and 2 rows. On day 0, in this order:

| Artist | Asks for | Free on days | Is booked for days |
|-|-|-|-|
| Ana | (0, 0) | 4 and 5 | 4 and 5 |
| Dan | (0, 1) | 0 to 19 | 6 and 7 |
| Caio | (1, 1) | 6 to 9 | 8 and 9 |
| Bia | (1, 0) | 6 and 7 | 6 and 7 |

Ana then sends `PUT …/requests/:id/free-days` with days 2 and 3.

**The right answer.** Ana is booked on (0, 0) for days 2 and 3, and nobody else moves. NOTES.md says
"A booked turn loses its days only if no neighbor would be finished in time, its artist is no longer
free, it's in the way of a turn that's given more days, or the server was down for all of them."
None of those applies: Ana keeps her tile, and it's due sooner than before.

**What it did.** It answered 200, and moved Dan to days 4 and 5 and Caio to days 6 and 7. Bia lost
her turn and was `waiting`. Ana and Dan handed in on time, and on day 6 Bia ended `unfilled`.

**It takes just two artists to cause a miss.** In the usual quilt, Ana is booked on (0, 0) for days
10 and 11. Bia, free on days 0 to 19, is booked on (1, 0) for days 12 and 13. Ana changes her free
days to 0 and 1, and hands in. Bia should still have days 12 and 13. She was moved to days 2 and 3,
and nothing is sent to artists. On day 4 she was `missed`, eight days before the turn that she had
been given.

### For the owner to decide

Each of these was seen, and NOTES.md or README.md allows it or leaves it open.

1. **More days can make the forecast a year earlier.** In an 8 by 8 quilt with `turn_days` 20, Ana
   finishes (0, 0) on day 0, and Bia is `open` on (1, 0) for days 0 to 19. The forecast is day 639.
   Give Bia until day 29, and it's day 279, by 1 tile in 1 day, with no warning. If the turn that
   gains those days is the quilt's only one, the forecast is `stalled` while it's being drawn. Should
   an open turn always count toward the pace?
2. **More days can end another artist's request** (the open question in NOTES.md). Ana is `open` on
   days 0 and 1, and Bia is booked beside her on her only free days, 2 and 3. Give Ana one more day,
   and Bia ends `unfilled` on day 2. The curator's reply doesn't mention her, and it can't be undone.
   Should it be refused, or say who would shift?
3. **More days can move a turn earlier.** Ana has days 0 and 1, and Bia has (1, 0) on days 2 and 3.
   Caio is booked on (2, 0) for days 10 and 11, and has since freed days 0 to 19. Give Ana one more
   day: Bia moves to days 3 and 4, and Caio to 5 and 6. NOTES.md says that dependent turns shift too,
   but also that a turn keeps its days if a neighbor would be finished in time. Which should win?
4. **More days can make a hole.** In a 3 by 3 quilt, the middle is booked on its artist's only free
   days, 2 and 3, and its four neighbors are `open` on days 0 and 1. One more day for any of them
   leaves the middle a hole.
5. **An artist can hold a tile for ever without drawing.** Ana is booked on the only starting tile,
   and moves her free days later each time the turn is about to open. Bia, free throughout, was still
   `waiting` on day 27, with Ana booked for day 37 and nothing in the history. The curator has to
   notice. Should a tile whose turn is put off be offered as a released one is?
6. **An outage or a full disk counts against the artist.** With either over her deadline, Ana is
   `missed`, even if she tried to hand in and got 507. She can't be given more days afterwards. An
   outage over a review approves the tile unseen, for good.
7. **Removing an artist discards a tile that they had handed in,** with no warning.
8. **A clock that's wrongly set ahead can't be undone.** After two hours at 20 days ahead, the open
   turn was `missed`, and a request for days 0 to 10 got `too_few_days` with the clock right again.
9. **A stranger can take a name in `CURATORS`** that hasn't joined yet, and then create quilts.

### What else was tried, with no bug found

- On the built server: strangers, other artists and another quilt's curator; odd dates, names, time
  zones, cursors and PPM headers; two last days, a hand-in and a withdrawal at once; a kill and a
  restart; and a second server on the same data, which is refused. A journal that's cut short is
  refused after a clean stop, and after a kill the log says that its end was torn.
- At the limits: 1,000 requests from up to 200 artists, on an empty quilt and on one that's a third
  finished (no change took over 0.25 s); a picture 65,536 pixels wide, compared byte for byte; and
  downloads that took a minute.
- On a simulated clock: the most days that can be given, with a review and a power cut.

## 2027-01-08, a second review, at 28315ee

The bug above is still there, and it's wider than that review says: it doesn't take a move to
earlier days. Three more inputs are below, worst first. No unrelated bug was found. Days and the
usual quilt are as above.

Each breaks the same rule in NOTES.md: "A booked turn loses its days only if no neighbor would be
finished in time, its artist is no longer free, it's in the way of a turn that's given more days, or
the server was down for all of them."

### Bug: putting a turn off by one day can end it, and the one that depends on it

**Input.** The quilt has 3 columns and 3 rows, and the starting tiles (1, 0), (0, 1), (2, 1) and
(1, 2). On day 0, in this order:

| Artist | Asks for | Free on days | Is booked for days |
|-|-|-|-|
| Ana | (1, 0) | 4 and 5 | 4 and 5 |
| Bia | (1, 1) | 8 and 9 | 8 and 9 |
| Caio | (0, 1), (2, 1) and (1, 2), in three requests | 20 to 25 | 20 and 21, 22 and 23, 24 and 25 |

Ana then changes her free days to 5 and 6.

**The right answer.** Ana is booked on (1, 0) for days 5 and 6, and nobody else moves. Her tile is
still due before Bia begins, and there's no hole, since Bia has the middle.

**What it did.** It answered 200, with both Ana and Bia `waiting`, though nobody else wanted either
tile. Ana ended `unfilled` on day 5, and Bia on day 8.

### Bug: putting a turn off can bring a neighbor's forward, so that it's missed

**Input.** Ana is booked on (0, 0) for days 2 and 3. Bia asks for (1, 0), is booked for days 20 and
21, and then frees days 0 to 21, which leaves her turn where it is. Ana changes her free days to 3
and 4, and hands in on day 3.

**The right answer.** Bia keeps days 20 and 21, since Ana is due long before then.

**What it did.** It moved Bia to days 5 and 6, and on day 7 she was `missed`.

### Bug: an outage does the same, with no call from anyone

**Input.** As in the last case, but Ana is free on days 2 to 9 and changes nothing. The server is
down from day 1 to day 4. Ana hands in on day 5.

**The right answer.** Ana shifts to days 5 and 6. Bia keeps days 20 and 21, since the server wasn't
down for those, and Ana is still due in time.

**What it did.** It shifted Ana, and moved Bia to days 7 and 8. On day 9 she was `missed`.

### For the owner to decide

Each of these was seen, and NOTES.md or README.md allows it or leaves it open.

1. **A missed tile can stand idle while two artists wait for each other.** In the 3 by 3 quilt above,
   Bia is free on days 6 to 15, and booked for 6 and 7. Dan waits for (1, 0), with the same free
   days. Ana misses her deadline. Dan can't have her tile, which would enclose the middle, and Bia
   can't have the middle until it has a neighbor. Both ended `unfilled` on day 14. Dan on days 7 and
   8, with Bia on 9 and 10, would leave no hole. Should a shifted turn's tile count as claimed?
2. **A withdrawal can bring someone else's turn forward by weeks.** Ana has (0, 0) for days 18 and
   19. Bia, free on days 0 to 21, has (1, 0) for 20 and 21. Caio waits for (0, 0), free on days 1
   and 2. Ana withdraws: Caio gets her tile, and Bia is moved to days 3 and 4, untold. Should a shift
   ever make a turn earlier?
3. **One artist can fill the server's memory for good, even with `CURATORS` set.** Nothing limits the
   history. Asking for an open turn with a year of free days and withdrawing it, 52,000 times, filled
   a `STET_MEMORY` of 256M in three minutes. In one of two runs, another curator's new quilt and a
   request in her old one then got 507, even with that artist removed. Tiles could still be handed
   in, and a restart won back about 10 MB. Should the history have a limit, or be kept on disk?
4. **One more booking can make the forecast years later.** In an 8 by 8 quilt with `turn_days` 1, Ana
   finishes (0, 0) on day 0, and the forecast is day 63. Bia books (1, 0) for day 28, and it's day
   927. Should days that haven't come yet count as idle?
5. **The history's "newest first" goes by when a request was made, and not when it ended.** Ana asked
   first and finished last, after 3,000 other requests had ended. Her tile was on the curator's 31st
   page. So a curator who watches the top of the history can overlook a miss.

### What else was tried, with no bug found

- A real midnight on the built server. Eight quilts of 1,000 requests each missed their first turn,
  and another quilt's turn still opened within 2 s. Of 40 tiles sent within 0.2 s of midnight, just
  those before it were kept. A kill afterwards changed nothing. Midnight also passed with memory
  nearly full.
- Data from two earlier builds (a3cf7b7 and b9b6024), after a stop and after a kill, with a turn
  that was booked 300 days ahead.
- The journal and the stored pixels with a byte changed, cut short or missing, and the data folder
  behind a link. No wrong pixel was ever sent.
- Ten callers making 125,000 random calls at once, with kills between rounds; repeats with an
  idempotency key; misspelled fields; paging of quilts and history; a slow, chunked upload; and 60
  downloads of the widest picture at once, of which those that didn't fit in memory got 503.
- In throwaway tests of the schedule: 150 random quilts, with misses and rejections, all got
  finished. In 54,000 random changes, no new request, hand-in, approval or ordinary midnight without
  a miss moved a turn that was booked for a later day.
