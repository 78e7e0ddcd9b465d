# Notes

## Rules that must always hold
1. Tiles that share an edge are never being drawn at the same time.
2. Apart from starting tiles, a turn opens only beside a finished tile.
3. No artist gets two adjoining tiles.
4. No artist sees beyond the border strips of finished neighbors.
5. No booking leaves an unclaimed tile enclosed that wasn't before.
6. Nobody is booked outside the region and the free days that they gave, or once they've left. Only
   the days that the curator adds to an open turn needn't be free.
7. A missed deadline releases its tile and shifts the turns that are left with no neighbor in time,
   and finished work is never lost.
8. Every turn that opens is still open, is `handed_in` or is in the history.
9. With `CURATORS` set, nobody else creates a quilt.
10. No new booking begins more than 28 days ahead, or `turn_days` if that's more.
11. No artist sees a strip of a tile that hasn't been approved, and no turn is open beside a tile
    that's `handed_in`.
12. An approved tile is never lost or changed, and its pixels are the ones last handed in.
13. Once a turn has been given more days, it isn't missed before its new deadline.
14. An open turn's deadline never moves earlier, and only the curator moves it later.
15. Once a request has had a turn, only its artist's new free days can make it begin sooner.
16. A booked turn moves only when it has to.

## Other rules
Access
- Only the curator sees the picture, even when it's complete, and a curator can't draw in their own
  quilt.
- Anyone may join, and a curator may add any account as an artist without asking.
- An account that `CURATORS` leaves out gets 403 `not_a_curator`, even if its quilt is invalid too.
- `CURATORS` names nobody if it's empty, or has just commas and spaces. A name that has no account
  doesn't stop the server, and counts once someone joins by it. A name with a comma can't be listed.

Booking
- Tiles adjoin only if they share an edge, and not if they just touch at a corner.
- A hole is an unclaimed tile with no path of unclaimed tiles to the picture's rim. So a tile on the
  rim is never one, and a booking inside a hole may split it in two.
- A turn is booked for `turn_days` consecutive free days. Its deadline is the midnight that ends its
  last day, in the quilt's time zone.
- The oldest request that can be booked goes first. It gets its earliest possible days. Between
  tiles that tie, it gets a hole, or else the nearest to a starting tile, then the top left one.
- A request whose days are all too distant to book is `waiting`, even if it was shifted. It holds no
  tile, keeps its place in the queue, and can be booked from the midnight that brings them within
  reach. A turn that an earlier build booked further ahead stays booked.
- A turn's last day is followed by the quilt's `review_days`, which needn't be free days. Between
  neighboring tiles they count as part of the turn, so neither's days of either kind overlap the
  other's.
- A turn may be booked beside a tile that isn't finished yet. If it depends on that tile, it begins
  after that tile's deadline and review days.
- An artist has one turn at a time in a quilt, not counting review days. Quilts don't know of each
  other's turns.
- A turn is booked for today only in reply to its artist's own request or new free days. Anyone else
  is booked from tomorrow. Nothing is sent to artists, so they have to check their requests.
- Finishing early frees the rest of a turn's days and review days, but doesn't move the turns
  already booked.
- A request is refused if no turn fits its free days, or if each of its tiles is finished, is the
  artist's or adjoins one of theirs. A waiting one that comes to that ends at midnight, `unfilled`.

Review, in a quilt whose `review_days` isn't 0
- A `handed_in` request is still under way, and keeps its tile and all its days. Its tile isn't
  finished, so others may still ask for it. Its artist can't see its canvas, hand it in again or
  change its free days.
- Approving finishes the tile that day. If the curator hasn't decided by the midnight that ends
  `review_until`, it's approved as of that day, before anything is shifted, booked or opened. An
  outage doesn't extend the review.
- Sending a tile back discards its pixels. Before the deadline its turn is `open` again, and nothing
  else moves. After it, the request ends as `rejected`, and its tile is released as a missed one is.
- A request shows the latest `note` that it was sent back with, whatever becomes of it.
- Approving and sending back refuse in this order: 403 `curator_only`, 404 for an unknown request,
  409 `not_handed_in`, and then 400 for a bad note.
- A turn shows its `review_until` in the history too, even if it ended before that day.

More days
- The curator may move an `open` turn's last day later, more than once, to at most 14 days after the
  one that it was booked with. It keeps its tile and first day, and its review days follow the new
  last day. Giving the last day that it already has changes nothing.
- The added days count as the turn's own everywhere, but its request's `free_days` don't change.
  Whoever gets the tile next has `turn_days`.
- It refuses in this order: 403 `curator_only`, 404 for an unknown request, 409 `not_open`, and then
  400 for a bad `last_day`.
- A booked turn is in the way if it's on a neighboring tile and would share a drawing or review day,
  or if it's the same artist's and would share a drawing day. It shifts at once, with no refusal or
  warning. Its tile isn't offered as a released one is, but like those, if it's surrounded and isn't
  booked again it becomes a hole.

Shifting
- A booked turn loses its days only if no neighbor would be finished in time, its artist is no
  longer free, it's in the way of a turn that's given more days, or the server was down for all of
  them.
- Whether a neighbor is in time is judged after the change's own bookings, whoever has that tile by
  then. Those bookings go round the turns that stay. But a turn that would stay only if its neighbor
  gave up its tile, or its place in line, shifts.
- Rules 3 and 5 come before rule 16. So a turn also shifts if, with it in place, one of them would
  bar the bookings that give it a neighbor in time. Turns that would stay by the same bookings are
  tried together, so a hole that only one of them would leave can shift them all.
- A tile that's released by a missed deadline, a rejection, a withdrawal or an artist's removal is
  offered before anything else is booked. It goes to the request that can begin on it soonest under
  all the booking rules, among those that were waiting and those whose turns have just lost their
  days. On a tie, one that was waiting wins, and then the oldest.
- Tiles that are released together are offered once each, by row from the top, then from the left.
  One that nobody can take is an ordinary unclaimed tile.
- A turn that lost its days and got no released tile is then first in line for the tile that it had,
  while those who were waiting are booked. If that fails, its request goes back to its old place in
  the queue, for any tile in its region.
- Free days that leave a booked turn where it is don't let a later shift bring it forward, since its
  artist still has that turn. Nor do free days that are refused.
- A request that an earlier build left `waiting` has no record of any turn that it had, so it may be
  booked for any of its free days.
- A booking may enclose tiles that shifted turns have lost in the same change, and no others. They're
  booked at once, each by the turn that had it if it can, and otherwise by the first request that
  can. If any is left unclaimed, none of those bookings is made, and the next candidate is tried.
  So a shifted turn may not close in a tile that no shifting turn had, even one that was a hole
  before.
- Withdrawing a request shifts turns as a missed deadline does. If it's `open` or `handed_in`, it
  ends as `withdrawn` and stays in the history with that turn, whoever withdrew it, and any pixels
  are discarded. A `waiting` or `booked` one leaves nothing.
- An artist's requests are withdrawn when they leave or are removed, and their finished tiles stay
  theirs.
- A released tile that's surrounded by claimed ones becomes a hole. No turn moves to prevent that.
- An artist who missed a deadline or was rejected may ask again, at the back of the queue.
- An outage doesn't extend a deadline, but a turn that never got to open isn't missed. It opens late
  if it has days left, and otherwise shifts.
- A quilt's day never goes back, even if the clock does. So a clock that was wrongly set ahead can't
  be undone.
- Requests, history and the list of tiles show what has been saved. While midnight's change can't
  be, as on a full disk, they're out of date. The canvas and the forecast go by the clock, but a
  turn's canvas is refused until the turn can be saved as open. Since that route may write, it
  doesn't answer HEAD.

Limits
- A quilt has at most 4,096 tiles, 256 to a side, 64 starting tiles and 5,000 artists. A tile is 3
  to 256 pixels square, a strip is under half of that, and a turn is booked for at most 60 days,
  with at most 14 review days.
- A quilt has at most 1,000 requests under way, and an artist 20 of them.
- `history_full` comes after a 400 for a bad region or free day, and before any other refusal.
- Free days are at most 366 days ahead, and those that are past are ignored.
- A curator has at most 100 quilts. A quilt's settings can't be changed, and neither quilts nor
  accounts can be deleted.
