# Notes

## Rules that must always hold
- Tiles that share an edge are never being drawn at the same time, and no turn is open beside a tile
  that's `handed_in`.
- Apart from starting tiles, a turn opens only beside a finished tile.
- No artist gets two adjoining tiles.
- No artist sees beyond the border strips of finished neighbors, or any strip of a tile that's still
  to be approved.
- No booking leaves an unclaimed tile enclosed that wasn't before.
- Nobody is booked outside the region and the free days that they gave, or once they've left. Only
  the days that the curator adds to an open turn needn't be free.
- No new booking begins more than 28 days ahead, or `turn_days` if that's more.
- A booked turn moves only when it has to.
- Once a request has had a turn, only its artist's new free days can make it begin sooner.
- An open turn's deadline never moves earlier, and only the curator moves it later. The turn then
  isn't missed before its new deadline.
- A missed deadline releases its tile and shifts the turns that are left with no neighbor in time.
- Every turn that opens is still open, is `handed_in` or is in the history.
- A finished tile is never lost or changed, and its pixels are the ones last handed in.
- With `CURATORS` set, nobody else creates a quilt.

## Other rules
These are the ones that SPEC.md and README.md don't give.

Booking
- Between tiles on which it could begin equally soon, a request gets a hole, or else the nearest to
  a starting tile, then the top left one.
- A turn is booked for today only in reply to its artist's own request or new free days. Anyone else
  is booked from tomorrow.
- A request whose days are all too distant is `waiting`, even if it was shifted. It holds no tile,
  keeps its place in the queue, and can be booked from the midnight that brings them within reach.
- Review days needn't be free days. Between neighbors they count as part of the turn, so a turn that
  depends on another begins after that one's review days.
- An artist has one turn at a time in each quilt, not counting review days.
- Finishing early frees the rest of a turn's days and review days, but doesn't move the turns
  already booked.
- A request is refused if no turn fits its free days, or if each of its tiles is finished, is the
  artist's or adjoins one of theirs. A waiting one that comes to that ends at midnight.
- An artist who missed a deadline or was rejected may ask again, at the back of the queue. One who
  has left keeps their finished tiles, and so can't have those beside them if they come back.

Reviews and more days
- A `handed_in` request keeps its tile and all its days, though others may still ask for that tile.
  Its artist can't see its canvas, hand it in again or change its free days. Withdrawing it discards
  its pixels.
- Approving finishes the tile that day. If its review runs out, it's approved as of `review_until`,
  before anything is shifted, booked or opened.
- A request shows the latest `note` that it was sent back with, and a turn its `review_until`,
  whatever becomes of them. Sending a tile back before its deadline moves nothing else.
- More days may be given more than once, and giving the last day that a turn already has changes
  nothing. They count as that turn's own everywhere, but its request's `free_days` don't change.
- A booked turn is in the way of more days if it's on a neighboring tile and would share a drawing
  or review day, or if it's the same artist's and would share a drawing day. It shifts at once, with
  no refusal or warning.

Shifting
- A booked turn loses its days only if no neighbor would be finished in time, its artist is no
  longer free, it's in the way of more days, or the server was down for all of them.
- Whether a neighbor is in time is judged after the change's own bookings, whoever has that tile by
  then. Those bookings go round the turns that stay. But a turn that would stay only if its neighbor
  gave up its tile, or its place in line, shifts.
- The rules against holes and adjoining tiles come first. So a turn also shifts if, with it in
  place, one of them would bar the bookings that give it a neighbor in time. Turns that would stay
  by the same bookings are tried together, so a hole that only one of them would leave can shift
  them all.
- Released tiles are offered before anything else is booked, once each, by row from the top and then
  from the left. Those who were waiting and those who have just been shifted may take one, under all
  the booking rules. If several can begin equally soon, one who was waiting wins, and then the
  oldest. A tile that nobody can take is an ordinary unclaimed tile.
- A shifted turn's tile isn't offered in that way. Unless it took a released tile, that turn is
  first in line for its own, while those who were waiting are booked. If that fails, its request
  goes back to its old place in the queue, for any tile in its region.
- Free days that leave a booked turn where it is don't let a later shift bring it forward, since its
  artist still has that turn. Nor do free days that are refused.

Holes
- A hole is an unclaimed tile with no path of unclaimed tiles to the picture's rim. So a tile on the
  rim is never one, and a booking inside a hole may split it in two. A surrounded tile becomes one
  if it's released or its turn shifts, and it isn't booked again. No turn moves to prevent that.
- A booking may enclose tiles that shifted turns have lost in the same change, and no others. So a
  shifted turn may not close in a tile that no shifting turn had, even one that was a hole before.
  The enclosed tiles are booked at once, each by the turn that had it if it can, and otherwise by
  the first request that can. If any is left unclaimed, none of those bookings is made, and the next
  candidate is tried.

Refusals
- An account that `CURATORS` leaves out gets 403 `not_a_curator`, even if its quilt is invalid too.
- A new request gets 400 for a bad region or free day, then 409 `history_full`, and then any other
  refusal.
- Approving, sending back and giving more days refuse in this order: 403 `curator_only`, 404 for an
  unknown request, 409 `not_handed_in` or `not_open`, and then 400 for a bad `note` or `last_day`.

The server
- `CURATORS` names nobody if it's empty, or has just commas and spaces. A name that has no account
  doesn't stop the server, and counts once someone joins by it. A name with a comma can't be listed.
- An outage doesn't extend a deadline, but a turn that never got to open isn't missed. It opens late
  if it has days left, and otherwise shifts.
- Requests, history and the list of tiles show what has been saved. While midnight's change can't
  be, as on a full disk, they're out of date. The canvas and the forecast go by the clock, but a
  turn's canvas is refused until the turn can be saved as open. Since that route may write, it
  doesn't answer HEAD.
- In data from an earlier build, a turn may be booked more than 28 days ahead, and stays booked. A
  `waiting` request there has no record of any turn that it had, so it may get any of its free days.
