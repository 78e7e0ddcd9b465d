# Notes

## Open questions
- May artists see the picture once it's complete? The spec says that no artist sees beyond the
  strips, and gives no end to that. So only the curator ever gets the picture, to publish as they
  like, and a curator can't draw in their own quilt.
- Do tiles that only touch at a corner adjoin? Here they don't: neighbors share an edge.
- What is a hole? Here it's an unclaimed tile with no path of unclaimed tiles to the picture's rim.
  So a tile on the rim is never one, and a booking inside a hole may split it in two.
- Should turns move so that a released tile doesn't become a hole? Here they don't, even one that
  hasn't opened and will close the ring. The hole is listed for the curator, and wins ties for the
  next booking. The alternative takes turns from other artists, all the way to the rim.
- May a distant booking hold up the picture? Here whoever gets the only starting tile for next year
  blocks everyone, until the curator withdraws that request. The alternative is to book only some
  weeks ahead, or to let an artist who can draw sooner take the tile over.
- Who gets a missed tile? Here it's whoever was waiting for it, even a later asker with distant
  days, and the turns that depended on it may then end `unfilled`. The alternative is to offer it
  first to those turns, where their regions allow.
- Should a withdrawn turn leave a trace? Here it doesn't, so an artist can open and withdraw turns
  all along the picture's edge, and see each one's strips, without the curator finding it later.
- Should a deadline be extended if the server was down or full? Here an open turn is still missed.
- Should there be a way to undo a clock that was wrongly set ahead? Here a quilt that has reached
  that day stays on it until the calendar catches up, and ignores all earlier free days.
- Who may join and curate? Here anyone may, and may add any account as an artist without asking.
  Nothing is deleted, so one stranger's 100 quilts can come to 80 GB of tiles and over 1 GB of
  memory. A server that the public can reach needs invitations or smaller quotas.

## Rules that must always hold
1. Tiles that share an edge are never being drawn at the same time.
2. Apart from starting tiles, a turn opens only beside a finished tile.
3. No artist gets two adjoining tiles.
4. No artist sees beyond the border strips of finished neighbors.
5. No booking encloses an unclaimed hole.
6. Nobody is booked outside the region and the free days that they gave, or once they've left.
7. A missed deadline releases its tile and shifts the turns that depended on it, and finished work
   is never lost.

## Other rules
Booking
- A turn takes `turn_days` consecutive free days, and its deadline is the midnight that ends the
  last of them, in the quilt's time zone.
- The oldest request that can be booked goes first. It gets its earliest possible days. Between
  tiles that tie, it gets a hole, or else the nearest to a starting tile, then the top left one.
- A turn may be booked beside a tile that isn't finished yet, to begin after that tile's deadline.
- An artist has one turn at a time in a quilt. Quilts don't know of each other's turns.
- A turn is booked for today only in reply to its artist's own request or new free days. Anyone else
  is booked from tomorrow. Nothing is sent to artists, so they have to check their requests.
- Finishing early frees the rest of a turn's days, but doesn't move the turns already booked.
- A request is refused if no turn fits its free days, or if each of its tiles is finished, is the
  artist's or adjoins one of theirs. A waiting one that comes to that ends at midnight, `unfilled`.

Shifting
- A booked turn moves only if no neighbor would be finished in time, or its artist is no longer
  free. It's then first in line for the same tile, while those who were waiting are booked. If that
  fails, its request goes back to its old place in the queue, for any tile in its region.
- Withdrawing a request shifts turns as a missed deadline does, and leaves no history. Removing an
  artist withdraws their requests, and their finished tiles stay theirs.
- A released tile that's surrounded by claimed ones becomes a hole.
- An artist who missed a deadline may ask again, at the back of the queue.
- Deadlines pass while the server is down, but a turn that never got to open isn't missed. It opens
  late if it has days left, and otherwise shifts. A quilt's day never goes back, even if the clock
  does.
- Requests, history and the list of tiles show what has been saved. While midnight's change can't
  be, as on a full disk, they're out of date. The canvas and the forecast go by the clock.

Limits
- A quilt has at most 4,096 tiles, 256 to a side, 64 starting tiles and 5,000 artists. A tile is 3
  to 256 pixels square, a strip is under half of that, and a turn is at most 60 days.
- A quilt has at most 1,000 requests under way, and an artist 20 of them.
- Free days are at most 366 days ahead, and those that are past are ignored.
- A curator has at most 100 quilts. A quilt's settings can't be changed, and neither quilts nor
  accounts can be deleted.
