# Turns on a Pixel Quilt

This HTTP service helps an art collective draw one huge picture, called a quilt, a tile at a time.
Each artist sees only the border strips of the finished tiles around theirs, so neighboring tiles
have to be drawn one after another for their edges to join.

A curator creates the quilt and picks its artists. The artists say which tiles they'd like and which
days they're free. The service books turns that grow outward from finished work, shifts them when a
deadline is missed, and forecasts when the picture will be complete.

## Running it

Build the server and start it:

    stet build
    tmp/main

These environment variables set it up:

| Variable | Default | What it sets |
|-|-|-|
| `HOST`, `PORT` | 127.0.0.1, 8080 | Where it listens |
| `DATA` | data | The folder that it keeps its data in |
| `HOSTS` | | The names that it's reached by |
| `CURATORS` | any account | The accounts that may create quilts, as in `cora,dora` |
| `STET_MEMORY` | | The memory that it may use, as in `2G`. Each download of a picture holds up to 50 MB |

**Set `CURATORS` before the server is public,** or any stranger can fill it with quilts. Set it once
those accounts have joined, since anyone may still join and could take a name that's free. Its names
are matched as at login, and if it's set but names nobody, the server refuses to start. Existing
quilts keep their curators.

**Keep the server's clock right.** If it's wrongly set ahead, that can't be undone. Deadlines pass,
and a quilt that has reached the wrong day stays on it until the calendar catches up, ignoring all
earlier free days.

### An example

With a new server running, paste this into another shell. It needs curl 7.82 or later, and jq.

```sh
api=http://127.0.0.1:8080
join() { curl -s $api/join -d "name=$1&password=a+long+password" | jq -r .token; }
as() { token=$1; shift; curl -s -H "Authorization: Bearer $token" "$@"; }
cora=$(join cora) ana=$(join ana) bia=$(join bia)

# Cora creates a quilt, and picks two artists.
quilt=$api/quilts/$(as $cora $api/quilts --json \
  '{"title":"Rio","columns":4,"rows":3,"starts":[{"x":1,"y":1}],"turn_days":1}' | jq -r .id)
as $cora -X PUT $quilt/artists/ana
as $cora -X PUT $quilt/artists/bia

# Ana asks for the starting tile today, and hands it in, in plain black.
free="\"free_days\":[\"$(TZ=America/Sao_Paulo date +%F)\"]"
as $ana $quilt/requests --json '{"tile":{"x":1,"y":1},'$free'}' | jq -c '[.status, .turn.tile]'
{ echo 'P6 64 64 255'; head -c $((64 * 64 * 3)) /dev/zero; } > tile.ppm
as $ana -T tile.ppm $quilt/tiles/1/1

# Bia asks for any tile on the right. Her canvas has Ana's strip on its left.
as $bia $quilt/requests --json '{"region":{"x":2,"y":0,"columns":2,"rows":3},'$free'}' |
  jq -c '[.status, .turn.tile]'
as $bia $quilt/tiles/2/1/canvas > canvas.ppm

# Cora looks at the forecast, and at the picture so far.
as $cora $quilt/forecast | jq -c '{basis, finished, open, unclaimed}'
as $cora $quilt/picture > picture.ppm
```

It saves canvas.ppm and picture.ppm, and prints:

```
["open",{"x":1,"y":1}]
["open",{"x":2,"y":1}]
{"basis":"pace","finished":1,"open":1,"unclaimed":10}
```

## How a quilt gets drawn

These are the main rules, in the order that you meet them. NOTES.md has the finer ones.

### Everyone joins

Anyone may join, with a `name` and a `password`. A name can't be an email address, so it may have an
@ only at its start. Joining or logging in returns a `token`, which you send as a bearer token until
you log out.

### The curator creates a quilt

A quilt needs a `title`, its number of `columns` and `rows`, and `starts`, which lists the tiles
that the picture grows from. Tile (0, 0) is at the top left, and two tiles are neighbors if they
share an edge, and not just a corner. The other settings are optional, and none can be changed
later.

| Setting | Default | What it is |
|-|-|-|
| `turn_days` | 3 | The days that an artist has for a tile |
| `review_days` | 0 | The days that the curator has after each turn to review its tile |
| `time_zone` | America/Sao_Paulo | Where the quilt's days begin and end |
| `tile_size` | 64 | A tile's width and height, in pixels |
| `strip_width` | 4 | How many pixels of a finished neighbor an artist sees |

The curator then adds artists by name, who needn't be asked. Only the curator sees the picture, even
when it's complete, so a curator can't draw in their own quilt.

### An artist asks for a tile

A request names one `tile`, or a `region` in which any tile will do, and lists the artist's
`free_days`. It's `waiting` until a turn is found for it, and then `booked` for `turn_days`
consecutive free days. The oldest request that can be booked goes first, and gets its earliest
possible days. An artist sees and changes only their own requests.

A turn has to be on a starting tile, or beside a tile that's finished or is due before it begins.
Neighbors are never drawn at the same time or by the same artist, and no booking encloses an
unclaimed tile. A turn is booked only once its first day is within 28 days, or `turn_days` if that's
more. A waiting request that runs out of days or tiles ends as `unfilled`.

**Nothing is sent to artists,** so they have to check their requests to learn of their turns.

### The artist draws

On its first day the turn is `open`, and its artist can download a canvas, which is a blank tile
with the strips of its finished neighbors around it. They hand in the tile, alone or on that canvas,
before the midnight that ends the turn's last day. Unless the quilt has reviews, it's then
`finished`. All pictures are binary PPM files (P6, 8 bits a sample).

### The curator reviews

In a quilt that has `review_days`, those follow each turn and end on its `review_until`. No neighbor
is drawn on them. A tile is `handed_in` until the curator decides, and only the curator sees it,
alone and in the picture.

Approving a tile finishes it for good. Sending it back, with a `note`, discards its pixels. Its turn
is then `open` again if the deadline hasn't passed, and otherwise it ends as `rejected`. **If the
curator hasn't decided by the end of `review_until`, the tile is approved,** even if the server was
down.

### Plans change

- An open turn that isn't handed in by its deadline ends as `missed`.
- A request can be `withdrawn` by its artist or the curator. All of an artist's requests are
  withdrawn when they leave or are removed.
- An artist can send new free days until their turn opens. It shifts if they're no longer free then.
- The curator can give an `open` turn more days, which needn't be free days. Its deadline and any
  review days then follow its new `last_day`, which can't be moved back. **Booked turns that are in
  the way shift,** on neighboring tiles or the same artist's others.

A tile that's missed, rejected or withdrawn is released, and goes to whoever can begin on it
soonest. The turns that depended on a released or shifted one keep their tiles and days if a
neighbor is still due in time, and otherwise they shift too. A turn that has to shift doesn't push
aside one that needn't. If it has no other days, it goes back to `waiting`, and may end `unfilled`.

**A shift never brings a turn forward.** Once a request has had a turn, it isn't booked to begin
sooner on any tile, even after `waiting`, and it ends `unfilled` if it has no later days. Its artist
can lift that by sending free days again, even the same ones.

### The curator follows the work

A request that has ended goes into the quilt's history, unless it was withdrawn before its turn
opened. The history is ordered by when each request was made, newest first, and not by when it
ended. **So a turn that has just been missed may be far from the top.**

The forecast counts the tiles that are `finished`, `handed_in`, `open`, `booked` and `unclaimed`. It
lists any `holes`, which are unclaimed tiles that are enclosed. Under `needs_new_artist` it lists
the tiles that nobody may take, because every artist already has one beside them.

Its `complete_on` is the day that the picture should be complete. That takes a turn's review days as
part of the turn, and a turn that was given more days as due by its new dates. Its `basis` says
where the date comes from:

- With `complete`, it's the day that the last tile was finished.
- With `bookings`, every tile is claimed, and it's the last turn's last day.
- With `pace`, the tiles that are finished or due within 28 days of today, or one usual turn if
  that's more, set a pace, whose days are counted back in whole turns. Those days reach on to when
  each `open` or `handed_in` turn is due, and all that's due by then counts. The tiles that are
  unclaimed or due later are expected at that pace. The date is no sooner than the last booking, or
  than whole turns could reach every tile.
- With `stalled`, nothing is finished or due within those days, so there's no date.

**A date that rests on few tiles can swing widely with one booking,** even by years. The reply's
`pace` says how many `tiles` it rests on.

## Routes

Here `…` stands for `/quilts/:id`, and "both" for that quilt's curator and its artists. If a list
has a `next`, pass it as `?from=` to get more. An error has an `error` code and a `message`.

| Route | Who | What it does |
|-|-|-|
| `POST /join`, `POST /login` | anyone | Returns a `token` |
| `POST /logout` | any account | Ends the token that it's sent with |
| `POST /quilts` | any account, or just `CURATORS` | Creates a quilt |
| `GET /quilts` | any account | Lists the quilts that you're `curating` or `drawing` |
| `GET …` | both | Shows the quilt's settings |
| `GET …/artists` | curator | Lists the artists |
| `PUT …/artists/:name` | curator | Adds an artist |
| `DELETE …/artists/:name` | both | Removes an artist, or leaves |
| `POST …/requests` | artist | Asks for one turn |
| `GET …/requests` | both | Lists the requests that are `waiting`, `booked`, `open` or `handed_in`, oldest first |
| `GET …/requests/:id` | both | Shows a request's `status`, any `note`, and its `turn`: the tile, days, deadline and any `review_until` |
| `GET …/tiles` | both | Lists the claimed tiles |
| `GET …/tiles/:x/:y/canvas` | artist | Gives the canvas for your open turn |
| `PUT …/tiles/:x/:y` | artist | Hands in the tile |
| `GET …/tiles/:x/:y` | curator | Gives a tile that's finished or `handed_in` |
| `POST …/requests/:id/approve` | curator | Finishes a tile that's `handed_in` |
| `POST …/requests/:id/send-back` | curator | Discards a tile that's `handed_in`, with a `note` |
| `PUT …/requests/:id/free-days` | artist | Replaces a request's `free_days` |
| `PUT …/requests/:id/last-day` | curator | Gives an `open` turn a later `last_day` |
| `DELETE …/requests/:id` | both | Withdraws a request |
| `GET …/history` | both | Lists the requests that are `finished`, `missed`, `withdrawn`, `rejected` or `unfilled` |
| `GET …/forecast` | curator | Gives the forecast |
| `GET …/picture` | curator | Gives the picture so far, with gray for what isn't drawn |

## Limits

- A curator has at most 100 quilts. Neither quilts nor accounts can be deleted.
- A quilt has at most 4,096 tiles, 256 to a side, 64 starting tiles and 5,000 artists. A tile is 3
  to 256 pixels square, and a strip is under half of that.
- A turn is booked for at most 60 days, with at most 14 review days. The curator can add at most 14
  days to it in all. A note has 1 to 500 characters.
- Free days are at most 366 days ahead, and those that are past are ignored.
- A quilt has at most 1,000 requests under way, and an artist 20 of them.
- **An artist who has 1,000 or more requests in a quilt's history that aren't `finished` can't ask
  there again,** and gets 409 `history_full`, even after leaving and being added again. Their
  requests that are under way go on as usual, and nothing ever leaves the history.
- A change that shifts most of 1,000 turns can take over two seconds, and other changes wait for it.
  The slowest shift in test/most_shifts.py has been measured at 2.1 and 2.3 seconds.

## What's proved, and what's tested

A proof covers every input, and a test just those that it tries. `stet prove` checks the proofs, and
`stet test --scripts` runs the tests. The proofs take the store and the other libraries at their
word, and cover calls that don't panic. A change that panics saves nothing.

### Proved

These hold of every schedule that the server can have (src/board.stet and src/schedule.stet).
"Today" is the day that the schedule has reached, and keeping that up with the clock is only tested.

- Neighboring tiles never have open turns at once, and never have the same artist.
- No turn is open beside a tile that's `handed_in`. Two unfinished neighbors share no day, counting
  their review days.
- An open turn is on a starting tile or beside a finished one.
- A turn is never open before its first day or after its deadline, and never `handed_in` after its
  `review_until`. That no turn is booked for days that are past is only tested.
- No booking leaves an unclaimed tile as a new hole (src/planner.stet and src/holes.stet). A booking
  may enclose the tiles of turns that are shifting if they're all booked again at once, and then
  this is checked on every call, by a search that's proved to find every hole (src/gates.stet). A
  surrounded tile can still become a hole when its turn is released or shifted.
- No turn is booked or shifted to begin more than 28 days after today, or `turn_days` if that's
  more.
- An open turn stays open until its deadline, counting any days that it was given, unless it's
  handed in or withdrawn. No new day, booking or change to another turn alters it before then.
- A `handed_in` turn stays so until it's approved, sent back or withdrawn. If its review runs out
  first, it's finished as of its `review_until`.
- Sending a tile back opens its turn again if the deadline hasn't passed, and never otherwise.
  Opening it again changes no other turn, and nor does handing a tile in for review.
- An open turn's new last day is accepted if it's no earlier than its present one and at most 14
  days after the one that it was booked with, and is refused otherwise. Nothing else about that turn
  changes, and nor do anyone's free days. A refusal changes nothing, and nor does giving the last
  day that it already has.

These hold of the stored data, for every route and job, including any that's added later
(src/rules.stet):

- A quilt's schedule is never removed and never goes back a day. It keeps the quilt's size, starting
  tiles, `turn_days` and `review_days`.
- A finished turn is never lost or altered. That its pixels are kept isn't proved, but is checked on
  every change.
- Each unfinished turn belongs to a request that's under way, by the same artist, and is that
  request's only turn. The artist is still in the quilt.
- That turn lies in its request's region, and is booked for exactly `turn_days` of its free days. It
  gains days only once it has opened, and at most 14.

The last two are proved of a new server and of every change, so they don't vouch for data that an
earlier build saved. They rely on each new request having an id of its own, which is checked when
it's made.

These hold of who sees pixels (src/access.stet and src/main.stet):

- Stored pixels are read in just two ways: as whole tiles, and as the strips for a canvas. A refused
  call reads none.
- Only a quilt's curator gets its whole tiles.
- Only the artist whose turn on a tile is open when they ask gets the strips around it.
- Each strip is exactly the `strip_width` rows or columns along the near edge of a finished neighbor
  in the same quilt. A tile that's only `handed_in` shows none.

### Checked on every change

The server refuses any change to its data that breaks one of these (src/rules.stet).

- A turn is handed in or finished only with its tile's pixels, which come from its artist and don't
  change. They're discarded if it's sent back or withdrawn, and never once it's finished.
- In a quilt with reviews, a tile is finished only after it's handed in, and only by the curator or
  by the end of its review.
- A turn that's been saved as open stays open or `handed_in`, or goes into the history with its tile
  and days. Its days don't change, except that an open turn's last day may move later.
- Only the curator gives a turn more days than it was booked for.
- With `CURATORS` set, nobody else creates a quilt. Reading that setting and matching its names are
  only tested.
- A quilt's settings and history never change, only the curator adds artists, and a curator doesn't
  draw.
- The artist of a request that's under way is in the quilt, and a quilt that has such requests is
  due to be looked at again at its next midnight.
- The numbers of quilts, artists and requests stay within their limits. An artist's 20 requests are
  counted only on their own changes.
- An artist whose history is full makes no new request.

### Only tested

- Requests do get booked, and turns open on time. A planner that booked nobody would pass the
  proofs.
- The right requests get the right tiles and days, shift and end. That's compared with a slow, plain
  model (src/model.tests) on random histories. The model finds the turns that can stay by the same
  steps as the program, so it wouldn't show a mistake in those steps.
- A `booked` turn moves only when it has to. On random histories in quilts of two rows, each turn
  stays if a neighbor ends up due in time and its artist has no tile beside it. In larger quilts,
  where avoiding a hole can come first, there are just examples and the model.
- Only its artist's free days make a request's turn begin sooner. That's tried on random histories.
- An artist has one turn at a time, even when one is given more days.
- A turn is in the history if it opens and ends in one change, as it can when midnight's job is
  late, and it's saved as open before its canvas is shown.
- The approvals that a canvas relies on are saved before it's shown, so that no rejection from just
  before midnight can undo one.
- Only the curator sends a tile back, and its request keeps the latest note.
- A request is stored with the region and days that were sent, and is withdrawn only by its artist
  or the curator.
- A route catches up with the clock before it changes a schedule, so a late tile, decision or last
  day is refused.
- The `last_day` that's sent is the one that's given to the turn, and shows wherever the turn does.
- The server knows which day it is. Deadlines are tried in every time zone at each change of its
  clocks until 2040, and on the server in seven zones, with a late job, and with a clock that's set
  back.
- A canvas has every strip that it should, each in its place, and a tile is stored as it was handed
  in.
- The forecast is exact for tiles drawn one straight after another, with any length of turn, and
  with reviews that take all their days. On random quilts, it counts every turn that's under way.
- Signing in works, quilts and artists' requests are kept apart, and the data stays right through
  simultaneous requests, crashes and disk faults.
- Data from before there were reviews still opens, as a quilt that has none.
- The built server handles the largest quilt and queue (the scripts in test/), and the largest
  picture (slow/largest_picture.sh).
