# Turns on a Pixel Quilt

An HTTP service that books artists' turns on the tiles of a shared picture, called a quilt. A
curator creates the quilt and picks its artists. Each artist asks for a tile, or any tile in a
region, and gives their free days. The service books turns that grow outward from finished work,
shows each artist just the border strips of finished neighbors, shifts turns when a deadline is
missed, and forecasts when the picture will be complete. A quilt can have the curator approve each
tile before anyone builds on it. NOTES.md has the finer rules.

## Running it

    stet build
    tmp/main

It listens on `HOST` (127.0.0.1) and `PORT` (8080), and keeps its data in the folder `DATA` (data).
Set `HOSTS` to the names that it's reached by, and `STET_MEMORY` (as in 2G) to the memory that it
may use, since each download of a picture holds up to 50 MB.

**Set `CURATORS` before the server is public,** or any stranger can fill it with quilts. It lists the
accounts that may create them, as in `CURATORS=cora,dora`, and names are matched as at login. Set it
once those accounts have joined, since anyone may still join and could take a name that's free. If
it's set but names nobody, the server refuses to start. Existing quilts keep their curators.

**Keep the server's clock right.** If it's wrongly set ahead, that can't be undone. Deadlines pass,
and a quilt that has reached the wrong day stays on it until the calendar catches up, ignoring all
earlier free days.

This example needs curl and jq:

```sh
api=http://127.0.0.1:8080
join() { curl -s $api/join -d "name=$1&password=a+long+password" | jq -r .token; }
as() { token=$1; shift; curl -s -H "Authorization: Bearer $token" "$@"; }
cora=$(join cora) ana=$(join ana) bia=$(join bia)

# Cora creates a quilt, and picks two artists.
quilt=$api/quilts/$(as $cora $api/quilts --json \
  '{"title":"Rio","columns":4,"rows":3,"starts":[{"x":1,"y":1}],"turn_days":1}' | jq -r .id)
as $cora -X PUT $quilt/artists/ana
as $cora -X PUT $quilt/artists/bia

# Ana draws the starting tile today, in plain black.
free="\"free_days\":[\"$(TZ=America/Sao_Paulo date +%F)\"]"
as $ana $quilt/requests --json '{"tile":{"x":1,"y":1},'$free'}'
{ echo 'P6 64 64 255'; head -c $((64 * 64 * 3)) /dev/zero; } > tile.ppm
as $ana -T tile.ppm $quilt/tiles/1/1

# Bia takes any tile on the right. She gets (2, 1), and a canvas with Ana's strip on its left.
as $bia $quilt/requests --json '{"region":{"x":2,"y":0,"columns":2,"rows":3},'$free'}'
as $bia $quilt/tiles/2/1/canvas > canvas.ppm

as $cora $quilt/forecast
as $cora $quilt/picture > picture.ppm
```

## Routes

`POST /join` and `POST /login` take a `name` and a `password`, and return a bearer `token`, which
`POST /logout` ends. A name can't be an email address, so it may have an @ only at its start. Below,
`…` is `/quilts/:id`, and tile (0, 0) is at the top left.

| Route | Who | What it does |
|-|-|-|
| `POST /quilts` | any account, or just `CURATORS` if that's set | Creates a quilt from `title`, `columns`, `rows` and `starts`. It may also have `turn_days` (3), `review_days` (0), `time_zone` (America/Sao_Paulo), and in pixels `tile_size` (64) and `strip_width` (4) |
| `GET /quilts` | any account | Lists the quilts that you're `curating` or `drawing` |
| `GET …` | both | Shows the quilt's settings |
| `GET …/artists` | curator | Lists the artists |
| `PUT …/artists/:name` | curator | Adds an artist |
| `DELETE …/artists/:name` | both | Removes an artist, or leaves |
| `POST …/requests` | artist | Asks for one turn, with a `tile` or a `region`, and `free_days` |
| `GET …/requests` | both | Lists the requests that are `waiting`, `booked`, `open` or `handed_in`, oldest first |
| `GET …/history` | both | Lists those that are `finished`, `missed`, `withdrawn`, `rejected` or `unfilled`, newest first |
| `GET …/requests/:id` | both | Shows a request's `status`, any `note`, and its `turn`: the tile, days, deadline and any `review_until` |
| `PUT …/requests/:id/free-days` | artist | Replaces its `free_days`, until its turn opens |
| `PUT …/requests/:id/last-day` | curator | Gives an `open` turn a later `last_day`, by at most 14 days in all |
| `DELETE …/requests/:id` | both | Withdraws it, and releases its tile. If its turn had opened, it stays in the history |
| `POST …/requests/:id/approve` | curator | Finishes a tile that's `handed_in`, for good |
| `POST …/requests/:id/send-back` | curator | Discards a tile that's `handed_in`, with a `note` of 1 to 500 characters |
| `GET …/tiles` | both | Lists the claimed tiles |
| `GET …/tiles/:x/:y/canvas` | artist | During your turn, gives a blank tile with the neighbors' strips around it |
| `PUT …/tiles/:x/:y` | artist | Hands in the tile, alone or on its canvas, which finishes it unless the quilt has reviews |
| `GET …/tiles/:x/:y` | curator | Gives a tile that's finished or `handed_in` |
| `GET …/picture` | curator | Gives the picture so far, with gray for what isn't drawn |
| `GET …/forecast` | curator | Gives the forecast |

Free days may be up to 366 days ahead, but a turn is booked only once its first day is within 28
days, or `turn_days` if that's more. Until then its request is `waiting`. A tile that's missed,
rejected or withdrawn goes to whoever can begin on it soonest.

When a turn moves, or its tile is passed on, the turns that depended on it keep their tiles and days
if a neighbor is still due in time. A turn that has to shift doesn't push aside one that needn't.

A booking may enclose the tiles of turns that are shifting, if all of them are booked again in the
same change. Otherwise no booking that would enclose an unclaimed tile is made.

**A shift never brings a turn forward.** Once a request has had a turn, it isn't booked to begin
sooner on any tile, even after `waiting`, and it ends `unfilled` if it has no later days. Its artist
can lift that by sending free days again, even the same ones.

A quilt may have up to 14 `review_days`, which follow each turn and end on its `review_until`. No
neighbor is drawn on them. A tile is then `handed_in` until the curator decides, and only the
curator sees it, alone and in the picture. If it's sent back before the deadline, its turn is `open`
again. After the deadline it's `rejected`, and its tile is released. **If the curator hasn't decided
by the end of `review_until`, it's approved,** even if the server was down.

The curator may give an `open` turn more days, which needn't be free days. Its deadline and any
review days then follow its new `last_day`, which can't be moved back. **Booked turns that are in
the way shift,** on neighboring tiles or the same artist's others, and so do those that are then
left with no neighbor in time. One that has no other days goes back to `waiting`, and may end `unfilled`.

**An artist who has 1,000 or more requests in a quilt's history that aren't `finished` can't ask
there again,** and gets 409 `history_full`, even after leaving and being added again. Their requests
that are under way go on as usual, and nothing ever leaves the history.

An artist sees and changes only their own requests. Pictures are binary PPM files (P6, 8 bits a
sample). If a list has a `next`, pass it as `?from=` to get more. An error has an `error` code and a
`message`.

The forecast counts the tiles that are `finished`, `handed_in`, `open`, `booked` and `unclaimed`. It
takes a turn's review days as part of the turn, and a turn that was given more days as due by its
new dates. Its `basis` says where its `complete_on` comes from:

- `complete`: the day that the last tile was finished.
- `bookings`: every tile is claimed, and this is the last turn's last day.
- `pace`: the tiles that are finished or due within 28 days of today, or one usual turn if that's
  more, set a pace, whose days are counted back in whole turns. Those days reach on to when each
  `open` or `handed_in` turn is due, and all that's due by then counts. The tiles that are unclaimed
  or due later are expected at that pace. The date is no sooner than the last booking, or than whole
  turns could reach every tile.
- `stalled`: nothing is finished or due within those days, so there's no date.

**A date that rests on few tiles can swing widely with one booking,** even by years. The reply's
`pace` says how many `tiles` it rests on.

It also lists any `holes`, and under `needs_new_artist` the tiles that nobody may take, because
every artist already has one beside them.

## What's proved, and what's tested

The numbers are those of the rules in NOTES.md. The proofs take the store and the other libraries at
their word, and cover calls that don't panic. A change that panics saves nothing.

### Proved

Of every schedule that the server can hold (src/board.stet and src/schedule.stet). "Today" is the
day that the schedule has reached, and keeping that up with the clock is only tested.

- Two tiles that share an edge never have open turns at once (1), and never have the same
  artist (3).
- No turn is open beside a tile that's `handed_in` (11). Two unfinished neighbors share no day,
  counting their review days.
- An open turn is on a starting tile or beside a finished one (2).
- A turn is never open before its first day or after its deadline (7), and never `handed_in` after
  its `review_until`. That no turn is booked for days that are past is only tested.
- No booking leaves an unclaimed tile as a new hole (5, in src/planner.stet and src/holes.stet). For
  a booking that encloses shifted turns' tiles, that's checked each time, once they're booked again,
  by a search that's proved to find every hole. A surrounded tile can still become a hole when its
  turn is released or shifted.
- No turn is booked or shifted to begin more than 28 days after today, or `turn_days` if that's
  more (10).
- An open turn stays open until its deadline, counting any days that it was given, unless it's
  handed in or withdrawn (13). No new day, booking or change to another turn alters it before then.
- A `handed_in` turn stays so until it's approved, sent back or withdrawn. If its review runs out
  first, it's finished as of its `review_until`.
- Sending a tile back opens its turn again if the deadline hasn't passed, and never otherwise.
  Opening it again changes no other turn, and nor does handing a tile in for review.
- An open turn's new last day is accepted if it's no earlier than its present one (14) and at most
  14 days after the one that it was booked with, and is refused otherwise. Nothing else about that
  turn changes, and nor do anyone's free days. A refusal changes nothing, and nor does giving the
  last day that it already has.

Of the stored data, for every route and job, including any that's added later (src/state.stet):

- A quilt's schedule is never removed and never goes back a day. It keeps the quilt's size, starting
  tiles, `turn_days` and `review_days`.
- A finished turn is never lost or altered (7, 12). That its pixels are kept isn't proved, but is
  checked on every change.
- Each unfinished turn belongs to a request that's under way, by the same artist, and is that
  request's only turn. The artist is still in the quilt (6).
- That turn lies in its request's region, and is booked for exactly `turn_days` of its free
  days (6). It gains days only once it has opened, and at most 14.

The last two are proved of a new server and of every change, so they don't vouch for data that an
earlier build saved.

Of who sees pixels (4 and 11, in src/access.stet and src/main.stet):

- Stored pixels are read in just two ways: as whole tiles, and as the strips for a canvas. A refused
  call reads none.
- Only a quilt's curator gets its whole tiles.
- Only the artist whose turn on a tile is open when they ask gets the strips around it.
- Each strip is exactly the `strip_width` rows or columns along the near edge of a finished neighbor
  in the same quilt. A tile that's only `handed_in` shows none.

### Checked on every change

These are in src/state.stet, and a change that breaks one is refused.

- A turn is handed in or finished only with its tile's pixels, which come from its artist and don't
  change. They're discarded if it's sent back or withdrawn, and never once it's finished (12).
- In a quilt with reviews, a tile is finished only after it's handed in, and only by the curator or
  by the end of its review.
- A turn that's been saved as open stays open or `handed_in`, or goes into the history with its tile
  and days (8). Its days don't change, except that an open turn's last day may move later.
- Only the curator gives a turn more days than it was booked for (14).
- With `CURATORS` set, nobody else creates a quilt (9). Reading that setting and matching its names
  are only tested.
- A quilt's settings and history never change, only the curator adds artists, and a curator doesn't
  draw.
- A live request's artist is in the quilt, and a schedule that has requests is due at its next
  midnight.
- The limits on how many quilts, artists and requests there are. An artist's 20 requests are counted
  only on their own changes.
- An artist whose history is full makes no new request.

Each new request is also checked to have an id of its own, which the proof of rule 6 relies on.

### Only tested

- That anyone does get booked, and that turns open on time. A planner that booked nobody would pass
  the proofs. Who gets which tile and days, who gets a released tile, which turns shift, who is then
  first in line, which tiles may be enclosed and which requests end are compared with a slow, plain
  model (src/model.tests) on random histories.
- That a `booked` turn moves only when it has to (16). On random histories in quilts of two rows,
  each turn stays if a neighbor ends up due in time and its artist has no tile beside it. In larger
  quilts, where the rule about holes can come first, there are just examples and the model.
- That only its artist's free days make a request's turn begin sooner (15), on random histories.
- That an artist has one turn at a time, even when one is given more days.
- That a turn is in the history if it opens and ends in one change, as it can when midnight's job is
  late, and that it's saved as open before its canvas is shown.
- That the approvals that a canvas relies on are saved before it's shown, so that no rejection from
  just before midnight can undo one (11).
- That only the curator sends a tile back, and that its request keeps the latest note.
- That a request is stored with the region and days that were sent, and is withdrawn only by its
  artist or the curator.
- That a route catches up with the clock before it changes a schedule, so a late tile, decision or
  last day is refused.
- That the `last_day` that's sent is the one that's given to the turn, and shows wherever it does.
- Which day it is. Deadlines are tried in every time zone at each change of its clocks until 2040,
  and on the server in seven zones, with a late job, and with a clock that's set back.
- That a canvas has every strip that it should, each in its place, and that a tile is stored as it
  was handed in.
- The forecast. For tiles drawn one straight after another it's exact, with any length of turn, and
  with reviews that take all their days. On random quilts, it counts every turn that's under way.
- Signing in, keeping quilts and artists' requests apart, simultaneous requests, crashes and disk
  faults.
- That data from before there were reviews still opens, as a quilt that has none.
- The largest quilt and queue, on the built server (test/largest.py, test/longest_queue.py,
  test/most_reviews.py, test/most_days.py and test/most_shifts.py), and the largest picture
  (slow/largest_picture.sh). A change that shifts most of 1,000 turns can take about a second, and
  other changes wait for it.
