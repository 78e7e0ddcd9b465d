// The stored data. Every change to it has to pass the rules in rules.stet.
part rules

import tzdata
import zone { Zone }
import server/private_rows { Private }
import server/saved_state { Tx }
import server/store
import ./access
import ./bitmap { Bitmap }
import ./board { Board, Layout, Turn }
import ./calendar
import ./grid { Tile }
import ./schedule { Ended, Schedule }

// An artist who has this many unfinished requests in a quilt's history can't ask there again.
const max_unfinished_in_history = 1_000

pub type Title = Text where 1 <= it.char_count() <= 200

// These two are in pixels.
pub type TileSize = Int where 3 <= it <= 256
pub type StripWidth = Int where 1 <= it <= 127

// What a curator settles when they create a quilt. The four strips never cover a whole tile.
pub data Quilt {
  curator: Text,
  title: Title,
  layout: Layout,
  time_zone: Text,
  tile_size: TileSize,
  strip_width: StripWidth,
} where 2 * strip_width < tile_size

pub fn Quilt.zone(self) -> Zone {
  tzdata.load(@time_zone) else panic("a time zone is checked before it's stored")
}

pub data QuiltIndexes { curator: store.Index<Text> }

pub QuiltIndexes is store.Indexes<Text, Quilt> {
  fn add_keys(edit self, _id: Text, quilt: Quilt) { @curator.add(quilt.curator) }
}

pub data Artist { name: Text }

pub data ArtistIndexes { member: store.Index<Text> }

pub ArtistIndexes is store.Indexes<(Text, Text), Artist> {
  fn add_keys(edit self, key: (Text, Text), _artist: Artist) { @member.add(key.1) }
}

// `midnight` is when the schedule's day ends, or none if it has no requests to look after.
pub data StoredSchedule { schedule: Schedule, midnight: Moment? }

pub data ScheduleIndexes { midnight: store.Due }

pub ScheduleIndexes is store.Indexes<Text, StoredSchedule> {
  fn add_keys(edit self, _id: Text, stored: StoredSchedule) { @midnight.add(stored.midnight) }
}

// `unfinished` is by quilt and artist.
pub data HistoryIndexes { unfinished: store.Index<(Text, Text)> }

pub HistoryIndexes is store.Indexes<(Text, Text), Ended> {
  fn add_keys(edit self, key: (Text, Text), ended: Ended) {
    if ended.outcome is not :finished(_, _) { @unfinished.add((key.0, ended.request.artist)) }
  }
}

// Every key begins with a quilt's id.
pub type State {
  pub quilts: store.Table<Text, Quilt, store.InMemory, QuiltIndexes> = store.Table(),

  // By quilt and member.
  pub artists: store.Table<(Text, Text), Artist, store.InMemory, ArtistIndexes> = store.Table(),

  // A schedule is one row, so that what's proved of a Board holds of what's stored.
  pub schedules: store.Table<Text, StoredSchedule, store.InMemory, ScheduleIndexes> = store.Table(),

  // By quilt and request.
  pub history: store.Table<(Text, Text), Ended, store.InMemory, HistoryIndexes> = store.Table(),

  // The tiles that are handed in or finished, by quilt, y and x. Only access.stet can look inside
  // them.
  pub artwork: store.Table<(Text, Int, Int), Private<Bitmap>, store.OnDisk> = store.Table(),
}

pub State is store.Tables

pub const database = saved_state.Database<State>.new()

pub fn State.quilt(self, id: Str) -> Quilt {
  @quilts.get(id) else panic("quilts are never removed")
}

pub fn State.schedule(self, quilt_id: Str) -> Schedule {
  @schedules.get(quilt_id)?.schedule else panic("every quilt has a schedule")
}

pub fn State.add_to_history(edit self, quilt_id: Str, ended: [Ended]) {
  claim identical(self, State { ..old self, history: @history })

  for entry in ended { @history.insert((quilt_id, entry.request.id), entry) }
}

// Finished requests don't count, since a quilt has only so many tiles.
pub fn State.is_history_full(self, quilt_id: Str, artist: Str) -> Bool {
  @history.count_by(it => it.unfinished, (quilt_id, artist)) >= max_unfinished_in_history
}

fn artwork_key(quilt_id: Str, tile: Tile) -> (Text, Int, Int) { (quilt_id, tile.y, tile.x) }

pub fn State.pixels(self, quilt_id: Str, tile: Tile) -> Private<Bitmap>? {
  claim identical(result, @artwork.row((quilt_id, tile.y, tile.x)))

  @artwork.get(artwork_key(quilt_id, tile))
}

pub fn State.add_pixels(edit self, quilt_id: Str, tile: Tile, take pixels: Bitmap) {
  @artwork.insert(artwork_key(quilt_id, tile), Private(quilt_id, pixels))
}

pub fn State.discard_pixels(edit self, quilt_id: Str, tiles: [Tile]) {
  claim identical(self, State { ..old self, artwork: @artwork })

  for tile in tiles { @artwork.remove(artwork_key(quilt_id, tile)) }
}
