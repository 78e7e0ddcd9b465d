// The stored data, and the rules that every change to it has to pass.
import server/saved_state { Tx }
import server/store
import ./grid { Grid, Tile }

pub type Title = Text where 1 <= it.char_count() <= 200

// These two are in pixels.
pub type TileSize = Int where 3 <= it <= 256
pub type StripWidth = Int where 1 <= it <= 127

// What a curator settles when they create a quilt. The four strips never cover a whole tile.
pub data Quilt {
  curator: Text,
  title: Title,
  grid: Grid,
  starts: List<Tile>,
  tile_size: TileSize,
  strip_width: StripWidth,
} where 2 * strip_width < tile_size

pub data QuiltIndexes { curator: store.Index<Text> }

pub QuiltIndexes is store.Indexes<Text, Quilt> {
  fn add_keys(edit self, _id: Text, quilt: Quilt) { @curator.add(quilt.curator) }
}

pub data Artist { name: Text }

pub data ArtistIndexes { member: store.Index<Text> }

pub ArtistIndexes is store.Indexes<(Text, Text), Artist> {
  fn add_keys(edit self, key: (Text, Text), _artist: Artist) { @member.add(key.1) }
}

// Every key begins with a quilt's id.
pub type State {
  pub quilts: store.Table<Text, Quilt, store.InMemory, QuiltIndexes> = store.Table(),

  // By quilt and member.
  pub artists: store.Table<(Text, Text), Artist, store.InMemory, ArtistIndexes> = store.Table(),
}

pub State is store.Tables

pub const database = saved_state.Database<State>.new()

fn State.is_curator(self, quilt_id: Str, member: Str) -> Bool {
  @quilts.get(quilt_id) is some(quilt) and quilt.curator == member
}

pub State is saved_state.Stored {
  keeps_members = true

  fn rules(before: State, after: State, edit tx: Tx) {
    // A new table won't compile until it's listed here.
    State { quilts, artists } = after

    tx.guard_rule("a quilt's settings never change", quilts.all_old_rows(before.quilts, _ => false))

    is_creator =
      quilts.all_new_values(before.quilts, quilt => quilt.curator, id => id == tx.user_id)
    tx.guard_rule("a quilt's curator is the member who created it", is_creator)

    tx.guard_rule(
      "a curator has at most 100 quilts",
      quilts.count_by(it => it.curator, tx.user_id) <= 100,
      message: "You have too many quilts.",
    )

    is_picked = artists.all_changes(before.artists, ((quilt_id, member), _, artist) => {
      after.is_curator(quilt_id, tx.user_id) or (artist is none and member == tx.user_id)
    })

    tx.guard_rule("only the curator picks the artists, though any of them may leave", is_picked)

    tx.guard_rule(
      "a curator doesn't draw",
      artists.all_changes(
        before.artists,
        ((quilt_id, member), _, _) => not after.is_curator(quilt_id, member),
      ),
      message: "The curator sees the whole picture, and so can't be one of its artists.",
    )

    tx.guard_rule(
      "a quilt has at most 5,000 artists",
      artists.all_changes(
        before.artists,
        ((quilt_id, _), _, _) => artists.count_under(quilt_id) <= 5_000,
      ),
      message: "This quilt has too many artists.",
    )
  }
}
