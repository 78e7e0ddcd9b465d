// The routes for a quilt's artists. The curator picks them, since with open entry one person could
// get adjoining tiles under two names.
import error
import json { Json }
import server/http { Request, Response, SignedIn }
import server/verbs { Verbs }
import ./access
import ./state { Artist, database }
import ./timekeeper

pub fn add_routes(edit router: http.Router<Text>) {
  router.read("GET /quilts/:quilt_id/artists", list)
  router.write("PUT /quilts/:quilt_id/artists/:name", add)
  router.write("DELETE /quilts/:quilt_id/artists/:name", remove)
}

data ArtistList is Json { artists: List<Text> }

fn list(caller: SignedIn<Text>, request: Request, quilt_id: Str) -> ArtistList {
  database.read(request, state => {
    access.viewer_for(state, caller, quilt_id).must_curate()
    names = state.artists.all().under(quilt_id).values().map(artist => artist.name)
    ArtistList { artists: names.sorted() }
  })
}

fn add(caller: SignedIn<Text>, request: Request, quilt_id: Str, name: Str) -> Response {
  database.write(request, caller, (state, tx) => {
    access.viewer_for(state, caller, quilt_id).must_curate()
    member = error.found(tx.members.by_name(name))
    state.artists.put((quilt_id, member.id), Artist { name: member.name })
    http.empty(204)
  })
}

// The artist's requests are withdrawn, and their finished tiles stay.
fn remove(caller: SignedIn<Text>, request: Request, quilt_id: Str, name: Str) -> Response {
  database.write(request, caller, (state, tx) => {
    viewer = access.viewer_for(state, caller, quilt_id)
    member = error.found(tx.members.by_name(name))
    if not viewer.may_manage(member.id) or not state.artists.has((quilt_id, member.id)) {
      fail error.not_found()
    }

    state.artists.remove((quilt_id, member.id))
    timekeeper.change(edit state, quilt_id, tx.now, (_, schedule) => {
      theirs = schedule.requests.filter(live => live.artist == member.id)
      schedule.withdraw(theirs.map(live => live.id))
    })

    http.empty(204)
  })
}
