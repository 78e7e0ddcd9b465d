// Who may do what. Handlers don't test the caller themselves.
import error
import server/http
import ./state { Quilt, State }

// The curator of a quilt, or one of its artists.
pub check Viewer { pub readonly quilt_id: Text, pub readonly quilt: Quilt, id: Text }

// To an outsider, the quilt doesn't exist.
pub fn viewer_for(state: State, caller: http.SignedIn<Text>, quilt_id: Str) -> Viewer {
  claim if succeeds {
    result.id == caller.id and state.quilts.row(result.quilt_id) == result.quilt
  }

  viewer = Viewer { quilt_id, quilt: error.found(state.quilts.get(quilt_id)), id: caller.id }
  if not viewer.is_curator() and not state.artists.has((quilt_id, caller.id)) {
    fail error.not_found()
  }

  viewer
}

fn Viewer.is_curator(self) -> Bool { @id == @quilt.curator }

pub fn Viewer.must_curate(self) {
  if not @is_curator() {
    fail error.forbidden("only the curator may do that", code: "curator_only")
  }
}

// Returns the viewer's id.
pub fn Viewer.as_artist(self) -> Text {
  if @is_curator() {
    fail error.forbidden("only an artist may do that", code: "artist_only")
  }

  @id
}

// An artist's affairs are their own and the curator's.
pub fn Viewer.may_manage(self, artist: Str) -> Bool { @is_curator() or @id == artist }
