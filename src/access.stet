// Who may do what. Handlers don't test the caller themselves.
import error
import server/http
import ./state { Quilt, State }

// Someone who belongs to a quilt.
pub check Viewer { pub readonly quilt_id: Text, pub readonly quilt: Quilt }

// To an outsider, the quilt doesn't exist.
pub fn viewer_for(state: State, caller: http.SignedIn<Text>, quilt_id: Str) -> Viewer {
  quilt = error.found(state.quilts.get(quilt_id))
  if quilt.curator != caller.id { fail error.not_found() }
  Viewer { quilt_id, quilt }
}
