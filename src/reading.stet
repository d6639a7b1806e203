// A reading is one pass through the pages of a view's matches. It only goes on while the pipes and
// the view are at the versions that its first page saw, so its pages are all of one moment.
import error
import ./network { Id }
import ./state { State }
import ./view { View }

// Where a reading has got to. The client keeps it, as `next`, so the server stores nothing.
pub data Bookmark { view: Id, view_version: Int, pipes_version: Int, last_pipe: Id }

const not_a_bookmark = "must be the `next` of an earlier page"

pub Bookmark is Shown {
  fn text(self) -> Text { "{@view}-{@view_version}-{@pipes_version}-{@last_pipe}" }
}

pub Bookmark is FromText {
  misfit = not_a_bookmark

  fn read(text: Str) -> Bookmark? {
    [view, view_version, pipes_version, last_pipe] = text.split('-').list() else return none
    Bookmark {
      view: try Id.of(view),
      view_version: try view_version.to_int(),
      pipes_version: try pipes_version.to_int(),
      last_pipe: try Id.of(last_pipe),
    }
  }
}

// This is the bookmark that a page of the view would give now, if it ended with this pipe.
pub fn bookmark_at(state: State, id: Id, saved: View, last_pipe: Id) -> Bookmark {
  Bookmark { view: id, view_version: saved.version, pipes_version: state.pipes_version, last_pipe }
}

// Refuses to go on from any bookmark but one that the view could give now.
pub fn check_bookmark(state: State, id: Text, saved: View, given: Bookmark) {
  claim succeeds
    == (given.view == id
      and given.view_version == saved.version
      and given.pipes_version == state.pipes_version
      and state.pipes.row(given.last_pipe) is not none)

  is_current = given.view_version == saved.version and given.pipes_version == state.pipes_version
  if given.view == id and not is_current {
    fail error.conflict(
      "a pipe or the view has changed, so start again from the first page",
      code: "stale_page",
    )
  }

  if given.view != id or not state.pipes.has(given.last_pipe) {
    fail error.with_field(error.bad_request(not_a_bookmark), "from")
  }
}
