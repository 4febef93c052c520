// The ways in which a run can leave a folder beside --out. The designer is told of each.
import io
import ./layout { Staging }

// The run fails with this. The folder may hold the earlier result, or what the designer has saved.
pub type Leftover =
  | kept(place: Text)
  | not_put_back(Staging, cause: io.Error)
  | not_removed(Staging, cause: io.Error)

// The run is already failing for another reason, and its new result hasn't been removed. `out` and
// `place` are paths to show.
pub type Warning =
  | draft_not_removed(cause: io.Error)
  | saved_work_kept(out: Text, place: Text)
  | not_discarded(out: Text, place: Text, cause: io.Error)
