// Searches that look at every pipe, a page at a time.
import server/http
import ./pipe { Pipe }
import ./state { State }

pub type PipeCount = Int where 1 <= it <= 10_000

// `limit` counts the pipes that are looked at, whether or not anything is found on them.
pub data Scan { from: Text = "", limit: PipeCount = 10_000 }
pub Scan is http.Query

// A page also ends after this much work, so that densely surveyed pipes can't make it slow or huge.
const work_per_page = 100_000

// Visits a page of pipes, oldest first, and returns the cursor for the next page if there is one.
// A pipe's work is `work_per_pipe`, and one more for each value that it holds.
pub fn visit(state: State, scan: Scan, work_per_pipe: Int, f: fn(Text, Pipe)) -> Text? {
  var visited = 0, work = 0, last_id = ""
  for row in state.pipes.all().after(scan.from) {
    if visited == scan.limit or work >= work_per_page { return last_id }
    (id, each) = (row.key(), row.value())
    f(id, each)
    visited += 1
    work += work_per_pipe + each.survey.value_count()
    last_id = id
  }

  none
}
