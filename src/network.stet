// Searches that look at every pipe, a page at a time.
import server/http
import ./pipe { Pipe }
import ./state { State }

pub type PipeCount = Int where 1 <= it <= 10_000

// Any other text would also sort among the pipes' ids, and so would skip some without a word. The
// prefix keeps the id of something else from passing for a cursor.
const cursor_prefix = "after-"
pub type Cursor = Text where it.is_empty() or is_cursor(it), "must be the `next` of an earlier page"

fn is_cursor(text: Str) -> Bool {
  id = text.strip_prefix(cursor_prefix) else return false
  id.size == 32 and id.bytes.all(byte => byte is '0'..='9' | 'a'..='f')
}

// `limit` counts the pipes that are looked at, whether or not anything is found on them.
pub data Scan { from: Cursor = "", limit: PipeCount = 10_000 }
pub Scan is http.Query

// A page also ends after this much work, so that densely surveyed pipes can't make it slow or huge.
const work_per_page = 100_000

// Visits a page of pipes, oldest first, and returns the cursor for the next page if there is one.
// A pipe's work is `work_per_pipe`, and one more for each value that it holds.
pub fn visit(state: State, scan: Scan, work_per_pipe: Int, f: fn(Text, Pipe)) -> Text? {
  var visited = 0, work = 0, last_id = ""
  for row in state.pipes.all().after(scan.from.trim_prefix(cursor_prefix)) {
    if visited == scan.limit or work >= work_per_page { return "{cursor_prefix}{last_id}" }
    (id, each) = (row.key(), row.value())
    f(id, each)
    visited += 1
    work += work_per_pipe + each.survey.value_count()
    last_id = id
  }

  none
}
