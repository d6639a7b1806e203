// Searches that look at every pipe, a page at a time.
import ./pipe { Pipe }
import ./state { State }

pub const most_pipes = 10_000
pub type PipeCount = Int where 1 <= it <= most_pipes

// An id that the store made. Any other text would also sort among the pipes' ids, so a search that
// went on from it would skip some without a word.
pub type Id = Text where it.size == 32 and it.bytes.all(byte => byte is '0'..='9' | 'a'..='f')

// A page also ends after this much work, so that densely surveyed pipes can't make it slow or huge.
const work_per_page = 100_000

// Visits a page of pipes, oldest first, and returns the last one's id if there's another page.
// `limit` counts the pipes that are looked at, whether or not anything is found on them.
// A pipe's work is `work_per_pipe`, and one more for each value that it holds.
pub fn visit(
  state: State,
  after: Str,
  limit: PipeCount,
  work_per_pipe: Int,
  f: fn(Text, Pipe),
) -> Text? {
  var visited = 0, work = 0, last_id = ""
  for row in state.pipes.all().after(after) {
    if visited == limit or work >= work_per_page { return last_id }
    (id, each) = (row.key(), row.value())
    f(id, each)
    visited += 1
    work += work_per_pipe + each.survey.value_count()
    last_id = id
  }

  none
}
