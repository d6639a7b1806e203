# Notes

## Rules that must always hold
1. A single-valued property never has two values at the same spot. The values of any other are in order
   and never repeated, so each combination is counted in one place.
2. Touching stretches with equal values are joined.
3. Lengths by value, including unknown, add up exactly to the pipe's length in centimeters.
4. New pipe never inherits the material, or anything else, of the section that it replaced.
5. What was recorded stays on the same piece of pipe. A cut or a reroute doesn't lose or shift what is
   known of the rest. A distance that was measured before one is refused after it, unless the surveyor
   asks, with `carry_forward`, for it to be carried through the reroutes.
6. A batch, even a late one, is applied in order and saved whole or not at all, and one undo takes it
   back.
7. A late batch never replaces a value that newer work recorded, or brings back one that it erased.
8. An accepted erasure found every point and value that it named.
9. A saved view has every filter that its planner sent, and returns every centimeter that meets its
   condition, and no other.
10. The pages of one reading of a view, put together, are exactly its matches at one moment. A reading
    is never refused as stale while the pipes and that view are left alone.
11. Only administrators define properties, only surveyors change pipes, and only planners save views.
    An administrator may do all three, and only they may delete a pipe or undo that.
12. The log only grows, and each reroute, cut or undo in it left exactly the pipes that its entry
    describes.
13. No pipe changes without an entry in the history that says who did it and when.
14. The past never changes. A request with `as_of=N` is refused, or gives exactly what reading the pipe
    gave just after change N.
15. An undo restores its pipes exactly, apart from the revision, or changes nothing. It never discards
    a later change that stands, or touches another pipe.
16. A write that repeats its key within 30 days is never made twice.

## Other rules
These are the ones that neither SPEC.md nor README.md gives.

### Properties and records
- "Must cover" refuses nothing. It only lists the property's gaps, and marks their pipe as incomplete.
- A property's name, shape, unit, kind of values and number of values never change, and its choices
  only grow. It can be deleted once no pipe or view uses it.
- A record of a single-valued property replaces what was there. One of any other property is added to
  what's there, and its lengths count each combination of values by itself.
- Points are never joined. They may be anywhere from 0 to the pipe's length, and can't be required to
  cover a pipe. They have no lengths, and a view can test them only with `near`.
- Records are listed by property, then by where they start, and then by value. Numbers sort by size,
  and texts by their bytes.
- An erasure is refused for the first of these that applies to any of its records: a bad record,
  `nothing_to_erase`, and a full pipe.
- No two pipes have the same name. Names, choices and texts are compared exactly, including their case.

### Cuts and reroutes
- A cut takes out a section, which may have no length, and leaves the ends apart. So one in the middle
  leaves two pipes, and one that reaches an end shortens the pipe. The first piece keeps the pipe's id
  and name, and each piece is measured from its own start.
- A cut can't take the whole pipe. An administrator deletes it instead.
- A point within a section that's cut out or rerouted is removed, and one at either end stays if old pipe
  remains beside it. One that's exactly at a cut of no length stays with the upstream pipe.

### Late batches
- A late batch is refused for the first of these that applies: a body that can't be read (such as a
  negative distance, or a null for `carry_forward`), a planner's role, an unknown pipe, `stale_revision`,
  a bad record, `place_replaced`, `newer_work`, and a pipe or a spot that's full.
- A late point at the very start or end of a pipe gets 409 `place_replaced` if that end was replaced,
  as a valve at 0 does after a reroute from 0. The reroute would have removed it.
- Newer work names every spot of its records, even where it changed nothing, and whatever value it
  gave. So where it recorded or erased one defect, a late batch can't add another.
- For `newer_work`, each record is compared with the pipe before the batch, so it's refused even if a
  later record of that batch would put the value back.
- Work on a property that has been deleted isn't newer work on one that has its name now.
- A batch that's carried through more than about 15,000 reroutes may run out of CPU time. It then gets
  422, and saves nothing. So may one on a pipe whose newer work is over about a million records or
  300,000 changes, or 100,000 records that 2,000 reroutes have moved since.
- An erasure, a cut or a reroute gets 400 for `carry_forward`, even if it's false.

### History and undo
- History is kept for good, and its storage grows with what changed, not with the size of the pipe.
- A change's `lost` compares the pipe before the whole request with the pipe after it. So a value that's
  recorded again isn't lost, and nor is one that a batch records and then replaces.
- A change's `by` is a person's id, as in the log. Its `pipes` has a cut's first pipe and then its
  second. Its `request` is `{}` if there was no body, and only an undo has `undoes`.
- `?pipe=` with an id that no change has gives an empty list.
- An empty or bad `as_of` gets 400, even for a pipe that never existed. A GET that doesn't take `as_of` is
  refused for it whatever else is wrong with its query, and a write ignores it.
- An undo is refused for the first of these that applies: a planner's role, an unknown number, a
  surveyor's role for a deletion, `cannot_undo`, `not_latest`, `taken` and `property_gone`.
- Undoing a cut adds an `undo` to the log of its first pipe only. The log of a pipe that's gone, by that
  or by a deletion, can still be read.
- A deleted property can't be brought back, so a change that got `property_gone` stands for good, and
  nothing before it on that pipe can be undone.

### Views and pages
- Replacing a view makes its readings stale, even if only its name changes, or nothing does. A write that
  leaves a pipe just as it was doesn't, and nor does undoing that write.
- Matches and gaps refuse a `from` that isn't one of their cursors with 400, and a view refuses another
  view's. Any other list starts again.
- A view is refused if it names a property or lists a value that can't exist, or has a test that no
  allowed value would pass. A `min` or a `max` may lie outside the property's own range, and two tests
  may contradict each other.

### Requests and accounts
- A null is refused in a record. For a definition's `unit`, `min` or `max`, a cut's `new_pipe_name`, or a
  change to a property or a person, it's the same as leaving the field out.
- An administrator can't change their own role or disable themselves. Accounts are disabled, and never
  deleted, so the log can always name who made an entry.
- A pipe is at most 10,000 km long, and a property may have 100 values at one spot. A batch has 100
  records. There are 1,000 properties, each with 1,000 choices. A name or a text has 200 bytes, a note
  2,000, and a number 15 digits. A person has 1,000 views, and a condition 100 parts on 20 levels. A
  request's body is at most 256 KiB.
