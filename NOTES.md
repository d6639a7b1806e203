# Notes

## Rules that must always hold
1. A single-valued property never has two values at the same spot.
2. Touching stretches with equal values are joined.
3. Lengths by value, including unknown, add up exactly to the pipe's length in centimeters.
4. New pipe never inherits the material, or anything else, of the section that it replaced.
5. What was recorded stays on the same piece of pipe. A cut or a reroute doesn't lose or shift what
   is known of the rest, and a distance that was measured before one is never applied after it as it
   stands. It's refused, or carried through the reroutes.
6. A view returns every centimeter that meets its condition, and no other.
7. Only administrators define properties, only surveyors change pipes, and only planners save views.
   An administrator may do all three, and only they may delete a pipe or undo that.
8. The values at a spot are in order and never repeated, so each combination is counted in one place.
9. The log only grows, and each reroute, cut or undo in it left exactly the pipes that its entry
   describes.
10. The pages of one reading of a view, put together, are exactly its matches at one moment. No
    centimeter is counted twice or left out.
11. A reading is never refused as stale while the pipes and that view are left alone.
12. A saved view has every filter that its planner sent.
13. The past never changes. `as_of=N` always gives exactly what reading the pipe gave just after
    change N.
14. An undo restores its pipes exactly, apart from the revision, or changes nothing. It never discards
    a later change that stands, or touches another pipe.
15. No pipe changes without an entry in the history that says who did it and when.
16. A late batch is saved whole or not at all, and one undo takes it back.
17. No distance is shifted unless the surveyor asked for that, with `carry_forward`.
18. A late batch never replaces a value that newer work recorded, or brings back one that it erased.
19. A write that repeats its key within 30 days is never made twice.
20. An accepted erasure found every point and value that it named.
21. An accepted reading with `as_of` is of that moment.

## Other rules
- "Must cover" refuses nothing. The gaps in such a property are listed as work for surveyors, and a
  pipe that has one is marked as incomplete.
- Where a property has several values at one spot, its lengths count each combination by itself.
- A record of a single-valued property replaces what was there. One of any other property is added to
  what's there.
- Records are listed by property, then by where they start, and then by value. Numbers sort by size,
  and texts by their bytes.
- A batch of records is applied in order, and is saved whole or not at all.
- A late batch is refused for the first of these that applies: a body that can't be read (such as a
  negative distance, or a null for `carry_forward`), a planner's role, an unknown pipe, `stale_revision`,
  a bad record, `place_replaced`, `newer_work`, and a pipe or a spot that's full.
- A late stretch that reaches across a reroute is saved on the old pipe on each side, and the new pipe
  stays as it is. After a reroute from 1,000 to 1,200 with 350 cm, iron from 0 to 5,000 becomes 0 to
  1,000 and 1,350 to 5,150, as it would have if it had been sent in time.
- A late stretch that has no old pipe left, such as 1,000 to 1,200 there, gets 409 `place_replaced`.
- A late point at the very start or end of a pipe gets 409 `place_replaced` if that end was replaced,
  as a valve at 0 does after a reroute from 0. The reroute would have removed it.
- Only the pipe's log decides whether a late batch gets `stale_revision`. So a record, an erasure, a
  rename or an undone deletion doesn't cause that.
- Newer work names every spot of its records, even where it changed nothing, and whatever value it
  gave. So where it recorded or erased one defect, a late batch can't add another.
- For `newer_work`, each record is compared with the pipe before the batch, so it's refused even if a
  later record of that batch would put the value back.
- Work on a property that has been deleted isn't newer work on one that has its name now.
- A batch that's carried through more than about 15,000 reroutes may run out of CPU time. It then gets
  422, and saves nothing. So may one on a pipe whose newer work is over about a million records or
  300,000 changes, or 100,000 records that 2,000 reroutes have moved since.
- An erasure is refused for the first of these that applies to any of its records: a bad record,
  `nothing_to_erase`, and a full pipe.
- An erasure, a cut or a reroute gets 400 for `carry_forward`, even if it's false.
- Points are never joined. They may be anywhere from 0 to the pipe's length, and can't be required to
  cover a pipe. They have no lengths, and a view can test them only with `near`.
- A cut takes out a section, which may have no length, and leaves the ends apart. So one in the middle
  leaves two pipes, and one that reaches an end shortens the pipe. A section whose ends are joined again
  by new pipe is a reroute.
- New pipe inherits nothing, not even the road surface. Its properties are unknown until they're
  recorded.
- A point at either end of a section that's cut out or rerouted stays if old pipe remains beside it.
  One that's exactly at a cut of no length stays with the upstream pipe.
- So a valve stays when two reroutes meet at it. One reroute across it removes it.
- After a cut, the first piece keeps the pipe's id and name, and each piece is measured from its own
  start. `near` doesn't reach from one pipe to another, even if they used to be one.
- A cut can't take the whole pipe. An administrator deletes it instead, and its log can still be read.
- A change's `lost` compares the pipe before the whole request with the pipe after it. So a value that's
  recorded again isn't lost, and nor is one that a batch records and then replaces.
- A change's `by` is a person's id, as in the log. Its `pipes` has a cut's first pipe and then its
  second. Its `request` is `{}` if there was no body, and only an undo has `undoes`.
- `?pipe=` with an id that no change has gives an empty list. An empty `as_of` gets 400, and a bad
  `as_of` gets 400 even for a pipe that never existed. So does one on a GET that doesn't take it,
  whatever else is wrong with its query. A write ignores it.
- An undo is refused for the first of these that applies: a planner's role, an unknown number, a
  surveyor's role for a deletion, `cannot_undo`, `not_latest`, `taken` and `property_gone`.
- Undoing a cut adds an `undo` to the log of its first pipe only. The second pipe's log can still be
  read, like that of a deleted pipe.
- A deleted property can't be brought back, so a change that got `property_gone` stands for good, and
  nothing before it on that pipe can be undone.
- A repeated undo whose reply was too large to keep, at over about 1 MB, gets 409 `already_done`. It isn't
  made twice, and the change's `undone_by` leads to it.
- A repeated write that has a password, which adds a person or changes one's own, gets 409
  `already_done` in place of its first reply, unless its old password is now wrong. Logging in and out
  take no key.
- History is kept for good, and its storage grows with what changed, not with the size of the pipe.
- No two pipes have the same name. Names, choices and texts are compared exactly, including their case.
- A property's name, shape, unit, kind of values and number of values never change, and its choices
  only grow. It can be deleted once no pipe or view uses it.
- A view is worked out each time that it's read. Replacing it makes its readings stale, even if only
  its name changes, or nothing does. A write that leaves a pipe just as it was doesn't, and nor does
  undoing that write.
- Matches and gaps refuse a `from` that isn't one of their cursors with 400, and a view refuses another
  view's. Any other list starts again.
- A view is refused if it names a property or lists a value that can't exist, or has a test that no
  allowed value would pass. A `min` or a `max` may lie outside the property's own range.
- A null is refused in a record and in a view. For a definition's `unit`, `min` or `max`, a cut's
  `new_pipe_name`, or a change to a property or a person, it's the same as leaving the field out.
- An administrator can't change their own role or disable themselves. Accounts are disabled, and never
  deleted, so the log can always name who made an entry.
- Limits: a pipe is at most 10,000 km long and holds 10,000 values, of which a property may have 100 at
  one spot. A batch has 100 records. There are 1,000 properties, each with 1,000 choices. A name or a
  text has 200 bytes, a note 2,000, and a number 15 digits. A person has 1,000 views, and a condition
  100 parts on 20 levels. A request's body is at most 256 KiB.
- Toward a pipe's 10,000 values, a stretch counts once for each piece that overlapping stretches of
  its property divide it into. So 20 long defects and 243 short ones within them fill a pipe.
- A full pipe refuses a reroute or an erasure that would pass its limit by splitting a stretch.
