# Attributes Along A Pipe

An HTTP service where a gas network defines properties that vary along its mains, and saved views
return the exact stretches that meet their conditions. One server holds one network. Every distance
is a whole number of centimeters from the start of a pipe.

## Run it
Build it with `stet build`, and start it with the first administrator's name and password. It listens
on `HOST` and `PORT` (127.0.0.1:8080), and keeps its data in the folder `DATA` (data/).

```sh
ADMIN_NAME=ada ADMIN_PASSWORD='a long password' tmp/main
```

In another shell, define two properties, survey a pipe, and find the iron within 5 m of a valve:

```sh
field() { python3 -c "import json, sys; print(json.load(sys.stdin)['$1'])"; }
token=$(curl -s 127.0.0.1:8080/login --json '{"name":"ada","password":"a long password"}' | field token)
api() { curl -s -w '\n' -H "Authorization: Bearer $token" "127.0.0.1:8080$1" ${2:+--json "$2"}; }

api /properties '{"name":"material","shape":"stretch","must_cover":true,
  "values":{"type":"choice","choices":["iron","steel","plastic"]}}'
api /properties '{"name":"valve","shape":"point","values":{"type":"text"}}'

pipe=$(api /pipes '{"name":"High Street","length_cm":5000}' | field id)
api /pipes/$pipe/records '{"revision":0,"records":[
  {"property":"material","from_cm":0,"to_cm":5000,"value":"iron"},
  {"property":"valve","at_cm":2000,"value":"V17"}]}'
api /pipes/$pipe/reroutes '{"revision":0,"from_cm":2200,"to_cm":2300,"new_length_cm":150}'
api /pipes/$pipe/lengths/material   # 4900 cm of iron, and 150 cm unknown

view=$(api /views '{"name":"Iron near a valve","condition":{"all":[
  {"has":{"property":"material","one_of":["iron"]}},
  {"near":{"within_cm":500,"of":{"property":"valve"}}}]}}' | field id)
api /views/$view/matches            # 1500 to 2200, and 2350 to 2500
```

## Undo a mistake
Every accepted write to a pipe is a numbered change. The example made three, and the fourth is a slip:
a reroute that should end at 450 cm, and not at 4,500.

```sh
api /pipes/$pipe/reroutes '{"revision":1,"from_cm":400,"to_cm":4500,"new_length_cm":50}'
api /pipes/$pipe                      # only 1000 cm are left

api "/changes?pipe=$pipe"             # the newest is number 4, a reroute, with who made it and when
api /changes/4                        # its request has "to_cm":4500, and it lost the iron and V17
api "/pipes/$pipe/records?as_of=3"    # the pipe just before it

api /changes/4/undo '{"note":"Typed 4500 for 450"}'
api /pipes/$pipe/records              # 5050 cm again, with the iron and V17, at revision 3
api /pipes/$pipe/reroutes '{"revision":3,"from_cm":400,"to_cm":450,"new_length_cm":50}'
```

- **A change** has a `number`, `at`, `by`, a `type` (add, rename, record, erase, reroute, cut, delete or
  undo), `pipes` and `undone_by`. An undo also has `undoes`.
- **`lost`** has the values that a change replaced, erased or removed, trimmed to the part lost, at their
  distances before it. What only moved, even to another pipe, isn't lost.
- **Undos step back.** A change stands unless it's an undo or has been undone, and only a pipe's newest
  standing change can be undone. A cut has to be the newest on both its pipes.
- **Undoing a reroute or a cut** raises the revision and adds an `undo` to the log, and a cut's second
  pipe is removed. Undoing a deletion brings the pipe back under its old id.
- **Data from before there was a history** opens with its pipes as of change 0, and that work can't be
  undone. An older build won't start on data once this one has added a change, so take a backup first.

| An undo gets 409 | If |
|-|-|
| `cannot_undo` | the change is an add or an undo, or is already undone |
| `not_latest` | a later change stands. The message names one |
| `taken` | the name that would come back is in use |
| `property_gone` | it would bring back a value of a deleted property, even if that name is defined again |

## Send a late survey
The pipe is now at revision 4. Someone walked it at revision 3, before its last reroute, and another is
logged before they upload. With `carry_forward`, they send the distances as they measured them.

```sh
api /pipes/$pipe/reroutes '{"revision":4,"from_cm":3000,"to_cm":3200,"new_length_cm":350}'
api /pipes/$pipe/records '{"revision":3,"carry_forward":true,"records":[
  {"property":"material","from_cm":2500,"to_cm":5050,"value":"steel"},
  {"property":"valve","at_cm":4000,"value":"V18"}]}'
api /pipes/$pipe/records    # steel from 2500 to 3000 and from 3350 to 5200, and V18 at 4150
```

Each distance goes through every reroute since that revision, oldest first. One at or before a reroute's
`from_cm` stays, and one at or after its `to_cm` moves by the change in length. New pipe inherits
nothing, so a stretch that reaches across it is saved on each side. The batch is one `record` in the
history, with its request as it was sent, and the revision stays.

| A late batch gets | If |
|-|-|
| 409 `stale_revision` | anything but reroutes has been logged since, or the pipe never had that revision |
| 400 | a record fails the usual checks, on the pipe as long as it was at that revision |
| 409 `place_replaced` | a distance is strictly inside a section that was replaced, or none of a record's pipe is left. `field` names the first such record |
| 409 `newer_work` | a record would give a spot a value that it doesn't have now, and newer work named that property there. `field` names the first such record |

**Newer work** is a standing record or erasure on the pipe that was sent with a later `revision` than the
batch's, wherever reroutes have moved its place. Trim the refused record so that it leaves that place
out, and send the batch again. Work that was sent with the batch's own revision can't be told to be
newer, and nor can work from before there was a history, so the batch replaces those.

## Routes
Everyone who's signed in may read everything, and an administrator may do everything. A `?` marks a
field that can be left out.

| Route | Who writes | Body or reply |
|-|-|-|
| `POST /login`, `POST /logout` | anyone | `name`, `password` |
| `PUT /me/password` | anyone | `old_password`, `new_password` |
| `GET`, `POST /people` | administrator | `name`, `password`, `role` (administrator, surveyor or planner) |
| `PATCH /people/:id` | administrator | `role?`, `disabled?` |
| `GET`, `POST /properties` | administrator | `name`, `shape` (stretch or point), `values`, `unit?`, `single_valued?` (true), `must_cover?` (false) |
| `GET`, `PATCH`, `DELETE /properties/:name` | administrator | `must_cover?`, `add_choices?` |
| `GET`, `POST /pipes` | surveyor | `name`, `length_cm` |
| `GET`, `PATCH`, `DELETE /pipes/:id` | surveyor; administrator to delete | `name` |
| `GET`, `POST /pipes/:id/records` | surveyor | `revision`, `records`, `carry_forward?` (false) |
| `POST /pipes/:id/erasures` | surveyor | `revision`, `records`. A record with no `value` erases every value there |
| `POST /pipes/:id/reroutes` | surveyor | `revision`, `from_cm`, `to_cm`, `new_length_cm`, `note?` |
| `POST /pipes/:id/cuts` | surveyor | `revision`, `from_cm`, `to_cm`, `new_pipe_name` if two pipes are left, `note?` |
| `GET /pipes/:id/log` | | Its cuts and reroutes, and the undos of those |
| `GET /pipes/:id/records?as_of=N` | | The pipe and its records just after change N, or 404 if it didn't exist then |
| `GET /changes`, `GET /changes?pipe=ID` | | The `changes`, newest first, even for a pipe that's gone |
| `GET /changes/:number` | | One change, with its `request` and what it `lost` |
| `POST /changes/:number/undo` | surveyor; administrator for a deletion | `note?`. The reply is the undo's own change |
| `GET /pipes/:id/lengths/:name` | | A property's `known` lengths by value, and `unknown_cm` |
| `GET /pipes/:id/gaps`, `GET /gaps` | | Where a property that must cover the pipe is unknown |
| `GET`, `POST /views` | planner | `name`, `condition` |
| `GET`, `PUT`, `DELETE /views/:id` | its planner | The same |
| `GET /views/:id/matches` | | Each pipe's matching `stretches`, with their lengths |

- **Values** are `{"type":"choice","choices":[…]}`, `{"type":"text"}`, or `{"type":"number"}` for whole
  numbers, which may have a `min` and a `max`.
- **A record** has a `property`, a `value`, and either `from_cm` and `to_cm`, or `at_cm` for a point.
- **An erasure's record** that names a point or a value has to find something to erase, on the pipe as it
  was before the batch. Part of a stretch is enough. Otherwise the batch gets 409 `nothing_to_erase`, and
  `field` names the first such record. A stretch with no `value` is accepted even if nothing is there.
- **A pipe's `revision`** starts at 0, and goes up with each cut or reroute, or undo of one. Send the
  one that you measured on. Any but the current one gets 409, since the distances may have moved,
  unless it's for records that are carried forward.
- **A valve** or other point stays when two reroutes meet at it, since each leaves pipe beside it. If it
  was dug up, erase it.
- **A pipe holds at most 10,000 values,** and a stretch counts once for each piece that overlapping
  stretches of its property divide it into. A record, or a reroute or an erasure that splits a stretch,
  gets 409 `pipe_full` if it would pass that, and the pipe goes on showing what it did. Erase whole
  records to make room, or cut the pipe in two, and then send it again.
- **Only a pipe's records take `as_of`.** Every other GET above gives 400 with the `field` `as_of`, even
  if it's empty.
- **Lists** come in pages, except for people and one pipe's records or gaps. Pass `next` as `?from=`
  until it's null. `?limit=` sets a page's size. A page of matches or gaps may be empty and still have
  a `next`. Every list but a view's matches goes on across changes.
- **A view's pages** are all of one moment, so its whole length is the sum of their `page_length_cm`.
  If any pipe or that view has changed since the first page was read, even if it was changed back, a
  later page gets 409 `stale_page`. Start again from the first page, which never gets that. Nothing else
  makes a reading stale, not even a restart, and the same `next` can be read twice.
- **A refusal** is `{"error": code, "message": …}`.
- **A write that repeats its `Idempotency-Key` header** within 30 days gets the first reply and changes
  nothing, even after a restart. After that it's made again. One person can use 100,000 keys every day.
  Keys are kept in memory, and take about 1 GB for each person who does. One that was first sent to a
  build that kept keys for a day still ends after that day.

| Condition | Holds where |
|-|-|
| `{"has": TEST}` | a stretch has a value that passes the test |
| `{"near": {"within_cm": N, "of": TEST}}` | a point or a stretch that passes is within N cm along the same pipe |
| `{"unknown": "material"}` | the property has no value |
| `{"all": […]}`, `{"any": […]}`, `{"not": …}` | all of them hold, any does, or it doesn't. So "not plastic" includes unknown material |

A test is `{"property": NAME}`, narrowed by `one_of` (a list of values), or by `min` and `max`, which
are included. Old pipe might be `{"has":{"property":"laid","max":1959}}`. Leave a field out for no
filter. A null gets 400, with a message that names the field.

## What's proved
The proofs don't rule out a panic, running out of CPU time, or failing one of the checks that are made
at every write. Each of those fails that request and saves nothing. They take the store's word that a
row reads back as it was put.

**Of every survey:**
- A single-valued property never has two values at a spot. The values of any other are in order and
  never repeated, so the same combination is always the same list.

**Of what a batch, a reroute or a cut saves** (src/works.stet):
- A batch changes the spots that its records name, as if they were applied in order, and no other
  spot or pipe. It's saved only if each record has a known property, a place on the pipe and an
  allowed value.
- After a reroute, new pipe has no values, except for a point at a joint with old pipe. After a
  reroute or a cut, the old pipe that's left has all that it had, at the right distances.
- A cut saves its first piece under the pipe's id, and a second as a new pipe that replaces none.
- Each of those is saved only if it names the pipe's current revision, unless it's a batch of records
  with `carry_forward`. So no distance is shifted without that.
- A late batch is saved only if the log has nothing but reroutes since its revision, and each record
  was valid on the pipe as it was then. Some of each record's pipe has to be left, and a stretch can't
  start or end strictly inside a replaced section.
- A late value lands on the piece of pipe where it was measured, wherever the reroutes have moved that.
  Pipe that was laid since, the revision, the log and other pipes are left alone.
- Wherever the newer work that was found named a property, a late batch gives it no value and takes none
  away, however the reroutes have moved that place. Finding that work in the history is only tested.
- An erasure is saved only if each record that names a point or a value finds it on the pipe.
- A valid batch, reroute or cut is refused only by the checks for a full pipe, a full spot or a name
  that's in use, unless it's an erasure that misses, or a late batch that would change that newer work.

**Of every route, including any that's added later.** These are also checked at every write.
- A logged reroute or cut takes its pipe to the next revision, and leaves exactly the pipes that its
  entry describes.
- A pipe's length changes only with its revision, which goes up by one with a new log entry. The log
  only grows.
- Only a role that src/access.stet allows can change a property, a pipe or a view, or make an undo.
  Which roles it allows is only tested, as is the rule that only an administrator undoes a deletion.
- A definition only gains choices, or changes whether it must cover a pipe.
- The pipes have a version, which goes up if any pipe is added, changed or deleted, and otherwise stays
  as it is. A view that's changed gets a later version of its own.
- No pipe is added, changed or deleted without a new entry in the history that names it. An entry has
  the next number, the caller and the time of the write, and is never changed or removed.
- A change is undone only if it stands, and no later one stands on its pipes. The undo touches no other
  pipe. That it puts back the right name, length and records is only tested.

A new route can edit pipes only through src/state.stet, which refuses to save a survey for any revision
but the current one. But the route could pass the wrong revision, or delete the pipe and add it again.
That's left to its tests.

**Of working out what a change lost** (src/change.stet):
- Where no distance moved, it's exactly the values that the pipe had and no longer has.
- For a reroute or a cut, it's every value strictly between the section's ends, and none beyond them.
  What's exactly at an end is only tested, and so is what's lost by undoing a reroute or a cut.

**Of what's read from one pipe:**
- Its list of records has every point and every stretch once, in order, and nothing else. A stretch
  has its value all the way and can't be made longer, so equal stretches that touch are joined.
- Its lengths list each value or combination on the pipe once, and no other. Each of them, and the
  unknown length, is the exact count of such centimeters, and they add up to the pipe's length.
- Its matches for a view cover every centimeter that meets the condition and no other, and their
  total is the count of those. They're in order, don't touch, and have the right lengths.
- Its gaps are as exact, and it's complete just when no property that must cover it is unknown.

**Of the check that a later page of matches gets:**
- The page is allowed just when its `from` is that view's, has the current versions of the pipes and
  of the view, and names a pipe that exists.

**Of the check that a view gets before it's saved:**
- Each test that the check finds must name a property that exists, use points only with `near`, list
  only allowed values, and be one that some allowed value would pass. That it finds every test in a
  condition is only tested.
- If they all do, the condition is refused only for its size, or for an empty `all` or `any`. So two
  tests can still contradict each other.

**Only checked at every write:**
- The history's new entry is enough to rebuild its pipes exactly as they were before. `as_of` and undo
  rest on that.
- A pipe keeps each property in the shape, and with the number of values, that its definition allows.
- A property that's in use stays, and each one says which change it was defined after.
- A pipe's revision is the number of its log entries, and no two pipes have the same name.
- The limits on the number of properties and views.

**Only tested:**
- The handlers, which read a request, pass its pipe and body to those functions, and write the reply.
- Which values a property allows, and the order in which values sort. The proofs take both as given.
- That `as_of` rewinds the right changes in the right order, and so gives what was read then.
- That an undo is accepted when it should be, which refusal it gets otherwise, and that undoing a
  reroute or a cut raises the revision.
- Which refusal a late batch or an erasure gets, which record it names, that a refused one saves
  nothing, and that one undo takes a batch back.
- Which changes count as newer work, and reading their places from their requests.
- That no write is made twice within 30 days of its key, and that every other GET refuses `as_of`.
- A change's `type` and `request`, which pipes `lost` is worked out from, and that the history
  stores no more values than were changed.
- That a view is saved with every filter that was sent, and that a null for one is refused.
- A pipe's quotas, a condition's size, refusing a bad definition, and accounts.
- Paging: writing and reading a cursor, making that check, visiting each pipe once, and a page's total
  across pipes. So it's tested, and not proved, that a reading's pages add up to the view's length.
- Surveyors who write at the same time, and surviving a crash.

src/model.tests compares the replies with a model that keeps each centimeter of a small network. It
generates batches, cuts, reroutes, stale writes, conditions and page sizes, and interrupts readings of
a view with writes, repeated requests and restarts. It also generates undos and late batches, and
compares every change and each pipe's whole past with a copy of the network that it keeps after each
change. test/run.py fills a pipe to its limits, undoes its loss, carries batches through 2,000 reroutes
and past 100,000 newer records, and opens data from the last build without a history. test/keys.py has
one person use 200,000 keys.
