# Attributes Along A Pipe

A gas main changes material, pressure rating and road surface at different points along its length. This
HTTP service keeps track of that for one network, and answers questions such as "where is there old iron
under pavement near a valve?" with the exact stretches and their lengths.

- Administrators define **properties**. One is either of *stretches*, like the material, or of *points*,
  like valves.
- Surveyors add pipes, and send **records** in batches. A record gives a property a value at a place on
  a pipe, and an **erasure** takes values away. Every distance is a whole number of centimeters from the
  start of the pipe.
- Surveyors also log **reroutes**, which replace a section with new pipe, and **cuts**, which take one
  out. Nothing is known of new pipe until it's recorded.
- Those move distances, so a pipe has a **revision**. It starts at 0, and goes up with each reroute or
  cut, or undo of one. A surveyor sends the revision that they measured on, and any but the current one
  gets 409 `stale_revision`, unless they ask for their records to be carried forward.
- Planners save **views**. A view has a condition, and finds the stretches that meet it today.
- Every accepted write to a pipe is a numbered **change** in the history, which shows who did what, and
  how each pipe used to be.

## Run it
Build it with `stet build`, and start it with the first administrator's name and password. It listens
on `HOST` and `PORT` (127.0.0.1:8080), and keeps its data in the folder `DATA` (data/).

```sh
ADMIN_NAME=ada ADMIN_PASSWORD='a long password' tmp/main
```

In another shell, define two properties, survey a pipe, reroute part of it, and find the iron within
5 m of a valve. The examples need curl and Python, and each goes on from the one before.

```sh
field() { python3 -c "import json, sys; print(json.load(sys.stdin)['$1'])"; }
token=$(curl -s 127.0.0.1:8080/login --json '{"name":"ada","password":"a long password"}' | field token)
api() { curl -s -w '\n' -H "Authorization: Bearer $token" "127.0.0.1:8080$1" ${2:+--json "$2"}; }

api /properties '{"name":"material","shape":"stretch","must_cover":true,
  "values":{"type":"choice","choices":["iron","steel","plastic"]}}'
api /properties '{"name":"valve","shape":"point","values":{"type":"text"}}'

pipe=$(api /pipes '{"name":"High Street","length_cm":5000}' | field id)
api /pipes/$pipe/records '{"revision":0,"records":[
  {"property":"material","from_cm":0,"to_cm":5000,"value":"iron"},
  {"property":"valve","at_cm":2000,"value":"V17"}]}'
api /pipes/$pipe/reroutes '{"revision":0,"from_cm":2200,"to_cm":2300,"new_length_cm":150}'
api /pipes/$pipe/lengths/material   # 4900 cm of iron, and 150 cm unknown

view=$(api /views '{"name":"Iron near a valve","condition":{"all":[
  {"has":{"property":"material","one_of":["iron"]}},
  {"near":{"within_cm":500,"of":{"property":"valve"}}}]}}' | field id)
api /views/$view/matches            # 1500 to 2200, and 2350 to 2500
```

## Undo a mistake
The example made three changes. The fourth is a slip: a reroute that should end at 450 cm, and not at
4,500.

```sh
api /pipes/$pipe/reroutes '{"revision":1,"from_cm":400,"to_cm":4500,"new_length_cm":50}'
api /pipes/$pipe                      # only 1000 cm are left

api "/changes?pipe=$pipe"             # the newest is number 4, a reroute, with who made it and when
api /changes/4                        # its request has "to_cm":4500, and it lost the iron and V17
api "/pipes/$pipe/records?as_of=3"    # the pipe just before it

api /changes/4/undo '{"note":"Typed 4500 for 450"}'
api /pipes/$pipe/records              # 5050 cm again, with the iron and V17, at revision 3
api /pipes/$pipe/reroutes '{"revision":3,"from_cm":400,"to_cm":450,"new_length_cm":50}'
```

A change has a `number`, `at`, `by`, a `type` (add, rename, record, erase, reroute, cut, delete or undo),
`pipes` and `undone_by`, and an undo also has `undoes`. Its `lost` has the values that it replaced, erased
or removed, trimmed to the part lost, at their distances before it. What only moved, even to another
pipe, isn't lost.

Undos step back. A change *stands* unless it's an undo or has been undone, and only a pipe's newest
standing change can be undone. A cut has to be the newest on both its pipes. Undoing a reroute or a cut
adds an `undo` to the pipe's log, and removes a cut's second pipe. Undoing a deletion brings the pipe
back under its old id.

| An undo gets 409 | If |
|-|-|
| `cannot_undo` | the change is an add or an undo, or is already undone |
| `not_latest` | a later change stands. The message names one |
| `taken` | the name that would come back is in use |
| `property_gone` | it would bring back a value of a deleted property, even if that name is defined again |

## Send a late survey
The pipe is now at revision 4. Someone walked it at revision 3, before its last reroute, and another is
logged before they upload. With `carry_forward`, they send the distances as they measured them.

```sh
api /pipes/$pipe/reroutes '{"revision":4,"from_cm":3000,"to_cm":3200,"new_length_cm":350}'
api /pipes/$pipe/records '{"revision":3,"carry_forward":true,"records":[
  {"property":"material","from_cm":2500,"to_cm":5050,"value":"steel"},
  {"property":"valve","at_cm":4000,"value":"V18"}]}'
api /pipes/$pipe/records    # steel from 2500 to 3000 and from 3350 to 5200, and V18 at 4150
```

This is a *late batch*. Each distance goes through every reroute since that revision, oldest first. One
at or before a reroute's `from_cm` stays, and one at or after its `to_cm` moves by the change in length.
A stretch that reaches across new pipe is saved on each side, and the new pipe stays as it is. The batch
is one `record` in the history, with its request as it was sent, and the revision stays.

| A late batch gets | If |
|-|-|
| 409 `stale_revision` | the pipe's log has anything but reroutes since, or the pipe never had that revision |
| 400 | a record fails the usual checks, on the pipe as long as it was at that revision |
| 409 `place_replaced` | a distance is strictly inside a section that was replaced, or none of a record's pipe is left. `field` names the first such record |
| 409 `newer_work` | a record would give a spot a value that it doesn't have now, and newer work named that property there. `field` names the first such record |

**Newer work** is a standing record or erasure on the pipe that was sent with a later `revision` than the
batch's, wherever reroutes have moved its place. Trim the refused record so that it leaves that place
out, and send the batch again. Work that was sent with the batch's own revision can't be told to be
newer, and nor can work from before there was a history, so the batch replaces those.

## Routes
Everyone who's signed in may read everything, and an administrator may do everything. A `?` marks a
field that can be left out.

| Route | Who writes | Body or reply |
|-|-|-|
| `POST /login`, `POST /logout` | anyone | `name`, `password` |
| `PUT /me/password` | anyone | `old_password`, `new_password` |
| `GET`, `POST /people` | administrator | `name`, `password`, `role` (administrator, surveyor or planner) |
| `PATCH /people/:id` | administrator | `role?`, `disabled?` |
| `GET`, `POST /properties` | administrator | `name`, `shape` (stretch or point), `values`, `unit?`, `single_valued?` (true), `must_cover?` (false) |
| `GET`, `PATCH`, `DELETE /properties/:name` | administrator | `must_cover?`, `add_choices?` |
| `GET`, `POST /pipes` | surveyor | `name`, `length_cm` |
| `GET`, `PATCH`, `DELETE /pipes/:id` | surveyor; administrator to delete | `name` |
| `GET`, `POST /pipes/:id/records` | surveyor | `revision`, `records`, `carry_forward?` (false) |
| `POST /pipes/:id/erasures` | surveyor | `revision`, `records`. A record with no `value` erases every value there |
| `POST /pipes/:id/reroutes` | surveyor | `revision`, `from_cm`, `to_cm`, `new_length_cm`, `note?` |
| `POST /pipes/:id/cuts` | surveyor | `revision`, `from_cm`, `to_cm`, `new_pipe_name` if two pipes are left, `note?` |
| `GET /pipes/:id/log` | | Its cuts and reroutes, and the undos of those |
| `GET /pipes/:id/records?as_of=N` | | The pipe and its records just after change N, or 404 if it didn't exist then |
| `GET /changes`, `GET /changes?pipe=ID` | | The `changes`, newest first, even for a pipe that's gone |
| `GET /changes/:number` | | One change, with its `request` and what it `lost` |
| `POST /changes/:number/undo` | surveyor; administrator for a deletion | `note?`. The reply is the undo's own change |
| `GET /pipes/:id/lengths/:name` | | A property's `known` lengths by value, and `unknown_cm` |
| `GET /pipes/:id/gaps`, `GET /gaps` | | Where a property that must cover the pipe is unknown |
| `GET`, `POST /views` | planner | `name`, `condition` |
| `GET`, `PUT`, `DELETE /views/:id` | its planner | The same |
| `GET /views/:id/matches` | | Each pipe's matching `stretches`, with their lengths |

A refusal is `{"error": code, "message": …}`. Only a pipe's records take `as_of`, and every other GET
above gives 400 with the `field` `as_of`, even if it's empty. NOTES.md has the limits and the finer rules.

### Records and erasures
A property's `values` are `{"type":"choice","choices":[…]}`, `{"type":"text"}`, or `{"type":"number"}` for
whole numbers, which may have a `min` and a `max`. A record has a `property`, a `value`, and either
`from_cm` and `to_cm`, or `at_cm` for a point.

An erasure's record that names a point or a value has to find something to erase, on the pipe as it was
before the batch. Part of a stretch is enough. Otherwise the batch gets 409 `nothing_to_erase`, and
`field` names the first such record. A stretch with no `value` is accepted even if nothing is there.

A valve or other point stays when two reroutes meet at it, since each leaves pipe beside it. If it was
dug up, erase it.

A pipe holds at most 10,000 values, and a stretch counts once for each piece that overlapping stretches
of its property divide it into. A record, or a reroute or an erasure that splits a stretch, gets 409
`pipe_full` if it would pass that, and the pipe goes on showing what it did. Erase whole records to make
room, or cut the pipe in two, and then send it again. **Cutting a pipe changes what `near` finds,** since
that stops at a pipe's end. With a valve in the middle of an iron pipe, 1,000 cm of iron are within 500 cm
of it, but after a cut at the valve only 500 cm are.

### Views
| Condition | Holds where |
|-|-|
| `{"has": TEST}` | a stretch has a value that passes the test |
| `{"near": {"within_cm": N, "of": TEST}}` | a point or a stretch that passes is within N cm along the same pipe |
| `{"unknown": "material"}` | the property has no value |
| `{"all": […]}`, `{"any": […]}`, `{"not": …}` | all of them hold, any does, or it doesn't. So "not plastic" includes unknown material |

A test is `{"property": NAME}`, narrowed by `one_of` (a list of values), or by `min` and `max`, which
are included. Old pipe might be `{"has":{"property":"laid","max":1959}}`. Leave a field out for no
filter. A null gets 400, with a message that names the field.

### Pages
Lists come in pages, except for people and one pipe's records or gaps. Pass `next` as `?from=` until it's
null, and set a page's size with `?limit=`. A page of matches or gaps may be empty and still have a
`next`. Every list but a view's matches goes on across changes.

The pages of one *reading* of a view are all of one moment, so its whole length is the sum of their
`page_length_cm`. If any pipe or that view has changed since the first page was read, even if it was
changed back, a later page gets 409 `stale_page`. Start again from the first page, which never gets that.
Nothing else makes a reading stale, not even a restart, and the same `next` can be read twice.

### Repeating a write
A write that repeats its `Idempotency-Key` header within 30 days gets the first reply and changes
nothing, even after a restart. After that it's made again. Each person's keys are their own, and they can
use 100,000 every day. These are the exceptions:

- A key that's sent again with a different request gets 409 `key_reused`.
- A repeated write that has a password, which adds a person or changes one's own, gets 409
  `already_done`. If its old password is now wrong, it's refused for that instead.
- A repeated undo gets 409 `already_done` if its reply was too large to keep, at over about 1 MB. The
  change's `undone_by` leads to the undo.
- Logging in and out take no key.
- A key that was first sent to an older build, which kept keys for a day, still ends after that day.

## How much room to allow
**The history is all in memory, and is never freed,** even when a pipe is deleted. With the server's
memory limited by `STET_MEMORY=256M`, about 2,000 batches of 100 long texts filled it, and writes then
got 507. Keys are in memory too, and take about 1 GB for each person who uses 100,000 every day.

**The disk needs room for bursts.** On a pipe of 9,900 long texts, 300 quick writes took the data folder
from 88 MB to 1.3 GB for a while. It shrinks again after the writes stop.

Take a backup before you upgrade, since an older build may not start on data that this one has written
to. Data from before there was a history opens with its pipes as of change 0, and what was done before
then can't be undone.

## What's proved, and what's only tested
`stet prove --thorough` checks the proofs, and `stet test --thorough --scripts` runs the tests. A proof
covers every input, but doesn't rule out a panic, running out of CPU time, or failing one of the checks
that are made at every write. Each of those fails that request and saves nothing. The proofs take the
store's word that a row reads back as it was put.

### Proved
**Values.** A single-valued property never has two values at a spot. The values of any other are in order
and never repeated.

**Batches.** A batch changes the spots that its records name, as if they were applied in order, and no
other spot or pipe. It's saved only if each record has a known property, a place on the pipe and an
allowed value, and an erasure only if it finds each point and value that it names. It has to name the
pipe's current revision, as a reroute or a cut does, unless it has `carry_forward`.

**Late batches.** One is saved only if the log has nothing but reroutes since its revision, and each
record was valid then, has some pipe left, and isn't a stretch with an end inside a replaced section.
Each value lands on the pipe where it was measured, and new pipe is left alone. Wherever the newer work
that was found named a property, the batch gives it no value and takes none away. Finding that work in
the history is only tested.

**Reroutes and cuts.** New pipe has no values, except for a point at a joint with old pipe. The old pipe
that's left has all that it had, at the right distances. A cut's first piece keeps the pipe's id, and a
second replaces no other pipe. A valid reroute, cut or batch is refused only for a full pipe, a full spot
or a name that's in use, unless it's an erasure that misses, or a late batch that would change newer work.

**Reading a pipe.** Its records list every point and every stretch once, in order, with equal stretches
that touch joined. Its lengths by value, and the unknown length, are exact and add up to the pipe's. Its
matches for a view cover every centimeter that meets the condition and no other, and have the right
lengths. Its gaps are as exact.

**Views.** The check on a later page allows it just when its `from` is that view's, names a pipe that
exists, and has the current versions of the pipes and the view. The check on a new condition refuses each
test that it finds which names an unknown property or value, uses a point without `near`, or could never
pass. Otherwise it refuses a condition only for its size, or for an empty `all` or `any`.

**What a change lost.** Where no distance moved, it's exactly the values that the pipe had and no longer
has. For a reroute or a cut, it's every value strictly between the section's ends, and none beyond them.

**Every route, including any that's added later,** keeps these rules, which are also checked at every write:
- Only a role that src/access.stet allows can change a property, a pipe or a view, or make an undo.
- A definition only gains choices, or changes whether it must cover a pipe.
- A pipe's length changes only with its revision, which goes up by one with a new entry in its log. The
  log only grows, and a logged reroute or cut leaves exactly the pipes that its entry describes.
- The pipes' version goes up just when one of them changes, and a changed view gets a later version.
- No pipe is added, changed or deleted without a new entry in the history that names it. An entry has
  the next number, the caller and the time, and is never changed or removed.
- A change is undone only if it stands and no later one stands on its pipes, and no other pipe is touched.

### Checked at every write, but not proved
Each new change is enough to rebuild its pipes exactly as they were, which `as_of` and undo rest on. A
pipe keeps each property in the form that it's defined with, its revision is the number of entries in its
log, and its name is its own. A property that's in use stays, and says which change it was defined after.
The limits on the number of properties and views are checked in the same way.

### Only tested
Everything else is only tested. That includes:
- The handlers, which read a request, pass it to the proved functions and write the reply. A new route
  could still pass the wrong revision, or delete a pipe and add it again.
- Accounts, which role may do what, which values a property allows and how they sort, the other limits,
  and which refusal a request gets.
- That an undo is accepted when it should be, and puts back the right name, length, records and revision.
- That `as_of` gives what was read then, and that the other routes refuse it.
- A change's `type` and `request`, which pipes its `lost` is worked out from, and what's lost exactly at
  the end of a section, or by undoing a reroute or a cut.
- That a view is saved with every filter that was sent, that its check finds every test in it, and that a
  reading's pages add up to the view's length.
- That a repeated write isn't made twice, that surveyors can write at the same time, and that a crash
  loses nothing that was accepted.

Most tests run the real server on a simulated network, disk and clock. Those in src/model/ send it
generated writes, undos and readings, and compare its replies with a model that keeps each centimeter of
a small network. The scripts in test/ run the built server at its limits, and on an older build's data.
