# Attributes Along A Pipe

An HTTP service where a gas network defines properties that vary along its mains, and saved views
return the exact stretches that meet their conditions. One server holds one network. Every distance
is a whole number of centimeters from the start of a pipe.

## Run it
Build it with `stet build`, and start it with the first administrator's name and password. It listens
on `HOST` and `PORT` (127.0.0.1:8080), and keeps its data in the folder `DATA` (data/).

```sh
ADMIN_NAME=ada ADMIN_PASSWORD='a long password' tmp/main
```

In another shell, define two properties, survey a pipe, and find the iron within 5 m of a valve:

```sh
field() { python3 -c "import json, sys; print(json.load(sys.stdin)['$1'])"; }
token=$(curl -s 127.0.0.1:8080/login --json '{"name":"ada","password":"a long password"}' | field token)
api() { curl -s -w '\n' -H "Authorization: Bearer $token" "127.0.0.1:8080$1" ${2:+--json "$2"}; }

api /properties '{"name":"material","shape":"stretch","must_cover":true,
  "values":{"type":"choice","choices":["iron","steel","plastic"]}}'
api /properties '{"name":"valve","shape":"point","values":{"type":"text"}}'

pipe=$(api /pipes '{"name":"High Street","length_cm":5000}' | field id)
api /pipes/$pipe/records '{"revision":0,"records":[
  {"property":"material","from_cm":0,"to_cm":5000,"value":"iron"},
  {"property":"valve","at_cm":2000,"value":"V17"}]}'
api /pipes/$pipe/reroutes '{"revision":0,"from_cm":2200,"to_cm":2300,"new_length_cm":150}'
api /pipes/$pipe/lengths/material   # 4900 cm of iron, and 150 cm unknown

view=$(api /views '{"name":"Iron near a valve","condition":{"all":[
  {"has":{"property":"material","one_of":["iron"]}},
  {"near":{"within_cm":500,"of":{"property":"valve"}}}]}}' | field id)
api /views/$view/matches            # 1500 to 2200, and 2350 to 2500
```

## Routes
Everyone who's signed in may read everything, and an administrator may do everything. A `?` marks a
field that can be left out.

| Route | Who writes | Body or reply |
|-|-|-|
| `POST /login`, `POST /logout` | anyone | `name`, `password` |
| `PUT /me/password` | anyone | `old_password`, `new_password` |
| `GET`, `POST /people` | administrator | `name`, `password`, `role` (administrator, surveyor or planner) |
| `PATCH /people/:id` | administrator | `role?`, `disabled?` |
| `GET`, `POST /properties` | administrator | `name`, `shape` (stretch or point), `values`, `unit?`, `single_valued?` (true), `must_cover?` (false) |
| `GET`, `PATCH`, `DELETE /properties/:name` | administrator | `must_cover?`, `add_choices?` |
| `GET`, `POST /pipes` | surveyor | `name`, `length_cm` |
| `GET`, `PATCH`, `DELETE /pipes/:id` | surveyor; administrator to delete | `name` |
| `GET`, `POST /pipes/:id/records` | surveyor | `revision`, `records` |
| `POST /pipes/:id/erasures` | surveyor | The same. A record with no `value` erases every value there |
| `POST /pipes/:id/reroutes` | surveyor | `revision`, `from_cm`, `to_cm`, `new_length_cm`, `note?` |
| `POST /pipes/:id/cuts` | surveyor | `revision`, `from_cm`, `to_cm`, `new_pipe_name` if two pipes are left, `note?` |
| `GET /pipes/:id/log` | | Its cuts and reroutes |
| `GET /pipes/:id/lengths/:name` | | A property's `known` lengths by value, and `unknown_cm` |
| `GET /pipes/:id/gaps`, `GET /gaps` | | Where a property that must cover the pipe is unknown |
| `GET`, `POST /views` | planner | `name`, `condition` |
| `GET`, `PUT`, `DELETE /views/:id` | its planner | The same |
| `GET /views/:id/matches` | | Each pipe's matching `stretches`, with their lengths |

- **Values** are `{"type":"choice","choices":[…]}`, `{"type":"text"}`, or `{"type":"number"}` for whole
  numbers, which may have a `min` and a `max`.
- **A record** has a `property`, a `value`, and either `from_cm` and `to_cm`, or `at_cm` for a point.
- **A pipe's `revision`** starts at 0, and goes up with each cut or reroute. Send the one that you
  measured on. Any other gets 409, since the distances may have moved.
- **A valve** or other point stays when two reroutes meet at it, since each leaves pipe beside it. If it
  was dug up, erase it.
- **A pipe holds at most 10,000 values,** and a stretch counts once for each piece that overlapping
  stretches of its property divide it into. A record, or a reroute or an erasure that splits a stretch,
  gets 409 `pipe_full` if it would pass that, and the pipe goes on showing what it did. Erase whole
  records to make room, or cut the pipe in two, and then send it again.
- **Lists** come in pages, except for people and one pipe's records or gaps. Pass `next` as `?from=`
  until it's null. `?limit=` sets a page's size. A page of matches or gaps may be empty and still have
  a `next`. Every list but a view's matches goes on across changes.
- **A view's pages** are all of one moment, so its whole length is the sum of their `page_length_cm`.
  If any pipe or that view has changed since the first page was read, even if it was changed back, a
  later page gets 409 `stale_page`. Start again from the first page, which never gets that. Nothing else
  makes a reading stale, not even a restart, and the same `next` can be read twice.
- **A refusal** is `{"error": code, "message": …}`. A write that repeats an `Idempotency-Key` header
  isn't made twice.

| Condition | Holds where |
|-|-|
| `{"has": TEST}` | a stretch has a value that passes the test |
| `{"near": {"within_cm": N, "of": TEST}}` | a point or a stretch that passes is within N cm along the same pipe |
| `{"unknown": "material"}` | the property has no value |
| `{"all": […]}`, `{"any": […]}`, `{"not": …}` | all of them hold, any does, or it doesn't. So "not plastic" includes unknown material |

A test is `{"property": NAME}`, narrowed by `one_of` (a list of values), or by `min` and `max`, which
are included. Old pipe might be `{"has":{"property":"laid","max":1959}}`. Leave a field out for no
filter. A null gets 400, with a message that names the field.

## What's proved
The proofs are about calls that return, so they don't rule out a panic, which fails that request and
saves nothing. They take the store's word that a row reads back as it was put.

**Of every survey:**
- A single-valued property never has two values at a spot. The values of any other are in order and
  never repeated, so the same combination is always the same list.

**Of what a surveyor's request saves** (src/works.stet):
- A batch changes the spots that its records name, as if they were applied in order, and no other
  spot or pipe. It's saved only if each record has a known property, a place on the pipe and an
  allowed value.
- After a reroute, new pipe has no values, except for a point at a joint with old pipe. After a
  reroute or a cut, the old pipe that's left has all that it had, at the right distances.
- A cut saves its first piece under the pipe's id, and a second as a new pipe that replaces none.
- Each of those is saved only if it names the pipe's current revision.
- These functions accept a valid request, unless the check of the quotas or of the pipe's name
  refuses it.

**Of every route, including any that's added later.** These are also checked at every write.
- A logged reroute or cut takes its pipe to the next revision, and leaves exactly the pipes that its
  entry describes.
- A pipe's length changes only with its revision, which goes up by one with a new log entry. The log
  only grows.
- Only a role that the table in src/access.stet allows can change a property, a pipe or a view.
- A definition only gains choices, or changes whether it must cover a pipe.
- The pipes have a version, which goes up if any pipe is added, changed or deleted, and otherwise stays
  as it is. A view that's changed gets a later version of its own.

The compiler also keeps other modules from editing the pipes except through src/state.stet, where the
one method that replaces a survey refuses any revision but the current one. Nothing makes a new route
pass it the revision from its request, or stops one from deleting a pipe and adding it again instead.
That's left to the route's tests.

**Of what's read from one pipe:**
- Its list of records has every point and every stretch once, in order, and nothing else. A stretch
  has its value all the way and can't be made longer, so equal stretches that touch are joined.
- Its lengths list each value or combination on the pipe once, and no other. Each of them, and the
  unknown length, is the exact count of such centimeters, and they add up to the pipe's length.
- Its matches for a view cover every centimeter that meets the condition and no other, and their
  total is the count of those. They're in order, don't touch, and have the right lengths.
- Its gaps are as exact, and it's complete just when no property that must cover it is unknown.

**Of the check that a later page of matches gets:**
- It passes just when its cursor is that view's, has the current versions of the pipes and of the
  view, and names a pipe that exists.

**Of the check that a view gets before it's saved:**
- A condition passes only if its properties exist, it tests points only with `near`, it lists only
  allowed values, and some allowed value would pass each test. Each test is judged by itself, so two
  can still contradict each other.
- Such a condition is refused only by the check of its size, which includes an empty `all` or `any`.

**Only checked at every write:** that a pipe keeps each property in the shape and with the number of
values that its definition allows; that a property in use stays; that a pipe's revision is the number
of its log entries; that names of pipes are unique; and the limits on properties and views.

**Only tested:**
- The handlers, which read a request, pass its pipe and body to those functions, and write the reply.
- What the claims take from the code: which values a property allows, the order in which values sort,
  and the table of roles.
- That a view is saved with every filter that was sent, and that a null for one is refused.
- A pipe's quotas, a condition's size, refusing a bad definition, and accounts.
- Paging: writing and reading a cursor, making that check, visiting each pipe once, and a page's total
  across pipes. So it's tested, and not proved, that a reading's pages add up to the view's length.
- Surveyors who write at the same time, and surviving a crash.

src/model.tests compares the replies with a model that keeps each centimeter of a small network. It
generates batches, cuts, reroutes, stale writes, conditions and page sizes, and interrupts readings of
a view with writes, repeated requests and restarts. test/run.py fills a pipe to its limits.
