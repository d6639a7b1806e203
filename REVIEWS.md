# Reviews

## 2027-01-07, at ed633a7: no bug found

### What was tried, on the built server
- **A new model,** in which each centimeter keeps its identity. It agreed with the server on 180,000
  random changes to short pipes, with 4,800 carried batches, 31,000 undos and 300 kills. It compared
  records, refusals, what each change lost, every pipe's whole past, and paged views.
- **Odd input:** extreme revisions and change numbers, fractions, repeated and unknown fields, nulls,
  broken UTF-8, names with a NUL or an emoji, and conditions up to 5,000 levels deep.
- **Callers:** a stranger, each role, a demoted and a disabled person, a repeated `Idempotency-Key`
  across a kill, eight undos of one change at once, and two administrators who demote each other. Late
  batches that raced reroutes and a kill were all whole and in the right place, and none that got 200
  was lost.
- **Storage:** a second server on the same folder, and a file cut short, are both refused at the start.
  A folder reached through a link opens.
- **Size:** 30,000 pipes, 1,000 properties with up to 1,000 choices, 1,000 large views, and the past of
  a nearly full pipe through 3,000 reroutes or 2,000 cuts. The slowest reply took 1.2 s.

### For the owner to decide
None of these breaks a rule, and most are deliberate, but each could hurt a user. The likeliest is first.
1. **A late batch overrides newer work, with no warning.** Record valve V1 at 3,000, and reroute 1,000 to
   1,200 with 350 cm. At revision 1, record plastic from 3,150 to 4,150, and erase V1, which was dug up.
   Then carry iron from 0 to 5,000 and V1 at 3,000 from revision 0. It gets 200, the plastic is iron,
   and V1 is back. Only the change's `lost` shows the plastic. Should such a batch be refused, or say
   what it replaced?
2. **Only a pipe's records take `as_of`, and the other routes ignore it.** For a pipe that was 5,000 cm
   at change 1 and is now 5,150, `/pipes/:id?as_of=1` gives 200 with 5,150. So do its `/lengths/material`
   and `/gaps`. Someone who looks into an incident could take today's figures for the past's. Should
   those get 400?
3. **Deleting a property can make a slip permanent.** Record iron throughout, and the only coating from
   500 to 600. Mistype a reroute as 400 to 4,500. Now the coating is unused, so deleting it gets 204, and
   undoing the reroute gets 409 `property_gone` for good. The iron has to be entered again from `lost`.
   Should the deletion warn of that?
4. **A reroute that was undone stops a late batch,** though every distance is back where it was. It gets
   409 `stale_revision`, as the ticket asks, so one corrected slip means shifting by hand again.
5. **Records can outlast the pipe that they describe.** A valve at 1,000 is still listed after reroutes
   of 1,000 to 1,200 and 800 to 1,000. And a full pipe refuses a reroute within its iron with 409
   `pipe_full`, and goes on showing the iron. Both are settled rules, and README.md gives the way out.
6. **A burst of writes to a very large pipe takes a lot of disk for a while.** On a pipe with 9,900
   texts of 200 bytes, 1,000 batches of one record took the data folder from 88 MB to 4.2 GB. It fell
   to 9 MB within a minute of the last write. A longer burst reached 7 GB. Should README.md say how much
   room to leave?

The three open questions in NOTES.md are answered as it says, and are still the owner's. Its limit on
carrying holds too: a batch went through 15,000 reroutes, and at 25,000 it got 422 and saved nothing.

## 2027-01-07, at 31e4f4b: one small bug

This review looked where the one above didn't.

### Bug: a write that's repeated after a day is made twice
- **Input:** Add a pipe of 5,000 cm [1]. Record iron from 0 to 5,000, with `Idempotency-Key: k` [2], and
  then plastic from 1,000 to 2,000, with no key [3]. After 25 hours, the same surveyor sends the iron's
  request again with its key, as a device might on Monday if it lost Friday's reply.
- **Right answer:** The plastic stays, and there's no change 4. README.md says that a write that repeats
  a key "isn't made twice", and the ticket on history that it "takes no number". Neither they nor
  NOTES.md give a time limit.
- **What it did:** It replied 200 and made change 4, which lost the plastic. The pipe was iron throughout.
  After 23 hours, the same repeat changed nothing. This was seen in a scene, with the committed code on a
  simulated clock.

Undoing change 4 brings the plastic back, if anyone notices. If a day is enough for the owner, then it's
README.md's promise that's wrong.

### What else was tried, on the built server
- **Upgrades:** about 1,000 random requests to the first build (4c46a3f), and then 2,000 more on that
  data, across today's build and the one before late batches (af3aa4c). Pipes, logs, gaps and views read
  the same after each switch, and 13,800 readings of the past were exact. The first build refuses data
  that has a history, and leaves it intact.
- **Storage that fails in use:** a journal that can't grow gets 507, and writes go on once it can. A data
  folder that's replaced under the server gets 503. Neither lost a write that had been accepted.
- **Accounts:** 1,100 people, odd names and passwords, and other spellings of one's own id. Tokens that a
  logout, a new password or disabling ended stay ended, after enabling and a kill.
- **Bodies and keys:** chunks, gzip, a byte order mark, other content types, exponents, escaped names and
  misplaced fields. One key was sent with another body, on another route and by another person.
- **Every paged list but matches,** by ones and sevens, with a kill between pages and odd names in cursors.
- **Size:** 200,000 changes to one pipe, a full pipe deleted and brought back 150 times, pipes full of
  points or of overlaps, and 16 heavy readers beside a writer. The slowest heavy request by itself took 0.35 s.
- **README.md's examples** give what their comments say.

### For the owner to decide
These are beside the six above. None breaks a rule, and the likeliest is first.
1. **An erasure that misses looks like one that worked.** With valve V1 at 2,000, erasing V1 at 1,999, or
   v1 at 2,000, gets the usual 200, and the valve stays. Should the reply say what was erased?
2. **A forgotten password can't be replaced.** `PATCH /people/:id` refuses `password`, and an account is
   never deleted, so the person needs a new name and id. Should an administrator be able to reset one?
3. **A large, busy network's view can't be read to its end.** With 20,000 pipes of 50 values, a reading
   took 11 pages and 0.4 s. Five writes a second, to a property that the view doesn't use, made all of 30
   readings stale, and one every 2 s made 6 stale. The ticket asked for that refusal, but a slower reader
   would meet it sooner. Should later pages be read as of the first one's change?
4. **Cutting a full pipe to make room, as README.md suggests, changes what views find.** With iron from 0
   to 5,000 and a valve at 2,000, iron within 500 cm of a valve is 1,000 cm. After a cut of no length at
   2,000 it's 500 cm, since `near` stops at a pipe's end. Should that advice carry a warning?
5. **A rename can hide a pipe from someone who's paging.** Of A, B and C, read A and B with
   `/pipes?limit=2`, and rename C to AA. The next page is empty, and is the last. Is that acceptable?
6. **The past keeps a deleted property's numbers, but not its unit.** Record a pressure of 75 in mbar,
   undo that, delete the property and define it again in bar. `as_of` shows 75, and the only definition
   says bar. Should old definitions be kept?
7. **The history is all in memory, and nothing frees it.** With `STET_MEMORY=256M`, 1,839 batches that each
   replaced the same 100 long texts filled it. Records and undos then got 507, and deleting the pipe made
   no room. Reads went on. Should README.md say how much memory to allow?
