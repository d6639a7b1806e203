# Reviews

## 2027-01-07, at ed633a7: no bug found

### What was tried, on the built server
- **A new model,** in which each centimeter keeps its identity. It agreed with the server on 180,000
  random changes to short pipes, with 4,800 carried batches, 31,000 undos and 300 kills. It compared
  records, refusals, what each change lost, every pipe's whole past, and paged views.
- **Odd input:** extreme revisions and change numbers, fractions, repeated and unknown fields, nulls,
  broken UTF-8, names with a NUL or an emoji, and conditions up to 5,000 levels deep.
- **Callers:** a stranger, each role, a demoted and a disabled person, a repeated `Idempotency-Key`
  across a kill, eight undos of one change at once, and two administrators who demote each other. Late
  batches that raced reroutes and a kill were all whole and in the right place, and none that got 200
  was lost.
- **Storage:** a second server on the same folder, and a file cut short, are both refused at the start.
  A folder reached through a link opens.
- **Size:** 30,000 pipes, 1,000 properties with up to 1,000 choices, 1,000 large views, and the past of
  a nearly full pipe through 3,000 reroutes or 2,000 cuts. The slowest reply took 1.2 s.

### For the owner to decide
None of these breaks a rule, and most are deliberate, but each could hurt a user. The likeliest is first.
1. **A late batch overrides newer work, with no warning.** Record valve V1 at 3,000, and reroute 1,000 to
   1,200 with 350 cm. At revision 1, record plastic from 3,150 to 4,150, and erase V1, which was dug up.
   Then carry iron from 0 to 5,000 and V1 at 3,000 from revision 0. It gets 200, the plastic is iron,
   and V1 is back. Only the change's `lost` shows the plastic. Should such a batch be refused, or say
   what it replaced?
2. **Only a pipe's records take `as_of`, and the other routes ignore it.** For a pipe that was 5,000 cm
   at change 1 and is now 5,150, `/pipes/:id?as_of=1` gives 200 with 5,150. So do its `/lengths/material`
   and `/gaps`. Someone who looks into an incident could take today's figures for the past's. Should
   those get 400?
3. **Deleting a property can make a slip permanent.** Record iron throughout, and the only coating from
   500 to 600. Mistype a reroute as 400 to 4,500. Now the coating is unused, so deleting it gets 204, and
   undoing the reroute gets 409 `property_gone` for good. The iron has to be entered again from `lost`.
   Should the deletion warn of that?
4. **A reroute that was undone stops a late batch,** though every distance is back where it was. It gets
   409 `stale_revision`, as the ticket asks, so one corrected slip means shifting by hand again.
5. **Records can outlast the pipe that they describe.** A valve at 1,000 is still listed after reroutes
   of 1,000 to 1,200 and 800 to 1,000. And a full pipe refuses a reroute within its iron with 409
   `pipe_full`, and goes on showing the iron. Both are settled rules, and README.md gives the way out.
6. **A burst of writes to a very large pipe takes a lot of disk for a while.** On a pipe with 9,900
   texts of 200 bytes, 1,000 batches of one record took the data folder from 88 MB to 4.2 GB. It fell
   to 9 MB within a minute of the last write. A longer burst reached 7 GB. Should README.md say how much
   room to leave?

The three open questions in NOTES.md are answered as it says, and are still the owner's. Its limit on
carrying holds too: a batch went through 15,000 reroutes, and at 25,000 it got 422 and saved nothing.
