# Reviews

## 2027-01-07, at add15e7, after pins could be corrected

One bug, which takes a very large swap. None was found in corrections.

### What was tried
All of this was over HTTP, against the server on Postgres.
- 150 random histories of wires, deletions, corrections, previews and swaps, with choices, retirements, renames and split cables. All 5,368 swaps and 4,294 corrections agreed with a model written for this review.
- Odd correction bodies, the extreme voltages, names that look like SQL, JSON or nothing, bad ids and bad paging.
- Strangers, the lower roles, a revoked token, and repeated and reused idempotency keys.
- 200 races of three corrections, a swap and a revision's deletion, and 16 callers wiring or correcting at once.
- Killing the server during a swap, and retrying it on a second copy. The swap was done once.
- Boards of 2,000 wired pins, with the longest names, with 40 revisions, and while others wrote. Swaps took up to 2 seconds alone, and about 6 among other writes.
- Breaking the database's rules by hand, and the ceiling on deleted wires that README.md gives.

### Bug: a large swap is saved, but the workshop can never fetch its list
**Input.** Give every board, cable, connector, part, pin and signal a name of 100 four-byte characters, as `long` in test/largest.py does.
1. Record two boards with 200 passive pins each, a second revision of the first with the same pins, and a cable.
2. In that cable, add and then delete a wire between the boards for each of 20,000 different pairs of pins.
3. Swap in the second revision, with an `Idempotency-Key`. It gets 201, with 40,000 changes in 82 MB.
4. As the workshop, `GET /swaps/:id`.

**The right answer** is 200, with the list from step 3. SPEC.md says that the workshop gets a list, and README.md that this route has it. README.md also says that a swap takes 30,000 such deleted wires, and that the limit is that the list fits in one reply, which this one did.

**What it did.** It replied 507, "this needs more than a request's memory limit of 268435456 bytes: ask for less at a time", on every try and on a second copy of the server. There's no way to ask for less. Repeating step 3 under its key got 409 `already_done`, and the next swap listed no cables, since the wires count as reported. So the list can only be had from the swap's first reply, or from the database by hand.

These are other sizes. To save time, their deleted wires were copies of a real one, made in SQL. Each swap got 201.

| Names | Deleted wires | `GET /swaps/:id` |
|-|-|-|
| Ten letters | 100,000 | 200 |
| Ten letters | 150,000, which is README.md's figure | 507, or 500 for CPU time |
| The longest | 10,000 | 200 |
| The longest | 15,000 | 200 once, and then 500 for CPU time |
| The longest | 30,000, which is README.md's figure | 507 |

### For the owner to decide
Each of these was tried. All but the last are as README.md or NOTES.md describes.
1. **Should a correction that shows a wire to be unsafe leave a warning?** A lead finds that a wired 3.3 V output is really 12 V. The correction gets 409, so the register keeps 3.3 V, and a preview still says `keep` for that cable. Only that lead knows. This is NOTES.md's open question.
2. **Should the workshop hear at once of a deleted wire that has become unsafe?** If the lead deletes that wire, the correction gets 200. The real cable now joins 12 V to a 3.3 V input, but no route shows that wire until a swap of one of its boards is previewed or made.
3. **Should a correction be recorded?** Any lead can clear a voltage on any board, after which the far end can be corrected to anything. Nothing shows who did it, or the old value.
4. **Should a cable be kept if a wire was only just moved into it?** Delete a wire from one cable, and wire its pins in another. The list says `remake` for the first, and `keep` for the second, so the workshop is told to take the wire out and never to put it in.
5. **Should a connector's count of pins matter?** One that goes from 1 pin to 20 under the same `part` gets `keep`.
6. **Should deleted wires be limited?** With 40,000 of the longest waiting, the swap gets 500. To get past that, the team has to delete the cable or wire the pins again, and then the workshop never hears of those wires.
7. **Should a revision's body be allowed over 2 MB?** No page gives that limit. 2,000 pins with numbers and signals of 100 Chinese characters get 201 as UTF-8, but 413 if the client writes them as `\u` escapes, as Python does by default. A swap's body has room for escapes.

## 2027-01-07, at 25cb219, a second look at the same code

No new bug was found. The one above is still there: with 150,000 deleted wires, the swap got 201 and `GET /swaps/:id` got 507.

### What was tried
This review kept to what the one above doesn't list. It was also over HTTP, against the server on Postgres.
- Upgrading a filled database from the builds before deleted wires, renames and corrections, with the old build still running, and then going back. Records, lists, tokens and idempotency keys came through, apart from the losses that README.md gives.
- Four copies starting at once on an empty schema, a changed `ADMIN_TOKEN`, and a dump and restore.
- Six callers swapping three boards that share cables, and retiring and deleting wires, on two copies, while 675 database connections were cut, often just after a commit. Each of 1,062 swaps was done once, and carrying out their lists in order of id gave just the register's wires.
- Misspelled, repeated and malformed fields in swaps and revisions, lists of up to 6 MB, a revision with no connectors, paging through swaps as more were made, and README.md's example as it's written.
- The extreme voltages, and names with backslashes or U+FFFF, through a deleted wire and a saved list.
- A register of 20,000 wires, with ten of the largest swaps at once. All were done in about 10 seconds.
- The hardest plans that we could make: 2,000 signals renamed to one, 1,000 choices, and every plug of one cable scattered. Each took about 2 seconds or less. While 16 callers asked for the largest previews, no call failed, and a write took under 2 seconds.
- Deleting a board with many revisions of 2,000 pins. It took 11 seconds with 40. With 150 it got 503 after 31 seconds and changed nothing, and deleting the revisions first worked. That isn't counted as a bug, since only a board that has never been swapped can be deleted, and no team would record so many for one.

### For the owner to decide
Each of these was tried, and none goes against README.md or NOTES.md. The numbers follow on from the list above.

8. **Should a swap say which revision it was prepared against?** OBC's revision A has SDA and SCL mislabeled, and B and C both put that right. One lead previews A to C, with those two signals trading names, and gets `keep`. Another then swaps in B with the same renames. The first lead's swap still gets 201, but now it's from B, so the names trade again. The register joins SDA to SCL, and the workshop is told to `repin` a good cable into a crossed one. Nothing in the body can guard against that.
9. **Should the workshop be told of a new wire?** NOTES.md says that when both boards go from 3.3 V to 5 V, their wire can be retired and recorded again. Doing so gives `remake`, with the supply wire taken out, and then only `keep`, even after it's recorded again. A workshop that goes by the lists leaves the board without power. Question 4 is another case of this.
10. **Should a list take out a wire that the register still has?** Delete a board's wire and the board, record the board again, and wire the same places in the same cable. The next swap says `remake`, with both those places going to null, and doesn't mention the new wire that's there.
11. **Should a choice that changes a wire's signal be pointed out?** A 12 V supply feeds J1.1, which the new revision makes GND, passive with no voltage. Choosing that pin gets 201, although the 12 V input is free on J1.2. The cable is `keep`, with no `changes`, so nothing on the list shows the short to ground.
12. **Should two cables' plugs be allowed to land on one connector?** Cable X is on J1 and cable Y on J2, and the new revision moves Y's signal to J1. The swap goes ahead unasked, with `remake` for Y and `keep` for X. If J1 takes one plug, X has to be rebuilt too.
13. **Should names that look the same count as the same?** `µC` with a micro sign and `μC` with a Greek mu are both accepted as cables' names, as are `Wanjirũ` with its tilde joined and apart, and `A B` with one space and two. So one thing can be recorded twice, though invisible characters are refused.
