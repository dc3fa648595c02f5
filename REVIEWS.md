# Reviews
Bugs 1 and 2 of both reviews have been fixed, and so has a chute's repeated stray (the first review's items 1 and 2, though a closet can still hear one pass twice). The owner has left the rest as limits, including each review's bug 3.

## 2027-01-08, at 3a6a34a
I found three bugs, none of them in RETAG. All that follows was seen on the built server.

Each case begins on a new server with `--min-wash 30s`, the readers `a closet 1`, `b closet 2`, `c chute 1`, `out dock-out` and `in dock-in`, and ten sheets added together, A000 to A009. "a hears all" is one burst of the ten, and then 12 seconds of silence, unless times are given.

### Bugs, worst first

**1. A read from before a WRITEOFF undoes it.**
- Input: `a` hears all. Five seconds later, `WRITEOFF A000` gets `OK written-off 1`. No reader hears A000 again.
- Right: it stays written off. README.md says that items are written off "until they're read again". STOCK should have `clean=9`, and LOSSES one write-off.
- Seen: eight seconds later STOCK has `clean=10`, and LOSSES gives `OK 0`. After three sweeps that miss it, the discarded sheet is `in-use:1`. Its history has it return before it was written off:

      03:40:42 written-off received
      03:40:37 returned received
      03:40:37 moved stocked:1

- A busy reader makes the window longer, as when a torn sheet is pulled from the first cart off the truck. Set `PAR 1 sheet 10`, and add ten towels. `out` hears all. At 0 s, 37 seconds after that burst, `in` hears all, and then one towel every 8 s until 72 s. At 64 s, `WRITEOFF A000` is confirmed. Then `a` makes an empty sweep. The sheet is back as `received`, LOSSES gives `OK 0`, and RESTOCK says `sheet move 10 from=dock to=1` when the dock has 9.

**2. A busy chute pulls linen back from the laundry, and can cost it its wash.** No read here is a stray.
- Input: add ten towels too. `a` hears all twenty, and then makes three empty sweeps. At 0 s `c` hears the ten sheets, and then one towel every 8 s until 72 s. At 64 s `out` hears the ten sheets. `in` misses their return. From 119 s, `a` hears them twice.
- Right: the sheets are `at-laundry`, since the out lane heard them a minute after the chute last did. They end with `washes=1`, by rule 7 in NOTES.md. That's what happens if no towel goes down the chute.
- Seen: at 84 s COUNT has `at-laundry 0`, and the sheets are `soiled:1`. They end with `washes=0`:

      03:37:41 moved in-use:1
      03:38:57 moved at-laundry
      03:39:05 moved soiled:1
      03:39:52 moved stocked:1

- If `in` hears them too, so that no reader misses anything, they get their wash on the shelf. But with `PAR 1 sheet 10`, RESTOCK has `due=0` while they're away, and offers none from the dock once they're back.

**3. A written-off item's return is dated by a stray that later sweeps had ruled out.** I saw harm only to its history.
- Input: `a` hears all, `c` hears all, and `b` hears A000. `WRITEOFF A000`. Then `b` makes four empty sweeps, and hears A000.
- Right: it's stocked as of that last read. README.md says that three sweeps in a row that miss an item clear a closet's doubt.
- Seen: it's stocked as of the stray, before its write-off, and all through the sweeps that didn't hear it:

      03:37:41 written-off soiled:1
      03:38:28 returned soiled:1
      03:37:29 moved stocked:2

### For the owner to decide
README.md or NOTES.md allows each of these, but none is among the seven accepted limits.
1. **A repeated stray at a chute adds a wash,** despite rule 2 in NOTES.md. `c` hears A000 twice, 30 s pass, `in` hears all, and `a` hears all twice. A000 has one wash, though it never left its clean cart. With one read at the chute it has none.
2. **One pass can count as two reads.** Keep `c` busy with a towel every second, and let it hear A000 from 117 s to 124 s. The movement is cut at two minutes, so that lone stray makes a clean sheet `soiled:1`.
3. **Linen that's heard on the dock is called lost.** With `--overdue 60s` and `PAR 1 sheet 10`, `a` stocks six, and `in` hears the other four every 12 s. They're under half of their delivery, so they go overdue. RESTOCK says `short 4`, with `dock-left=0`.
4. **Two lone strays make a dirty sheet clean stock.** `b` only has to catch it in two sweeps. Or, if it went down the chute in a pair, `in` catches it `--min-wash` later and `b` catches it once. That sheet ends its real trip with two washes.
5. **A stray at each lane adds a wash.** `a` hears all, `out` hears A000, 30 s pass, and `in` hears A000. It's `received`, with one wash.
6. **Strays at the out lane move linen, or lose a wash.** Two tags of a waiting bundle of seven leave with another bundle. And a sheet that left its bundle alone gets no wash if `out` catches it on its way back and `in` misses it.
7. **A chute's doubt doesn't expire.** If `c` catches a clean sheet on its way to a room, then when it really goes down that chute, HISTORY dates `soiled` at the stray, before `in-use`.
8. **Replacing a closet's reader under a new name leaves its stock clean** until `--stale-stock` has passed. The new reader made four empty sweeps, and RESTOCK still said `sheet move 10 from=1 to=2`.
9. **A slip in ADD or RETAG is permanent.** After a mistyped `RETAG A002 B001`, the right one gets `tag_in_use`. An ADD of lower-case tags that leaves out the kind takes its first tag for the kind, and the right ADD then gets `other_kind`.
10. **Paging OVERDUE by a new tag can skip items without warning.** With all ten overdue, and after `RETAG A000 B000`, `OVERDUE B000` gives `OK 0`.
11. **A copied datagram can bring in a read from before its RETAG,** while that movement is open. README.md says so, but NOTES.md says that such a read is ignored.

### What else I tried, and found right
- New tags: a chain of them on a whole trip, a stray with three, and a retag during an open movement, just before a kill, and while written off. The longest tag, and a history of over 1,000 lines.
- Six supervisors racing for the same new tags while the server was killed. None of 15,580 confirmed tags was lost or shared.
- Records from the build before RETAG, with a par, a write-off and an open movement.
- Odd case, spacing and numbers, and a RETAG cut off in mid-line. Empty, random and oversized datagrams, extreme stamps, an unknown reader, and extreme flags.
- A second server on the same folder through a link, and a folder replaced while in use: it refuses to start or to write. A journal that's cut short opens without its end, and the log says so.
- Sweeps of 9,000 items sent without a pause, and 2,000 closets sweeping 500,000 items together. No datagram was dropped.

I didn't try a full disk or a clock that's set back.

## 2027-01-08, a second review, at e073fd9
I found three more bugs. In each, a stray moves a sheet against its cart, which SPEC.md rules out. None needs a busy reader. All that follows was seen on the built server, except that the server's clock was set back in a simulation.

The cases begin as above, with one more reader, `d chute 0`, lower down the same chute. Sheets go by their last digit. "Used" means that `a` hears all, and then makes three empty sweeps. "Wait" is 30 more seconds.

### Bugs, worst first

**1. A lone stray takes a sheet from a returning cart, and its wash with it, if the out lane missed only that sheet.**
- Input: used. `c` hears 0, and then 1–9. `out` hears 1–9, and misses 0. Wait. `in` hears all. `out` catches 0 as the clean cart goes by. `a` hears all twice.
- Right: the stray moves nothing, and all ten have one wash, by rules 3 and 7 in NOTES.md. It also says that the out lane doesn't move "a tag or two of a bundle among fewer than half as many as the in lane heard". The sheet does get its wash if `out` missed the whole cart, or if there's no stray.
- Seen: after the stray, COUNT has `received 9` and `at-laundry 1`. A000 ends with `washes=0`.
- The wash is also lost in each of these:
  - `c` catches the stray, in place of `out`.
  - Sheets 0 and 1 go down the chute as a pair, and both are missed and later caught. So it isn't just accepted limit 6.
  - `out` misses the whole cart, and `in` hears 0 once more after hearing all, before the stray.
- README.md's proved section reads as if it ruled this out: "unless they're among at least half as many items as came in with it".

**2. Once the in lane hears a bundle that the chute doubted, strays can take from it.** That's any bundle that's a small part of its cart, and goes down the chute before its closet has missed it three times.
- Input: `a` hears all. `c` hears 0–4. `a` hears 5–9 three times. Wait. `in` catches 0–2 of the waiting bundle. `b` catches 0, once. The out lane hears nothing.
- Right: A000 stays with its bundle, with no wash. NOTES.md says that once the in lane has heard half of a waiting bundle, "a closet that hears less than half has to hear them twice". That's what happens if the three sweeps come before the chute's read.
- Seen: the dirty sheet is `stocked:2 washes=1`, and STOCK has `2 sheet clean=1`.
- It loses real washes too. Add twenty towels, and let `a` hear all thirty. `c` hears the ten sheets, and `a` the towels three times. `out` misses the sheets. Wait. `in` hears all ten, `out` catches 0–2, and `a` hears all thirty twice. NOTES.md says that the out lane "doesn't move less than half of it". But those three go `at-laundry`, and A000 ends with `washes=0`. It also loses its wash if the only stray is `c` catching 0. With the sweeps before the chute's read, it keeps its wash both times.

**3. A second reader on the chute lets a lone stray send a waiting sheet to the laundry.**
- Input: `a` hears all. `c` hears 0–3. A second later `d` hears 1–3 as they fall, and misses 0. `a` hears 4–9 three times. `out` catches 0, and nothing else.
- Right: A000 stays with its bundle of four. README.md says that "the out lane never moves the only tag that it hears of a waiting bundle". It does stay if `d` hears all four, or none. Accepted limit 6 is about a sheet that the first reader missed, and here the first heard them all.
- Seen: COUNT has `at-laundry 1`. With `--overdue-laundry 60s`, LOSSES later blames the laundry: `at-laundry sheet overdue=1`. The sheet also moves if `d` hears only 0.
- With 200 bundles of five, and lower readers that miss 10% of tags, `out` caught one tag of each bundle, and moved 24 of them.

### For the owner to decide
README.md or NOTES.md allows each of these, and none is in the list above.
1. **Throwing out written-off linen by the dock blames the laundry.** `a` hears all, three are written off, and `out` hears those three leave. LOSSES drops the write-offs, RESTOCK has `due=3`, and later LOSSES says `at-laundry sheet overdue=3`.
2. **Linen that comes back in ones and twos stays at the laundry until it's shelved.** `in` hears eight of a cart of ten, and then the other two, three times. Those two go overdue `at-laundry`.
3. **Correcting a reader's clock silences it.** `out` sends one burst stamped four minutes ahead, and then keeps true time. Its next cart is dropped as a `repeat`, and gets no wash.
4. **Any burst from a closet is a sweep.** After three that hold only a guest's tag, a full shelf is `in-use`, and RESTOCK says `short 10`. It takes two whole sweeps to put that right. So a closet's reader must never send only what's new.
5. **A sweep of over about 320 usual tags has to be split,** or it's dropped whole. Six datagrams of 400 tags left the reader at `heard=never`. The log had one line, with no count and no reader's name.
6. **A stray at a chute makes a sheet that's in use `soiled`.** It's then overdue after `--overdue` and not `--overdue-in-use`, and LOSSES puts it at the chute.
7. **Setting the server's clock back comes off the time at the laundry.** If that leaves less than `--min-wash`, the cart gets no wash.

### What else I tried
- The first review's bug 2 also puts linen on the wrong floor. After "used", `c` hears 0–3, `d` hears them a second later, and `c` hears 4 four seconds after that. The four are `soiled:0`, though they went down on floor 1.

These were right:
- Writes that fail, by a limit on file size in place of a full disk. Commands got `ERR down` and changed nothing, and reports still worked. Once there was room, the waiting movement was settled with its own time.
- The server's clock set back an hour before each read of a trip, apart from the case above.
- 25 rounds of sweeps of 100,000 items among 250,000, with six kills. The counts stayed exact, and the folder was never seen above 175 MB.
- 300 RESTOCKs sent at once during those sweeps. No datagram was dropped, and a stray that was heard all the while stayed one read.
- SIGTERM in mid-movement, a second server on the readers' port, a closet's reader moved to another floor, and two closets that hear the same shelf.
