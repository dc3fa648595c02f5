# Reviews

## 2027-01-08, at 3a6a34a
I found three bugs, none of them in RETAG. All that follows was seen on the built server.

Each case begins on a new server with `--min-wash 30s`, the readers `a closet 1`, `b closet 2`, `c chute 1`, `out dock-out` and `in dock-in`, and ten sheets added together, A000 to A009. "a hears all" is one burst of the ten, and then 12 seconds of silence, unless times are given.

### Bugs, worst first

**1. A read from before a WRITEOFF undoes it.**
- Input: `a` hears all. Five seconds later, `WRITEOFF A000` gets `OK written-off 1`. No reader hears A000 again.
- Right: it stays written off. README.md says that items are written off "until they're read again". STOCK should have `clean=9`, and LOSSES one write-off.
- Seen: eight seconds later STOCK has `clean=10`, and LOSSES gives `OK 0`. After three sweeps that miss it, the discarded sheet is `in-use:1`. Its history has it return before it was written off:

      03:40:42 written-off received
      03:40:37 returned received
      03:40:37 moved stocked:1

- A busy reader makes the window longer, as when a torn sheet is pulled from the first cart off the truck. Set `PAR 1 sheet 10`, and add ten towels. `out` hears all. At 0 s, 37 seconds after that burst, `in` hears all, and then one towel every 8 s until 72 s. At 64 s, `WRITEOFF A000` is confirmed. Then `a` makes an empty sweep. The sheet is back as `received`, LOSSES gives `OK 0`, and RESTOCK says `sheet move 10 from=dock to=1` when the dock has 9.

**2. A busy chute pulls linen back from the laundry, and can cost it its wash.** No read here is a stray.
- Input: add ten towels too. `a` hears all twenty, and then makes three empty sweeps. At 0 s `c` hears the ten sheets, and then one towel every 8 s until 72 s. At 64 s `out` hears the ten sheets. `in` misses their return. From 119 s, `a` hears them twice.
- Right: the sheets are `at-laundry`, since the out lane heard them a minute after the chute last did. They end with `washes=1`, by rule 7 in NOTES.md. That's what happens if no towel goes down the chute.
- Seen: at 84 s COUNT has `at-laundry 0`, and the sheets are `soiled:1`. They end with `washes=0`:

      03:37:41 moved in-use:1
      03:38:57 moved at-laundry
      03:39:05 moved soiled:1
      03:39:52 moved stocked:1

- If `in` hears them too, so that no reader misses anything, they get their wash on the shelf. But with `PAR 1 sheet 10`, RESTOCK has `due=0` while they're away, and offers none from the dock once they're back.

**3. A written-off item's return is dated by a stray that later sweeps had ruled out.** I saw harm only to its history.
- Input: `a` hears all, `c` hears all, and `b` hears A000. `WRITEOFF A000`. Then `b` makes four empty sweeps, and hears A000.
- Right: it's stocked as of that last read. README.md says that three sweeps in a row that miss an item clear a closet's doubt.
- Seen: it's stocked as of the stray, before its write-off, and all through the sweeps that didn't hear it:

      03:37:41 written-off soiled:1
      03:38:28 returned soiled:1
      03:37:29 moved stocked:2

### For the owner to decide
README.md or NOTES.md allows each of these, but none is among the seven accepted limits.
1. **A repeated stray at a chute adds a wash,** despite rule 2 in NOTES.md. `c` hears A000 twice, 30 s pass, `in` hears all, and `a` hears all twice. A000 has one wash, though it never left its clean cart. With one read at the chute it has none.
2. **One pass can count as two reads.** Keep `c` busy with a towel every second, and let it hear A000 from 117 s to 124 s. The movement is cut at two minutes, so that lone stray makes a clean sheet `soiled:1`.
3. **Linen that's heard on the dock is called lost.** With `--overdue 60s` and `PAR 1 sheet 10`, `a` stocks six, and `in` hears the other four every 12 s. They're under half of their delivery, so they go overdue. RESTOCK says `short 4`, with `dock-left=0`.
4. **Two lone strays make a dirty sheet clean stock.** `b` only has to catch it in two sweeps. Or, if it went down the chute in a pair, `in` catches it `--min-wash` later and `b` catches it once. That sheet ends its real trip with two washes.
5. **A stray at each lane adds a wash.** `a` hears all, `out` hears A000, 30 s pass, and `in` hears A000. It's `received`, with one wash.
6. **Strays at the out lane move linen, or lose a wash.** Two tags of a waiting bundle of seven leave with another bundle. And a sheet that left its bundle alone gets no wash if `out` catches it on its way back and `in` misses it.
7. **A chute's doubt doesn't expire.** If `c` catches a clean sheet on its way to a room, then when it really goes down that chute, HISTORY dates `soiled` at the stray, before `in-use`.
8. **Replacing a closet's reader under a new name leaves its stock clean** until `--stale-stock` has passed. The new reader made four empty sweeps, and RESTOCK still said `sheet move 10 from=1 to=2`.
9. **A slip in ADD or RETAG is permanent.** After a mistyped `RETAG A002 B001`, the right one gets `tag_in_use`. An ADD of lower-case tags that leaves out the kind takes its first tag for the kind, and the right ADD then gets `other_kind`.
10. **Paging OVERDUE by a new tag can skip items without warning.** With all ten overdue, and after `RETAG A000 B000`, `OVERDUE B000` gives `OK 0`.
11. **A copied datagram can bring in a read from before its RETAG,** while that movement is open. README.md says so, but NOTES.md says that such a read is ignored.

### What else I tried, and found right
- New tags: a chain of them on a whole trip, a stray with three, and a retag during an open movement, just before a kill, and while written off. The longest tag, and a history of over 1,000 lines.
- Six supervisors racing for the same new tags while the server was killed. None of 15,580 confirmed tags was lost or shared.
- Records from the build before RETAG, with a par, a write-off and an open movement.
- Odd case, spacing and numbers, and a RETAG cut off in mid-line. Empty, random and oversized datagrams, extreme stamps, an unknown reader, and extreme flags.
- A second server on the same folder through a link, and a folder replaced while in use: it refuses to start or to write. A journal that's cut short opens without its end, and the log says so.
- Sweeps of 9,000 items sent without a pause, and 2,000 closets sweeping 500,000 items together. No datagram was dropped.

I didn't try a full disk or a clock that's set back.
