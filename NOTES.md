# Notes

## Open questions
None.

## Rules that must always hold
Where the reads can't settle an answer, rules 2, 3, 5 and 7 give way to the limits below and in
README.md.
1. Every item is in exactly one state.
2. Repeated reads never add a wash, and that includes a repeated stray.
3. A lone stray read can't move an item against stronger evidence from its cart.
4. A written-off item that reappears returns with its history intact.
5. Clean stock counts only what a closet's reader still hears on its shelves.
6. Only our readers and supervisors can change the records, and a confirmed change survives a crash.
7. Linen that really goes round the loop still gets its wash and reaches its shelf, though one reader
   misses it.
8. The restock list never promises linen that isn't there: it takes no more from the dock than the
   dock has, and takes no floor below its par.
9. It fills no floor above its par, and leaves none short while linen that it may use is left over.
10. The list is only advice, and changes no record.
11. Only a supervisor can change a par, and a confirmed par survives a crash.
12. A tag belongs to one item at most, and never passes to another.
13. Retagging neither adds nor loses an item or a wash, and keeps all of the item's history.
14. Only a supervisor can retag, and a confirmed new tag survives a crash.
15. An earlier read never undoes a later read or a confirmed write-off.

## Other rules that a user would notice
- There's room for 500,000 items, 200 kinds and 2,000 readers, after which the reply is `ERR full`.
  Items, tags, kinds and history are never removed.
- A name is 1 to 32 of `a-z`, `0-9`, `-` and `_`, and a floor is from -99 to 999.
- Adding a tag again changes nothing, even if it's written off. As another kind, it's refused.
- An item counts once in a movement or a WRITEOFF, however many of its tags are there. So a stray
  with three tags is still a lone stray.
- A new tag counts from when it's given. An earlier read of it is ignored, even if that movement is
  still open. But until it ends, a copy of that datagram counts as a read.
- Giving an item one of its own tags again doesn't make that its latest, and is `OK retagged` even
  when there's no room for new tags.
- OVERDUE's `after-tag` is only a place in the order of the tags that items were added with. A new tag
  doesn't stand for its item there.
- A movement also ends after two minutes, or at 10,000 items, so one closet's reader can cover fewer
  than that. Bursts that arrive just as it fills are dropped.
- A burst is dropped unless its stamp is later than all those in its reader's last movement, even if
  the reader has since been moved, or retired and installed again. It's also dropped if it brings
  the open movement neither a later stamp nor another item, or if any word in it isn't a tag.
- A burst is timed when it's saved. So a restart, or one write, that takes 10 seconds ends a movement,
  and a silence that falls while others are being settled doesn't.
- While a finished movement can't be saved, as on a full disk, every new burst is dropped.
- Events are timed by the server's clock: a read at the last burst that had the item, and a miss at
  the last burst of its sweep.
- If a movement hears an item again after another reader has, that's a new read, in its own place in
  the order. But it never bears out that movement's own doubt.
- WRITEOFF first waits for the bursts that have reached the server to be saved. One that arrives
  between the request and its reply may count as earlier or later.
- A read that's still waiting when its item is written off moves nothing. It shows among the item's
  last places, and is company for the rest of its cart.
- In records from before reads were kept in order, an unfinished movement's reads count as of its
  last burst, and don't undo a write-off that was made since it began.
- A movement that has ended still counts if its reader is moved or retired while it waits.
- Moving or retiring a reader drops its unfinished movement. What was on its shelves stays there
  until another reader hears it, and still counts as clean until `--stale-stock` has passed.
- An item that's missed isn't moved along with its cart, since it may be the one that was lost. So if
  the dock misses one that the laundry then loses, LOSSES puts it at the stage before.
- A read at dock-in, sooner than `--min-wash` after the item was last confirmed, doesn't move it,
  unless it was written off from a shelf.
- Once the in lane has heard half or more of a waiting bundle, it may be back clean. So the out lane
  doesn't move less than half of it, and a closet that hears less than half has to hear them twice.
  A chute needs most of it. That's so whether or not the chute believed it at first.
- A used or soiled item that the in lane doubts belongs with all that it heard in that movement, or
  the largest such movement, until it's moved or confirmed. Among fewer than half as many, a tag or
  two don't move at the out lane or a chute, and a closet has to hear them twice.
- A chute that repeats part of a waiting bundle that it doubted, and still doubts it, doesn't split it.
- A sweep looks at up to 50,000 items, with its closet's stock first. If older records have more in
  doubt there, later sweeps work through the rest.
- If the clock is set back, stock whose read is then over `--stale-stock` ahead is unconfirmed, and
  an item whose read is further ahead than its deadline is overdue.
- A stray or doubted read shows among an item's last places, but doesn't stop it from being overdue.
- Every supervisor may do everything, and is disconnected after 15 idle minutes.
- A par may be set for a floor that has no reader, and stays when a floor's readers are retired.
- A closet's reader that has just been installed or moved makes its floor blind until it's heard. So
  does one that was last heard over `--stale-stock` ahead, if the clock has been set back.
- A floor stops being blind at its reader's first burst, but its stock is only confirmed when that
  sweep ends. In between, RESTOCK may call it short.

### Limits that the owner has accepted
In each of these the same reads can mean two things, and the owner has chosen this answer.
1. A cart mustn't wait beyond the out lane, which is at the truck's door. If one stands there for
   `--min-wash` and the in lane catches three of it, they count as back, and get a second wash when
   they really return.
2. What the out lane believes is leaving. So a returning cart that it hears just before the in lane
   does loses its wash.
3. Less than half of a clean cart at the out lane is taken for strays, so its rewash isn't counted.
4. Linen that no closet stocks gets no wash at the chute, if the in lane wasn't believed either.
5. A bundle that no closet ever stocked doesn't hold back a lone tag at the out lane, unless the
   chute was believed.
6. One stray moves a written-off item, or one that's a cart by itself. So a written-off soiled sheet
   that passes a closet is clean stock for three sweeps, and a sheet that only the second of two
   chute readers hears is a bundle of one.
7. A reader is still accepted after the server's clock is set back, so copies of its old datagrams
   can get in.
