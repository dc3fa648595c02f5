# Notes

## Open questions
None.

## Rules that must always hold
1. Every item is in exactly one state.
2. Repeated reads never add a wash, and that includes a repeated stray.
3. A lone stray read can't move an item against stronger evidence from its cart.
4. A written-off item that reappears returns with its history intact.
5. Clean stock counts only what a closet's reader still hears on its shelves.
6. Only our readers and supervisors can change the records, and a confirmed change survives a crash.
7. Linen that really goes round the loop still gets its wash and reaches its shelf, though one reader
   misses it.

## Other rules that a user would notice
- There's room for 500,000 items, 200 kinds and 2,000 readers, after which the reply is `ERR full`.
  Items, kinds and history are never removed.
- A name is 1 to 32 of `a-z`, `0-9`, `-` and `_`, and a floor is from -99 to 999.
- Adding a tag again changes nothing, even if it's written off. As another kind, it's refused.
- A movement also ends after two minutes, or at 10,000 tags, so one closet's reader can cover fewer
  than 10,000 items. Bursts that arrive just as it fills are dropped.
- A burst is dropped unless its stamp is later than all those in its reader's last movement, even if
  the reader has since been moved, or retired and installed again. It's also dropped if it brings
  the open movement neither a later stamp nor a new tag, or if any word in it isn't a tag.
- A burst is timed when it's saved. So a restart, or one write, that takes 10 seconds ends a movement,
  and a silence that falls while others are being settled doesn't.
- While a finished movement can't be saved, as on a full disk, every new burst is dropped.
- Events are timed by the server's clock, at the last burst of their movement.
- Moving or retiring a reader drops its unfinished movement. What was on its shelves stays there,
  unconfirmed, until another reader hears it or it's overdue.
- An item that's missed isn't moved along with its cart, since it may be the one that was lost. So if
  the dock misses one that the laundry then loses, LOSSES puts it at the stage before.
- A read at dock-in, sooner than `--min-wash` after the item was last confirmed, doesn't move it.
- Once the in lane has heard half or more of a waiting bundle, it may be back clean. So the out lane
  doesn't move less than half of it, and a closet that hears less than half has to hear them twice.
  Nor does it move a tag or two of a bundle among fewer than half as many as the in lane heard.
- A sweep looks at up to 50,000 items, with its closet's stock first. If older records have more in
  doubt there, later sweeps work through the rest.
- If the clock is set back, stock whose read is then over `--stale-stock` ahead is unconfirmed, and
  an item whose read is further ahead than its deadline is overdue.
- A stray or doubted read shows among an item's last places, but doesn't stop it from being overdue.
- Every supervisor may do everything, and is disconnected after 15 idle minutes.
