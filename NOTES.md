# Notes
README.md explains the terms that these rules use.

## Rules that must always hold
Where the reads can't settle an answer, rules 2, 3, 5 and 6 give way to the limits in README.md.
1. Every item is in exactly one state.
2. Repeated reads never add a wash, and that includes a repeated stray.
3. A lone stray read can't move an item against stronger evidence from its cart.
4. No item, wash or history is ever lost. A written-off item that reappears returns with its history
   intact. Retagging keeps it all too, and adds neither an item nor a wash.
5. Clean stock counts only what a closet's reader still hears on its shelves.
6. Linen that really goes round the loop still gets its wash and reaches its shelf, though one reader
   misses it.
7. An earlier read never undoes a later read or a confirmed write-off.
8. A tag belongs to one item at most, and never passes to another.
9. Only our readers can report a read, and only a supervisor can ask for any other change, such as a
   par or a new tag. A confirmed change survives a crash.
10. The restock list changes no record, and never promises linen that isn't there. It takes no more
    than the dock has, takes no floor below its par and fills none above it. It leaves no floor short
    while linen that it may use is left over.

## Other rules that a user would notice

### Supervisors
- Every supervisor may do everything, and is disconnected after 15 idle minutes.
- Adding a tag again changes nothing, even if it's written off. As another kind, it's refused.
- WRITEOFF counts an item once, however many of its tags are named.
- WRITEOFF first waits for the bursts that have reached the server to be saved. One that arrives
  between the request and its reply may count as earlier or later.
- Giving an item one of its own tags again doesn't make that its latest, and is `OK retagged` even
  when there's no room for new tags.
- Installing a reader where it already is changes nothing.
- Moving or retiring a reader drops its unfinished movement, but one that has ended still counts.
  What was on its shelves stays there until another reader hears it.

### Bursts and movements
- A burst is dropped unless its stamp is later than all those in its reader's last movement, even if
  the reader has since been moved, or retired and installed again. It's also dropped if it brings
  the open movement neither a later stamp nor another item, if it arrives just as that movement
  fills, or if any word in it isn't a tag.
- While a finished movement can't be saved, as on a full disk, every new burst is dropped.
- A burst is timed by the server's clock, when it's saved. So a restart, or one write, that takes 10
  seconds ends a movement, and a silence that falls while others are being settled doesn't.
- A read is dated at the last burst that had the item, and a miss at the last burst of its sweep.
- If a movement hears an item again after another reader has, that's a new read, in its own place in
  the order. But it never bears out that movement's own doubt.

### Reads
- An item that's missed isn't moved along with its cart, since it may be the one that was lost. So if
  the dock misses one that the laundry then loses, LOSSES puts it at the stage before.
- A read that isn't believed shows among the item's last places, but doesn't stop it from being
  overdue. So does one that was still waiting when its item was written off, which is also company
  for the rest of its cart.
- If the in lane doubts an item in several movements before it's moved or confirmed, the largest of
  them is its intake. If two of that lane's readers end their movements at the same moment, the
  bundled items that they doubt count as one intake.

### Reports
- If the clock is set back, stock whose read is then over `--stale-stock` ahead is unconfirmed, and a
  closet's reader that was last heard that far ahead makes its floor blind. An item whose read is
  further ahead than its deadline is overdue.
- A par may be set for a floor that has no reader, and stays when a floor's readers are retired.
- A closet's reader that has just been installed or moved makes its floor blind until its first
  burst. Its stock is only confirmed when that sweep ends, so in between RESTOCK may call it short.

### Records from older builds
- If they're from before reads were kept in order, an unfinished movement's reads count as of its
  last burst, and don't undo a write-off that was made since it began.
- A sweep looks at up to 50,000 items, with its closet's stock first. If older records have more in
  doubt there, later sweeps work through the rest.
