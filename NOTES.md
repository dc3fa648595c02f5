# Notes

## Open questions
SPEC.md is a brief, so these are guesses that the owner should confirm.
- **Can the dock tell out from in?** We assume a reader on each lane. With one reader for both, a
  soiled cart that waited on the dock would look like a clean one that came back.
- **Does a closet's reader hear its shelves?** We assume that it reports all it hears every few
  minutes. No reader is in the rooms, so that's the only way to know that a sheet was taken.
- **Can readers keep time and sign what they send?** We assume so, or that a gateway does it for
  them. Otherwise anyone on the hotel's network could forge or replay a burst.
- **How long is a wash, and when is an item overdue?** The defaults are guesses, and each is a flag.

## Rules that must always hold
1. Every item is in exactly one state.
2. Repeated reads never add a wash.
3. A lone stray read can't move an item against stronger evidence from its cart.
4. A written-off item that reappears returns with its history intact.
5. Clean stock counts only what a closet's reader still hears on its shelves.
6. Only our readers and supervisors can change the records, and a confirmed change survives a crash.
