# Hotel Linen Loop
A server that collects noisy laundry tag reads over UDP, and works out where each piece of linen is, how often it has been washed and where in the loop it disappears. Supervisors read the results over TCP.

    reader:  dock-in    closet    (none)   chute    dock-out     dock-in
    state:   received → stocked → in-use → soiled → at-laundry → received …     or written-off

## Try it
Build it with `stet build`, which writes tmp/main. Then, in bash:

```bash
export READER_KEY=$(openssl rand -hex 16) TOKEN=$(openssl rand -hex 16)
SUPERVISORS=ann:$TOKEN tmp/main --listen 127.0.0.1:7000 --readers 127.0.0.1:7001 &
sleep 1

ask() (
  exec 3<>/dev/tcp/127.0.0.1/7000
  printf '%s\n' "LOGIN $TOKEN" "$@" >&3
  timeout 1 cat <&3 || true
)
burst() {
  body="$1 $(date +%s)000 $2"
  signature=$(printf %s "$body" | openssl dgst -sha256 -hmac "$READER_KEY" -r | cut -c1-64)
  printf %s "$signature $body" >/dev/udp/127.0.0.1/7001
}

ask "READER east closet 3" "READER chute-2 chute 2" "ADD sheet A001 A002 A003 A004"
burst chute-2 "A001"          # The cart goes by a chute, whose reader catches one tag.
burst east "A001 A002 A003"   # It reaches the closet, whose reader misses one.
sleep 12
ask STOCK "HISTORY A001"      # Floor 3 has three clean sheets, and A001 was never soiled.
kill $!
```

The records go in ./data, or the folder that `--data` names. Those that an older build saved still open, even with an unfinished movement, but that build may then refuse them. `--help` lists the other flags.

## Readers
A burst is one datagram of up to 8,192 bytes, and gets no reply:

    SIGNATURE READER UNIX-MILLISECONDS TAG...

The signature is the HMAC-SHA-256, in hex, of everything after the first space. Its key is `READER_KEY`, of 16 bytes or more. The reader's clock has to be within five minutes of the server's. A tag is 4 to 124 hex digits, and one that no item has is ignored. Dropped bursts are counted in the log.

Each of the dock's two lanes has its own reader.

## Supervisors
A request is a line of up to 32 KB. The first has to be `LOGIN token`, with a token from `SUPERVISORS` (`name:token,name:token`). The connection isn't encrypted, so keep it on this machine or in a tunnel.

| Request | What it does |
|-|-|
| `READER name closet FLOOR`, `… chute FLOOR`, `… dock-out`, `… dock-in` | Installs a reader, or moves it |
| `RETIRE name` | Removes a reader |
| `ADD kind TAG...` | Adds a delivery of new items, as `received` |
| `WRITEOFF TAG...` | Writes items off, until a read of them arrives afterward |
| `RETAG old new` | Gives the item that has the tag `old` the tag `new` as well |
| `PAR floor kind n`, `… none` | Sets or removes a *par*: how many clean items of that kind the floor should have, from 0 to 100,000. There's room for 10,000 pars |
| `PARS` | The pars, by floor and kind |
| `STOCK` | Clean stock, for each floor and kind |
| `RESTOCK [kind]` | Which floors are short of their pars, and where to fetch linen |
| `OVERDUE [after-tag]` | Overdue items, and the last four places that heard each, 1,000 at a time |
| `LOSSES` | Overdue and written-off items, counted by their last stage, with the most first |
| `ITEM tag` | An item's state, washes and last places |
| `HISTORY tag [after-number]` | All that has happened to it, 1,000 events at a time |
| `COUNT` | How many items are in each state |
| `READERS` | Each reader, and when it was last heard |

A reader's name or a kind is 1 to 32 of `a-z`, `0-9`, `-` and `_`, and a floor is from -99 to 999.

A report is `OK n` and then n lines. A command gets `OK` and a few words once it's on disk, and is safe to repeat. `ERR word` means that nothing changed, except that after `ERR down` a command may have been saved.

## New tags
When a tag starts to fail, sew a new one in beside it, and send `RETAG`:

    RETAG A001 B001
    OK retagged
    ITEM B001
    OK 1
    A001 sheet received washes=0 confirmed=2027-01-08T09:00:00.000Z seen=never new-tag=B001

From then on any of the item's tags stands for it, in a burst and in ITEM, HISTORY, WRITEOFF, ADD and RETAG. ITEM and OVERDUE show it under the tag that it was added with, and end with its latest. Its history gains a `retagged` line. Retagging isn't a read, so an item that's overdue or written off stays so.

If the item already has `new`, nothing changes. The refusals, in order, are `bad_arguments`, `unknown_tag` if no item has `old`, `tag_in_use` if another has `new`, and `full` once 100,000 new tags have been given.

## The restock list
Say that the dock has 5 sheets. Floor 1 has 2 and a par of 10, floor 2 has 10 of 40, and floor 4 has 14 of 10. Floor 5 has a par too, but its closet's reader is silent. `RESTOCK` gives:

    OK 7
    sheet move 3 from=dock to=1
    sheet move 2 from=dock to=2
    sheet move 4 from=4 to=2
    sheet short 5 floor=1
    sheet short 24 floor=2
    sheet check floor=5
    sheet total short=29 dock-left=0 due=0

It has such lines for each kind that has a par. `short` and `dock-left` are as they'd be after the moves, and `due` is what's at the laundry. Overdue and written-off items are neither on the dock nor due.
- A floor with no par neither gives nor gets. A par of 0 suits a linen room, which may be emptied.
- A *blind* floor neither gives nor gets, and the list says to `check` it. It has no closet reader, or one that hasn't been heard within `--stale-stock`.
- Any other floor has STOCK's `clean` number, and what's above its par is spare. The dock has the `received` items.
- The dock's linen and the spare are shared out an item at a time, each to the short floor that then has the smallest fraction of its par. Then the floors draw their shares, lowest first, from the dock and then from the nearest floor with spare left. Ties go to the lower floor.

The list is only advice, and changes no record. Linen still moves only when it's read.

## How it decides
A *movement* is what one reader hears until it's quiet for 10 seconds. All of an item's tags count as one, here and in the rules below. The items that a movement takes to a new stage are a *cart*, or at a chute a *bundle*. The stocked or used items that one movement at a chute leaves in doubt are a bundle too. A bundle is *waiting* while three or more of it are still soiled, or haven't been moved or confirmed since that doubt.
- **An item's reads count in the order that they reached the server.** Each waits for its movement to end, and for the item's earlier reads. So a busy reader can make the reports lag by up to two minutes, when its movement is cut. A read's company is whatever that whole movement hears.
- **A read needs company.** To move an item to its next stop, most of its cart has to be read with it. At the dock, three of its cart will do, or on the way out any three used items, but the out lane never moves the only tag that it hears of a waiting bundle. To skip a stop or go backward takes both most of the cart and three items. An item that's in use can go down a chute alone.
- **Any other read is doubted,** and moves nothing until a second movement bears it out, at the next stop, or at the same closet. A dock lane never bears out its own read, since carts stand there, and nor does a chute, since linen only falls once. A closet needs that second read for all but a newly received cart. Better evidence clears the doubt, and at a closet so do three sweeps in a row that miss the item, unless it's written off.
- **Nothing is back before `--min-wash`.** An earlier read at the in lane moves nothing, unless the item was written off from a shelf.
- **Linen only falls once.** A chute that repeats part of a waiting bundle that it doubted, and still doubts it, doesn't split it.
- **Used linen that the in lane doubts may be back clean.** So the out lane doesn't move less than half of its bundle, a closet has to hear that few twice, and a chute needs most of it. A tag or two only move with at least half as many items as the in lane heard, or at a closet's second read.
- **An item is in use** once three sweeps of its closet in a row have missed it. It stops counting as clean stock then, or when it hasn't been heard for an hour (`--stale-stock`), which STOCK shows as `unconfirmed`.
- **A wash** is counted when an item comes back from the laundry. That takes a read on at least one of the dock's lanes, and two hours away (`--min-wash`). If the out lane never heard it leave, it stays soiled or in use until it's on a shelf, and gets its wash then.
- **A written-off item** returns at the first read that arrives after its write-off, to wherever that is. An earlier read that hadn't counted yet moves nothing, so LOSSES has the item at the stage before it. At the in lane, one that may be on its way out returns to its old stage, and gets its wash as any other item would.
- **An item is overdue** after 7 days in use (`--overdue-in-use`), 5 at the laundry (`--overdue-laundry`) or 2 unconfirmed anywhere else (`--overdue`).

## Limits

### What staff must do
- **Install the out lane at the truck's door, and don't let carts wait beyond it.** Linen that has passed it counts as gone. If a cart stands there for `--min-wash` and the in lane catches three of its tags, they count as back, and get a second wash when they really return.
- **Keep clean carts away from the out lane.** If it hears most of one, that counts as a rewash. A returning cart that it hears just before the in lane does loses its wash.
- **Destroy the tags of linen that you throw out.** Any later read brings a written-off item back, so one that left by the dock would be blamed on the laundry.
- **Destroy an old tag that comes off.** It still stands for its item, so the server would take a read of the loose tag for a read of the linen.
- **Check each ADD and RETAG before you send it.** A tag can't be taken back, or passed to another item or kind. An ADD that leaves out the kind may have its first tag taken for the kind.
- **Don't make a move on the restock list twice.** The list lags a sweep or two behind what's been carried, and until then it still shows that move.
- **Ask for OVERDUE's next page by the tag that begins the last line.** The pages go by the tags that items were added with, so giving a new tag can skip items without warning.
- **Have each closet's reader send all that it hears, every few minutes, even if that's nothing.** Any burst counts as a sweep, so a reader that sent only what's new would soon have its full shelves shown as in use.
- **Have readers split a long list of tags into several bursts.** A burst has room for about 320 tags of the usual 24 digits, and one that's too long is dropped whole.
- **When you replace a closet's reader, give the new one the same name.** Under another name its sweeps don't miss the old reader's stock, which counts as clean until `--stale-stock` has passed.
- **Keep the clocks right.** If a reader's clock is set back a few minutes, its bursts are dropped until it catches up. If the server's is set back, that comes off the time at the laundry, which can cost a cart its wash, and copies of old bursts can get in.

### Where the records can be wrong
The same reads can sometimes mean two things. A stray that passes the rules above is believed, and a true read that fails them isn't. The owner has accepted the cases that follow.

**Strays can move an item,** and it may gain or lose a wash by that.
- An item that a closet catches twice moves there, even in one long pass that's cut into two movements. So does one of a small bundle that the in lane catches by itself, and a closet then catches once.
- An item that's in use becomes soiled if a chute catches it. It's then overdue sooner, and LOSSES puts it at the chute.
- An item that a chute and then the out lane catch goes to the laundry.
- An item that the out lane catches, and the in lane `--min-wash` later, gets a wash, unless it's still `received`. So does a soiled one that either lane catches, or a used one that the in lane does, if a closet then stocks it.
- Along with other used linen, the out lane moves two tags of a waiting bundle, or one tag that's in no waiting bundle. An item is in none if the chute missed it, or doubted it when no closet had stocked it.
- One stray moves a written-off item, or one that's a cart by itself. So a written-off soiled sheet that passes a closet is clean stock for three sweeps.
- A second reader on a chute splits a doubted bundle if it hears only part of it, and a sheet that only the second reader hears is a bundle of one. A part that has one or two items doesn't hold back a stray at the out lane.

**A real wash can go uncounted.**
- Less than half of a clean cart at the out lane is taken for strays, so its rewash can be missed.
- A wash that waits for the shelf is lost if the item goes down a chute again without reaching one. It can also be lost if a stray of the item is believed first, or if the in lane misses it and the out lane catches it on its way back.
- A write-off that overtakes a read can cost a wash, if the item then skips its shelf or another reader misses it.

**The reports can be behind, or have the wrong time.**
- Linen that comes back from a larger cart in ones and twos stays `at-laundry` until it's on a shelf, and can go overdue there.
- Less than half of a cart doesn't confirm its items at a lane, so they can go overdue though they're heard there. RESTOCK then leaves them off the dock.
- A dirty item or two that the in lane catches beside a larger cart look as if they came in with it. If they then leave among fewer than half as many, they stay soiled or in use until they're back.
- A chute's doubt doesn't expire. If a chute catches a sheet on its way to a room and misses its real fall, HISTORY dates `soiled` at the stray.
- If a closet doubted an item before its write-off, and hears it afterward, HISTORY dates the move at the earlier read.
- A read of a tag from before its ADD or RETAG is ignored, but a copy of that burst counts if it arrives before the movement ends.

### Sizes
There's room for 500,000 items, 100,000 new tags, 200 kinds, 2,000 readers and 10,000 pars, after which the reply is `ERR full`. Items, tags, kinds and history are never removed. A movement ends at 10,000 items, so one closet's reader has to cover fewer than that.

## What's proved, and what isn't
The proofs take the word of the store, the sign-in library and the HMAC for what they do, and say nothing of a call that panics.

**Of the order of reads,** it's proved that none is taken while an earlier one of its item waits, and that marking an item's waiting reads for a write-off misses none. A written-off item returns just when a read that isn't so marked has its turn. The rest is only tested: that reads join the line as they arrive, that each gets its turn, where a sweep's misses come, and that WRITEOFF waits for earlier bursts and marks their reads.

**Of one item,** it's proved of the reads that are judged that:
- A read at the place where it already is adds no wash. A read that adds a wash adds just one, and leaves it at that place.
- A lane's or a chute's read that didn't move it is no stronger for being repeated in the same company. That isn't so at a closet.
- The in lane adds no wash if the out lane didn't hear it leave.
- No read elsewhere makes it forget its last read by each lane, or by a chute.
- A wash is at least `--min-wash` after it was last confirmed, unless the clock was set back.
- Only a chute's read takes it out of its bundle without moving or confirming it.
- While it's in doubt at the in lane, neither the out lane nor a closet moves it with less than half of its bundle. Nor does a chute with half or less, once the in lane has heard it `--min-wash` after it was confirmed.
- If it's soiled, in use or in a doubted bundle, and the in lane has doubted it since it was last confirmed, it may be back clean. So a tag or two of its bundle, at the out lane, a chute or a closet's first read, don't move it, unless they're among at least half as many items as the in lane heard with it. With no bundle, that's a tag or two of its cart, or at the out lane of used linen.
- Apart from those two rules, a chute always believes three or more items that are most of their cart.
- So does the out lane, but it counts a cart's stocked and used items apart, so it may doubt a small cart that has some of each. This rule also leaves out the only tag heard of a waiting bundle.
- If it's at the laundry with no read in doubt, it always gets its wash when the in lane hears it with most of its cart, `--min-wash` or more after it was last confirmed.
- A closet always stocks it on hearing it with most of its received cart, or on hearing it again while its read there is in doubt.
- **A trip is exactly one wash, and ends on a shelf, though one reader misses it.** It starts stocked or in use, passes a chute and then both lanes, `--min-wash` apart, and reaches a closet that hears it twice with up to two misses between. The reader that misses it may be the chute, either lane or its old closet. It may travel in any company, and be written off before any of those reads, once the one before has counted. Strays before the trip are covered. Strays and extra reads during it are only tested, and some change its washes, as the limits above say.
- The third sweep in a row to miss it takes it off that closet's shelf, or clears its doubt there, and no earlier one does. One closet's misses don't count at another. Only a closet's own read stocks or confirms it there.
- Writing it off changes nothing else about it. Any later read brings it back, as the same kind and with no fewer washes.
- Unless it's written off, it's overdue just when its deadline has passed, or if it was confirmed further in the future than that. Choosing the deadline and listing the items are only tested.

**Of a movement,** which counts in several turns if another reader's reads come among its own, it's proved of each turn that:
- Each read whose turn it is gets judged once, by the rules above, unless it came before a write-off or repeats its own movement's doubt. It has the true counts of its cart or the used linen, of its bundle, and of what came in with it, or an earlier turn's if those are larger. If there's just one turn, the new cart's size is the number that moved. Passing the counts from turn to turn is only tested.
- Every other item is left alone, except that a closet's last turn counts one miss against what's stocked or in doubt there. It counts none against a written-off item, so sweeps never clear that item's doubt. It reaches all of its stock if that and what it heard come to at most 50,000, and all of its doubts if they fit in that too.
- It adds at most one wash to an item, and only by bringing it here from somewhere else.
- **The only item heard of a larger cart stays where it was.** The exceptions are an item in use that goes down a chute, a used one that leaves the dock among other used linen, one that's written off, and a read that bears out an earlier one, even if both are strays. Those pairs are the same closet twice, a chute and then the out lane, the in lane and then a closet, or the out lane and then the in lane `--min-wash` later.
- The out lane never moves the only tag that it hears of a waiting bundle, whatever else it hears.
- It saves at most 50,000 items besides those that it heard. That the store has room for so many is only tested, on the built server with the longest tags and names.

**Of the readers,** it's proved that:
- Each burst that reaches the records was parsed from the signed part of a datagram with the right signature, and no right signature is called wrong.
- A burst is only accepted from an installed reader, with a stamp within five minutes of now. Such a burst is always accepted if it's that reader's newest and its movement has room. One that's refused changes nothing.
- A copy of an accepted burst is refused, even after its reader is moved, or retired and installed again. That stops holding if the server's clock is set back to over five minutes before that reader's stamps. Tags that no item has are dropped first, so if ADD or RETAG gives one out while the movement is open, a copy can bring it in.
- An accepted burst adds to its movement just the items that have one of its tags, and each counts once.

**Of the records,** it's proved that:
- They're only changed for such a burst, a finished movement or a supervisor's request, and no request is served before a token is accepted.
- No change forgets an item, or changes or removes any history. Adding a tag again leaves its item as it was.
- Adding, writing off and settling give an item's history one line for each wash that they count. That, and that no item or history is lost, are also checked at every change, and nothing is saved if one is broken.
- COUNT's six numbers add up to the number of items.
- STOCK's clean number is just the items of that kind that are stocked on that floor, aren't written off, and were confirmed within `--stale-stock` of now.
- Only a supervisor's request changes a par. Setting or removing one changes nothing else, and is refused only for an unknown kind, or a new par beyond 10,000.

**Of new tags,** it's proved that:
- No change gives a tag to two items, takes one away or passes it to another item. That's also checked at every change.
- A retag makes the new tag stand for that item, as its latest. It changes nothing else about any item, adds or loses none, and keeps all history. No read changes an item's latest tag.
- A retag gets `unknown_tag`, `tag_in_use` or `full` just when "New tags" says so, and is otherwise accepted if its two tags are well formed. A refusal or a repeat changes nothing.
- Only a supervisor's request retags.

The `retagged` line, and that ITEM, HISTORY, WRITEOFF and ADD give the right reply for a new tag, are only tested. A generated test also compares a hotel that retags with a twin that doesn't.

**Of the restock list,** it's proved that:
- Its moves take no more than the dock has, take no floor below its par, and fill none above it. They leave no floor short while the dock or another floor has any left over.
- That's by STOCK's clean numbers, for just the floors that have a par and aren't blind, and no move names any other floor. The dock and `due` are just the received and at-laundry items of that kind that are neither overdue nor written off.
- The shares are fair: no item goes to a floor that already has a larger fraction of its par than one that's left short. Ties go to the lower floor.
- What it works out as left on each floor and the dock is just what its moves would leave.
- It covers each added kind that has a par and was asked for, and refuses only an unknown kind.

Which source each floor draws on, the order of the moves, the `check` lines, and turning all of it into lines and totals are only tested. So is its speed, which is about 0.2 seconds at the limits.

**The rest is only tested.** That includes parsing a burst's words and a request, when a movement ends and what place and time it's given, when a reader was last heard, the reports' other numbers and all their text, that no reply or log line has the key or a token, and surviving a crash. In a simulated hotel whose readers miss 10% of tags and catch 4% of passing ones, no wash is made up, at least 98% are counted, and each floor's stock is within three sheets of the truth after each delivery.

## The code
- **datagram**, **collector** and **readers** turn datagrams into movements, and **backlog** keeps each item's reads in order.
- **places**, **evidence** and **items** have the rules for one item, and **trips** states the one about a whole trip. **settle** applies them to a movement's turn, and **state** stores the result.
- **talk** and **protocol** serve a supervisor, with the **reports** that **stock**, **losses** and **restock** work out. **sharing** plans the restock list's moves.
