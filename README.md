# Hotel Linen Loop
A hotel's housekeepers keep running short of sheets that the inventory says they have. This server finds out where the linen really is.

Each piece of linen, or *item*, has a radio *tag* sewn into it. *Readers* around the hotel send the server the numbers of the tags that they hear. They miss some tags, and they catch others on carts that are only passing by, which are called *strays*. From these noisy reads, the server works out where each item is, how often it has been washed, and where linen disappears. A supervisor can then ask it for the clean stock on each floor, the items that are overdue, and what to carry where.

## The loop
An item is always in one of six states. It goes round the first five in order, and then starts again.

| State | The item is | The reader that shows it |
|-|-|-|
| `received` | clean, and not yet on a shelf | the loading dock's *in lane*, where the laundry's truck unloads |
| `stocked` | on a closet's shelf | that closet's |
| `in-use` | in a room | none, but its closet has stopped hearing it |
| `soiled` | at the bottom of a laundry chute | that chute's |
| `at-laundry` | away to be washed | the dock's *out lane*, where the truck loads |
| `written-off` | given up for lost, or thrown out | none, since a supervisor says so |

## Try it
Run this in bash, from the project's folder. It needs `openssl`, and the build takes a minute or two.

```bash
stet build
export READER_KEY=$(openssl rand -hex 16) TOKEN=$(openssl rand -hex 16)
SUPERVISORS=ann:$TOKEN tmp/main --listen 127.0.0.1:7000 --readers 127.0.0.1:7001 --data "$(mktemp -d)" &
sleep 1

ask() (  # Sends requests, as a supervisor would.
  exec 3<>/dev/tcp/127.0.0.1/7000
  printf '%s\n' "LOGIN $TOKEN" "$@" >&3
  timeout 1 cat <&3 || true
)
hear() {  # Sends tags, as the named reader would.
  body="$1 $(date +%s)000 $2"
  signature=$(printf %s "$body" | openssl dgst -sha256 -hmac "$READER_KEY" -r | cut -c1-64)
  printf %s "$signature $body" >/dev/udp/127.0.0.1/7001
}

ask "READER east closet 3" "READER chute-2 chute 2" "ADD sheet A001 A002 A003 A004"
hear chute-2 "A001"          # The cart goes by a chute, whose reader catches a stray.
hear east "A001 A002 A003"   # It reaches the closet, whose reader misses one sheet.
sleep 12                     # The server waits for the readers to go quiet.
ask STOCK COUNT
kill $!
```

The last `ask` prints these lines. Floor 3 has the three sheets that its closet heard, and the stray at the chute soiled nothing.

    OK hello ann
    OK 1
    3 sheet clean=3 unconfirmed=0 in-use=0
    OK 6
    received 1
    stocked 3
    in-use 0
    soiled 0
    at-laundry 0
    written-off 0

The server keeps its records in the folder that `--data` names, or else in ./data. `--help` lists the other flags. Records that an older build saved still open. The first start upgrades them, which needs some room on the disk, and the older build then refuses them, so take a copy if you may want to go back.

## What readers send
A reader sends the tags that it hears in a *burst*, which is one UDP datagram of up to 8,192 bytes. It gets no reply.

    SIGNATURE READER UNIX-MILLISECONDS TAG...

The signature is the HMAC-SHA-256, in hex, of everything after the first space. Its key is `READER_KEY`, of 16 bytes or more. The time is the burst's *stamp*, by the reader's clock, and has to be within five minutes of the server's. A tag is 4 to 124 hex digits, and one that no item has is ignored. Dropped bursts are counted in the log.

## What supervisors can ask
A supervisor connects by TCP, and sends each request as a line of up to 32 KB. The first has to be `LOGIN token`, with a token from `SUPERVISORS` (`name:token,name:token`). The connection isn't encrypted, so keep it on this machine or in a tunnel.

| Request | What it does |
|-|-|
| `READER name closet FLOOR`, `… chute FLOOR`, `… dock-out`, `… dock-in` | Installs a reader, or moves it |
| `RETIRE name` | Removes a reader |
| `ADD kind TAG...` | Adds a delivery of new items of one kind, such as `sheet`. They begin as `received` |
| `WRITEOFF TAG...` | Writes items off, until a read of them arrives afterward |
| `RETAG old new` | Gives the item that has the tag `old` the tag `new` as well |
| `PAR floor kind n`, `… none` | Sets or removes a *par*, which is how many clean items of that kind the floor should have, from 0 to 100,000 |
| `PARS` | Lists the pars, by floor and kind |
| `STOCK` | Counts the clean stock, for each floor and kind. An item that its closet hasn't heard for an hour (`--stale-stock`) is `unconfirmed`, and not `clean` |
| `RESTOCK [kind]` | Says which floors are short of their pars, and where to fetch linen |
| `OVERDUE [after-tag]` | Lists the overdue items, and the last four places that heard each, 1,000 at a time |
| `LOSSES` | Counts the overdue and written-off items by where in the loop they were last, with the most first |
| `ITEM tag` | Gives an item's state, washes and last places |
| `HISTORY tag [after-number]` | Lists all that has happened to it, 1,000 events at a time |
| `COUNT` | Counts the items in each state |
| `READERS` | Lists each reader, and when it was last heard |

A reader's name or a kind is 1 to 32 of `a-z`, `0-9`, `-` and `_`, and a floor is from -99 to 999.

A report is `OK n` and then n lines. A command gets `OK` and a few words once it's on disk, and is safe to repeat. `ERR word` means that nothing changed, except that after `ERR down` a command may have been saved.

An item is *confirmed* when it's added, and whenever the server believes a read of it. It's *overdue* once it has gone unconfirmed for 7 days if it's in use (`--overdue-in-use`), 5 days at the laundry (`--overdue-laundry`) or 2 days anywhere else (`--overdue`).

### New tags
When a tag starts to fail, sew a new one in beside it, and send `RETAG`:

    RETAG A001 B001
    OK retagged
    ITEM B001
    OK 1
    A001 sheet received washes=0 confirmed=2027-01-08T09:00:00.000Z seen=never new-tag=B001

From then on any of the item's tags stands for it, in a burst and in ITEM, HISTORY, WRITEOFF, ADD and RETAG. ITEM and OVERDUE show it under the tag that it was added with, and end with its latest. Its history gains a `retagged` line. Retagging isn't a read, so an item that's overdue or written off stays so.

If the item already has `new`, nothing changes. The refusals, in order, are `bad_arguments`, `unknown_tag` if no item has `old`, `tag_in_use` if another has `new`, and `full` once 100,000 new tags have been given.

### The restock list
Say that the dock has 5 sheets. Floor 1 has 2 and a par of 10, floor 2 has 10 of 40, and floor 4 has 14 of 10. Floor 5 has a par too, but its closet's reader is silent. `RESTOCK` gives:

    OK 7
    sheet move 3 from=dock to=1
    sheet move 2 from=dock to=2
    sheet move 4 from=4 to=2
    sheet short 5 floor=1
    sheet short 24 floor=2
    sheet check floor=5
    sheet total short=29 dock-left=0 due=0

It has such lines for each kind that has a par. `short` and `dock-left` are as they'd be after the moves, and `due` is what's at the laundry. Overdue and written-off items are neither on the dock nor due.
- A floor with no par neither gives nor gets. A par of 0 suits a linen room, which may be emptied.
- A floor is *blind* if it has no closet reader, or has one that hasn't been heard within `--stale-stock`. It neither gives nor gets, and the list says to `check` it.
- Any other floor has STOCK's `clean` number, and what's above its par is spare. The dock has the `received` items.
- The dock's linen and the spare are shared out an item at a time, each to the short floor that then has the smallest fraction of its par. Then the floors draw their shares, lowest first, from the dock and then from the nearest floor with spare left. Ties go to the lower floor.

The list is only advice, and changes no record. Linen still moves only when it's read.

## How it decides
A reader hears most of a cart that goes through it, and only a tag or two from one that goes by. So the server judges each read by its *company*, which is what else was heard with it. All of an item's tags count as one. The rules use these terms:

- A *movement* is all that one reader hears until it has been quiet for 10 seconds, or for two minutes at most. A closet's movement is called a *sweep*.
- Linen is *used* if it's in use or soiled.
- An item's *cart* is the items that came to their state with it, in one movement or one delivery.
- A read that isn't believed is usually *doubted*. It moves nothing, but the item keeps its latest doubt until it's next confirmed, in case a second read bears that out.
- A *bundle* is the items that one movement at a chute made soiled, or else the stocked and in-use ones that it doubted. A bundle is *waiting* while three or more of it are still soiled, or haven't been confirmed since that doubt.
- An item's *intake* is all that the in lane heard in the movement where it doubted that item.

**An item's reads count in the order that they reached the server.** Each waits for its movement to end, and for the item's earlier reads. So a busy reader can make the reports lag by up to two minutes.

When a read's turn comes, the first of these rules that applies decides it. If none does, the read is doubted.

1. **A returning cart stays together.** Used linen that the in lane doubted may be back clean, if the out lane missed it. So the out lane doesn't move less than half of its bundle, and a chute needs most of that bundle. Nor does either move a tag or two, unless they're among at least half as many items as their intake. A closet that hears too few for the out lane has to hear them twice.
2. **The same place moves nothing.** A read where the item already is confirms it, if it's at a closet or with most of its cart. Otherwise it's ignored.
3. **A wash takes time.** The in lane moves nothing until two hours (`--min-wash`) after the item was last confirmed, unless it was written off from a shelf.
4. **Coming back proves a trip.** A used item may have been to the laundry though neither lane was believed. If there's been time for a wash, the in lane's read is believed once the item is on a shelf. If a chute heard the item, the out lane's read is believed once it's on a shelf or at the in lane.
5. **A waiting bundle stays together.** The out lane doesn't move the only tag that it hears of one, and the in lane ignores less than half of one.
6. **A second read settles a doubt.** It has to be at the same closet, at the out lane after a chute, at the in lane `--min-wash` after the out lane, or at a closet after the in lane. A lane or a chute never bears out its own read.
7. **Any read finds a written-off item,** and moves it to wherever that was. But at the in lane, one that may be on its way out only returns to its old state, and gets its wash as any other item would. A read from before the write-off moves nothing.
8. **A read needs company.** To move an item to its next stop, most of its cart has to be heard with it. At the dock three of its cart will do, or on the way out any three used items. To skip a stop or go backward takes both most of the cart and three items. An item that's in use can go down a chute alone. No company is enough for used linen at the in lane, or at a closet for anything but `received` linen.
9. **Linen only falls once.** If a chute hears part of a waiting bundle that it has already doubted, that read is ignored, so it doesn't split the bundle.

**Three misses take an item off its shelf.** It's in use once three sweeps of its closet in a row have missed it. Three misses also clear a closet's doubt, unless the item is written off.

**A wash is counted when an item comes back from the laundry.** That takes a read on at least one lane, and `--min-wash` away. If the out lane never heard it leave, it stays soiled or in use until it's on a shelf, and gets its wash then.

## Limits

### What staff must do
- **Install the out lane at the truck's door, and don't let carts wait beyond it.** Linen that has passed it counts as gone. If a cart stands there for `--min-wash` and the in lane catches three of its tags, they count as back, and get a second wash when they really return.
- **Keep clean carts away from the out lane.** If it hears most of one, that counts as a rewash. A returning cart that it hears just before the in lane does loses its wash.
- **Destroy the tags of linen that you throw out.** Any later read brings a written-off item back, so one that left by the dock would be blamed on the laundry.
- **Destroy an old tag that comes off.** It still stands for its item, so the server would take a read of the loose tag for a read of the linen.
- **Check each ADD and RETAG before you send it.** A tag can't be taken back, or passed to another item or kind. An ADD that leaves out the kind may have its first tag taken for the kind.
- **Don't make a move on the restock list twice.** The list lags a sweep or two behind what's been carried, and until then it still shows that move.
- **Ask for OVERDUE's next page by the tag that begins the last line.** The pages go by the tags that items were added with, so giving a new tag can skip items without warning.
- **Have each closet's reader send all that it hears, every few minutes, even if that's nothing.** Any burst counts as a sweep, so a reader that sent only what's new would soon have its full shelves shown as in use.
- **Have readers split a long list of tags into several bursts.** A burst has room for about 320 tags of the usual 24 digits, and one that's too long is dropped whole.
- **When you replace a closet's reader, give the new one the same name.** Under another name its sweeps don't miss the old reader's stock, which counts as clean until `--stale-stock` has passed.
- **Keep the clocks right.** If a reader's clock is set back a few minutes, its bursts are dropped until it catches up. If the server's is set back, that comes off the time at the laundry, which can cost a cart its wash, and copies of old bursts can get in.

### Where the records can be wrong
The same reads can sometimes mean two things. A stray that passes the rules above is believed, and a true read that fails them isn't. The owner has accepted the cases that follow.

**Strays can move an item,** and it may gain or lose a wash by that.
- An item that a closet catches twice moves there, even in one long pass that's cut into two movements. So does one of a small bundle that the in lane catches by itself, and a closet then catches once.
- An item that's in use becomes soiled if a chute catches it. It's then overdue sooner, and LOSSES puts it at the chute.
- An item that a chute and then the out lane catch goes to the laundry.
- An item that the out lane catches, and the in lane `--min-wash` later, gets a wash, unless it's still `received`. So does a soiled one that either lane catches, or a used one that the in lane does, if a closet then stocks it.
- Along with other used linen, the out lane moves two tags of a waiting bundle, or one tag that's in no waiting bundle. An item is in none if the chute missed it, or doubted it when no closet had stocked it.
- One stray moves a written-off item, or one that's a cart by itself. So a written-off soiled sheet that passes a closet is clean stock for three sweeps.
- A second reader on a chute splits a doubted bundle if it hears only part of it, and a sheet that only the second reader hears is a bundle of one. A part that has one or two items doesn't hold back a stray at the out lane.

**A real wash can go uncounted.**
- Less than half of a clean cart at the out lane is taken for strays, so its rewash can be missed.
- A wash that waits for the shelf is lost if the item goes down a chute again without reaching one. It can also be lost if a stray of the item is believed first, or if the in lane misses it and the out lane catches it on its way back.
- A write-off that overtakes a read can cost a wash, if the item then skips its shelf or another reader misses it.

**The reports can be behind, or have the wrong time.**
- Linen that comes back from a larger cart in ones and twos stays `at-laundry` until it's on a shelf, and can go overdue there.
- Less than half of a cart doesn't confirm its items at a lane, so they can go overdue though they're heard there. RESTOCK then leaves them off the dock.
- A dirty item or two that the in lane catches beside a larger cart look as if they came in with it. If they then leave among fewer than half as many, they stay soiled or in use until they're back.
- A chute's doubt doesn't expire. If a chute catches a sheet on its way to a room and misses its real fall, HISTORY dates `soiled` at the stray.
- If a closet doubted an item before its write-off, and hears it afterward, HISTORY dates the move at the earlier read.
- A read of a tag from before its ADD or RETAG is ignored, but a copy of that burst counts if it arrives before the movement ends.

### Sizes
There's room for 500,000 items, 100,000 new tags, 200 kinds, 2,000 readers and 10,000 pars, after which the reply is `ERR full`. Items, tags, kinds and history are never removed. A movement ends at 10,000 items, so one closet's reader has to cover fewer than that.

## What's proved, and what's only tested
The code states many of its rules as *claims*, which `stet prove` proves for every possible input. The rest is checked on examples and simulations, by `stet test --scripts`. The proofs trust the libraries that store the records, sign supervisors in and compute signatures. They say nothing about work that's cut short by an internal error.

**These are proved of washes:**
- A read where an item already is adds no wash. A read that does add one adds just one, and leaves the item at that place, so repeating it adds no more.
- No wash is counted sooner than `--min-wash` after the item was last confirmed, unless the clock was set back. The in lane adds none unless the out lane heard the item leave.
- A trip from a shelf or a room, down a chute, out for `--min-wash` and back to a closet that hears the item twice is exactly one wash, and ends on that shelf. That holds in any company, even if one reader before that closet misses the item, and with up to two sweeps between the closet's reads. Strays and extra reads during the trip are only tested, and some change the count, as the limits say.

**These are proved of strays:**
- If just one item of a larger cart is heard, it stays where it was. There are four exceptions: an item in use at a chute, a used item among other used linen at the out lane, a written-off item, and a read that bears out an earlier one, even if both are strays.
- The out lane never moves the only tag that it hears of a waiting bundle.
- A lane's or a chute's read that didn't move an item is no stronger for being repeated in the same company.
- Suppose that the in lane has doubted some used items since they were last confirmed, and they aren't written off. Neither the out lane, a chute nor a closet's first read moves a tag or two of those, among fewer than half as many items as their intake.
- These rules don't simply refuse everything. A closet that hears most of a received cart always stocks those items. A chute or the out lane always believes three or more items that are most of their cart, unless a returning cart or a waiting bundle holds them back. But the out lane counts a cart's stocked and used items apart.

**These are proved of the records:**
- Every item is in exactly one state, and COUNT's numbers add up to the number of items.
- No change loses an item, alters its history, or gives one of its tags to another item. The server also checks these at every change, along with the history having a line for each wash, and saves nothing if a check fails.
- Writing an item off changes nothing else about it. Any read that counts as later brings it back, as the same kind and with no fewer washes.
- RETAG makes the new tag stand for the item, and changes nothing else about any item. It refuses well-formed tags only for the reasons given above.
- No read is taken from an item's line of waiting reads ahead of an earlier one. It's only tested that reads join that line as they arrive, that each gets its turn with its whole movement's company, and that write-offs and a sweep's misses fall in the right place among them.

**These are proved of the reports:**
- STOCK's clean number is just the items of that kind that are stocked on that floor, aren't written off, and were confirmed within `--stale-stock` of now. Only a closet's own read stocks or confirms an item there, and the third miss in a row takes it off the shelf.
- The restock list takes no more than the dock has, takes no floor below its par, and fills none above it. It leaves no floor short while linen that it may use is left over, and it shares that linen fairly. Which source each floor draws on, and the list's `check` lines and totals, are only tested.

**These are proved of who can change things:**
- The records only change for a rightly signed burst, for a movement that's being settled, or for a supervisor who has signed in. Only a supervisor can set a par or give a new tag.
- A burst is only accepted from an installed reader, and if it's stamped within five minutes of now. A copy of an accepted burst is refused, unless the server's clock has been set back by minutes, or one of its tags has only just been given to an item.

**Everything else is only tested,** or proved just in part. That includes parsing requests and bursts, when a movement ends, the lists of overdue and lost items, the reports' text, opening older records, surviving a crash, and keeping the key and tokens out of replies and the log. In a simulated hotel whose readers miss 10% of tags and catch 4% of passing ones, no wash is made up, at least 98% are counted, and each floor's stock is within three sheets of the truth after each delivery.

## The code
NOTES.md has the rules that every change must keep. In src/, a read goes through these files in order:

1. **collector** receives each datagram, and **datagram** checks and parses it.
2. **readers** groups the bursts into movements, and **backlog** keeps each item's reads in order.
3. **settle** finds each read's company, and applies a movement's reads and misses.
4. **judge** decides each read. It has a function named after each of the nine rules above, and uses **places** for the loop and **evidence** for how much company is enough.
5. **items** changes the item. `miss_sweep` counts its misses, and `arrive` counts its washes. **read_claims** spells out what's proved of one read.
6. **state** stores the result.

**main** starts the server. **talk** and **protocol** serve a supervisor, with the **reports** that **stock**, **losses** and **restock** work out, and **sharing** plans the restock list's moves. **names** defines tags and names, and **rejection** lists the refusals.

You can skip two folders at first. **older_records/** has what's needed for records from older builds, and **proofs/** has what only serves proofs, including the one about a whole trip.

The .tests files are beside the code. **helpers.tests** has a hotel that needs no server, and **main.tests** runs the whole server on a simulated network and disk. The scripts in test/ run the built server at its largest sizes.
