// How much a read proves. A reader hears most of a cart that goes through it, and only a tag or two
// from one that goes by.
import ./places { Floor, Place, Stage }

// The items that one movement took to a new stage.
pub data Cart { id: Int, size: Size }

// The items that are expected to travel together.
pub type Load = cart(id: Int) | soiled_linen

// The items that went down a chute together.
pub type BundleId =
  | believed(cart_id: Int)
  | at_chute(Floor, Moment)  // That movement left them in doubt.

// The store can't index a variant.
pub type BundleKey = (Int, Int, Moment)

pub fn BundleId.key(self) -> BundleKey {
  match self {
    :believed(cart_id) => (0, cart_id, Moment.epoch())
    :at_chute(floor, at) => (1, floor, at)
  }
}

// An intake is all that the in lane heard in one movement, and goes by when that ended.
pub type IntakeId = Moment

// How many of a group of items one movement heard, and how large that group is.
pub data Headcount { heard: Size = 0, size: Size = 0 }

// This many tags of one group are unlikely to be strays.
const crowd = 3

pub fn Headcount.is_most(self) -> Bool { 2 * @heard > @size }

pub fn Headcount.is_under_half(self) -> Bool { 2 * @heard < @size }

// The group is large enough to hold back a stray, and some of it wasn't heard.
pub fn Headcount.is_part_of_crowd(self) -> Bool { @size >= crowd and @heard < @size }

fn Headcount.is_crowd(self) -> Bool { @heard >= crowd }

// What a movement heard of each group that an item may be traveling with, counting the item itself.
pub data Company {
  load_heard: Size,
  bundle: Headcount = Headcount {},  // Its size is how many are still waiting, or 0 with no bundle.
  intake: Headcount = Headcount {},  // Its size is 0 unless the in lane has doubted the item.
  movement_size: Size = 1,
}

// A tag or two can be all of a small bundle, so they're weighed against what came in with them.
pub fn Company.is_stray_of_intake(self) -> Bool {
  own = if @bundle.size > 0 { @bundle.heard } else { @load_heard }
  own < crowd and 2 * max(@load_heard, @intake.heard) < @intake.size
}

// The chutes' bundles are tipped into bins, so at the dock all soiled linen is one load. That
// includes used linen that the chute missed.
pub fn load_of(cart: Cart, stage: Stage, place: Place) -> Load {
  if stage is :soiled(_) | :in_use(_) and place is :dock_out {
    :soiled_linen
  } else {
    :cart(cart.id)
  }
}

// Whether one movement is enough to take an item from `stage` to `place`.
pub fn is_convincing(stage: Stage, place: Place, cart: Headcount) -> Bool {
  match (stage, place) {
    // Linen leaves a room by itself, so it has no cart to contradict the read.
    (:in_use(_), :chute(_)) => true

    // Loads are sorted into new carts on each side of the dock, so part of one is enough.
    (:soiled(_) | :in_use(_), :dock_out) | (:at_laundry, :dock_in) =>
      cart.is_most() or cart.is_crowd()

    // Used linen goes by this lane on its way out, and any amount of it may be heard.
    (:soiled(_) | :in_use(_), :dock_in) => false

    (:received, :closet(_)) => cart.is_most()

    // All kinds of carts pass a closet, and what's really on its shelves will be read again.
    (_, :closet(_)) => false

    // This skips a stop or goes backward.
    else => cart.is_most() and cart.is_crowd()
  }
}

// Whether a read at `place` bears out a doubted one, `elapsed` earlier. It has to be at the same
// closet or the next stop. A closet has no next stop here, since one cart often passes both a
// closet and a chute.
pub fn bears_out(doubted: Place, place: Place, elapsed: Duration, min_wash: Duration) -> Bool {
  match (doubted, place) {
    (:chute(_), :dock_out) | (:dock_in, :closet(_)) => true
    (:dock_out, :dock_in) => elapsed >= min_wash
    (:closet(_), _) => doubted == place
    // A cart may stand within a lane's range all day, and linen only falls once, so the same stray
    // proves nothing more.
    else => false
  }
}
