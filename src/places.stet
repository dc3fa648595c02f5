// The laundry loop: the places that have readers, and the stages that linen goes through.
//
//     dock-in    closet     (rooms)   chute     dock-out     dock-in
//     received → stocked → in-use →  soiled → at-laundry → received …
import ./names { Name }

pub type Floor = Int where -99 <= it <= 999

// A floor may have several closets, so each goes by its reader's name too.
pub data Closet { floor: Floor, name: Name }

pub type Place = dock_in | closet(Closet) | chute(Floor) | dock_out

// A stop on the loop, whichever floor it's on.
pub type Stop = dock_in | closet | chute | dock_out

pub type Stage =
  | received         // clean, and not yet on a shelf
  | stocked(Closet)  // clean, and on a shelf
  | in_use(Closet)   // taken from that closet
  | soiled(Floor)    // dropped down the chute on that floor
  | at_laundry

// The stage of an item that has really come to this place.
pub fn Place.stage(self) -> Stage {
  match self {
    :dock_in => :received
    :closet(closet) => :stocked(closet)
    :chute(floor) => :soiled(floor)
    :dock_out => :at_laundry
  }
}

pub fn Place.stop(self) -> Stop {
  match self {
    :dock_in => :dock_in
    :closet(_) => :closet
    :chute(_) => :chute
    :dock_out => :dock_out
  }
}

pub fn Place.label(self) -> Text {
  match self {
    :dock_in => "dock-in"
    :closet(closet) => "closet:{closet.floor}:{closet.name}"
    :chute(floor) => "chute:{floor}"
    :dock_out => "dock-out"
  }
}

// Whether a read at `place` only says what's known. Linen falls past the lower floors' readers, so
// any chute will do.
pub fn Stage.is_at(self, place: Place) -> Bool {
  // Many other claims are put in terms of this one.
  claim result == match (self, place) {
    (:received, :dock_in) | (:soiled(_), :chute(_)) | (:at_laundry, :dock_out) => true
    (:stocked(own), :closet(closet)) => own == closet
    else => false
  }

  self == place.stage() or (self is :soiled(_) and place is :chute(_))
}

pub fn Stage.label(self) -> Text {
  match self {
    :received => "received"
    :stocked(closet) => "stocked:{closet.floor}"
    :in_use(closet) => "in-use:{closet.floor}"
    :soiled(floor) => "soiled:{floor}"
    :at_laundry => "at-laundry"
  }
}

// Whether an item that left `stage` and turned up at `place` has been through the laundry. That
// takes a read on at least one of the dock's lanes.
pub table passes_laundry(stage: Stage, place: Place) -> Bool {
  :at_laundry              | :dock_in or :closet(_) => true
  :soiled(_) or :in_use(_) | :dock_in               => true
  _                        | _                      => false
}
