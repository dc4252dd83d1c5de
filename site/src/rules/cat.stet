// The cat, in a household that has one.
import ./finds { Find }
import ./geography { Day, Place }

pub const grand = "the Whiskered Kraken"

// What each sailing costs on top of its fare, with the cat aboard.
pub const surcharge = 1

// At this day's dusk, the cat took a thing from where it lay in view, and hid it at the lair.
pub data Theft { day: Day, find: Find, from: Place, lair: Place }
