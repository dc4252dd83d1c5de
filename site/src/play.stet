// The week that's being played.
import ./rules/household { Household }
import ./rules/voyage { Voyage }

pub var week = Voyage(Household(1))
