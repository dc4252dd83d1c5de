// The robot knows people only by their feet.
import json { Json }
import ./story { Role }

pub table Giant | grand: Str       | plain: Str            | color: Literal {
  boots         | "Thunderheel"    | "the work boots"      | "#8a5220"
  slippers      | "Softpad"        | "the purple slippers" | "#7b4a9e"
  socks         | "Old Stripes"    | "the striped socks"   | "#1f7468"
  sneakers      | "Squeak the Red" | "the red sneakers"    | "#c02f3c"
}

Giant is Json

pub data Cast { lead: Giant, partner: Giant }

pub fn Cast.giant(self, role: Role) -> Giant {
  if role == :lead { @lead } else { @partner }
}

// The giants whose roles pass a test, in an order that doesn't give away which is the lead.
pub fn Cast.those(self, is_wanted: fn(Role) -> Bool) -> List<Giant> {
  Role.all.filter(is_wanted).map(role => @giant(role)).sorted_by(giant => Int(giant))
}

pub fn Cast.both(self) -> List<Giant> { @those(_ => true) }
