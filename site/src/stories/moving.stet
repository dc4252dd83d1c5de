// A move. The lead has a new job far away, and the partner isn't sure about coming.
import ../rules/geography { Place }
import ../rules/story { Ending, Scene, Story, Telling, Thread, felt, heard, seen, smelled }

pub const tale = Story {
  premise: "$A had taken a job in $X, and the van was booked. $B had never wanted to leave.",
  details: ["Aberdeen", "Halifax", "Duluth", "Galway", "Dunedin"],
  week: [
    :fixed(measuring),
    :fixed(sorting),
    :fixed(packing),
    :fork(2, picnic, separate_suppers),
    :fixed(unshelving),
    :fork(4, last_dance, last_look),
    :fixed(loading),
  ],
  threads: [house_key, seed_packet, rental_ad, photo_strip, paint_card, picture_hook],
  bright,
  middling,
  bleak,
}

const measuring = Scene {
  place: :sofa,
  company: :alone(:lead),
  plain: "$A measured the sofa three times, and it still wouldn't fit through the new front door.",
  signs: [
    felt("Three steps, a pause, and three steps back."),
    heard("A long rattling hiss, a snap, and a short word."),
    seen(2, """
      $A kneels here, charming a flat yellow snake. It stretches the whole length of the coast,
      and then flees into its shell.
      """),
    seen(60, "an envelope, with the same sum done on it three times"),
  ],
}

const sorting = Scene {
  place: :laundry,
  company: :alone(:partner),
  plain: "$B sorted clothes into keep and give away, and ended up crying into an old sweater.",
  signs: [
    felt("Soft things are landing, one after another."),
    heard("A sniff, from a great height. Then another."),
    seen(0, """
      The land has split into two heaps, and $B stands between them. One drop of rain falls. It
      is warm, and it is salt.
      """),
    seen(120, "the sweater that $B was wearing on the day they moved in"),
  ],
}

const packing = Scene {
  place: :boxes,
  company: :alone(:lead),
  plain: "Forty boxes arrived. $A packed the books, and tried not to mind that $B wasn't helping.",
  signs: [
    felt("Upheaval! New land is rising where I charted open floor."),
    heard("Something screeches, long and sticky, and is bitten off."),
    seen(5, """
      I rammed a foothill, and it slid. $A stood over it a while. I rammed it again, and it
      did not. These peaks are gaining weight.
      """),
    seen(45, "the words BOOKS and MORE BOOKS, in marker pen"),
  ],
}

const picnic = Scene {
  place: :dining_table,
  company: :together,
  plain: "The plates were packed, so they ate noodles on the kitchen floor and talked about $X.",
  signs: [
    felt("Two great weights have settled side by side."),
    heard("Low thunder, taking turns."),
    seen(3, """
      The giants have come down to my country to feed! One of them lets fall a noodle, which I
      take to be a tribute.
      """),
    seen(75, "a street map of $X, with a bakery circled"),
  ],
}

const separate_suppers = Scene {
  place: :fridge,
  company: :alone(:partner),
  plain: "$B defrosted the freezer, and ate what was in it alone, standing up.",
  signs: [
    felt("The hum that has been in the floor since the world began has stopped."),
    heard("Drip. Drip. One spoon, scraping."),
    seen(0, "The ice is in retreat! $B stands in the meltwater, and does not trouble to step out."),
    seen(140, "clean squares on the door, where the postcards used to be"),
  ],
}

const unshelving = Scene {
  place: :bed,
  company: :at_odds,
  plain: """
    They took down the shelves over the bed, and disagreed about who had been holding the bag of
    screws. The bed was left standing, for their last two nights.
    """,
  signs: [
    felt("Timbers are falling."),
    heard("Two thunders at once, each explaining something."),
    seen(4, """
      Beams have come down from the sky, and lie in a row, tied in a bundle. Beside them, the
      dark stands firm on its four posts.
      """),
    seen(90, "the bag of screws, on the windowsill"),
  ],
}

const last_dance = Scene {
  place: :rug,
  company: :together,
  plain: "Friends came to say goodbye. When they'd gone, $A and $B danced on the rug.",
  signs: [
    felt("A whole herd of strange giants has come, and gone again."),
    heard("Music, and behind it an echo. The world is growing hollow."),
    seen(3, "Four feet go slowly round and round, and clean nothing. I know the pattern well."),
    seen(180, "a banner that said GOOD LUCK, BOTH OF YOU"),
  ],
}

const last_look = Scene {
  place: :plant,
  company: :alone(:partner),
  plain: "$A went to the goodbye drinks alone. $B stayed in, and painted over the picture marks.",
  signs: [
    felt("One tread creeps along the wall, and no other keeps it company."),
    heard("A sigh, and behind it an echo. The world is growing hollow."),
    smelled("White rain has fallen around $B, and it reeks. It is the very color of the walls."),
    seen(70, "a label on the plant, which said FREE TO A GOOD HOME"),
  ],
}

const loading = Scene {
  place: :doormat,
  company: :together,
  plain: "The van came. They started with the bags by the door, and carried them down one at a time.",
  signs: [
    felt("Heavy steps go out of the world, and light ones come back. Over and over."),
    heard("Far below, some enormous cousin of mine is beeping as it backs up."),
    seen(8, """
      The giants are dragging great bundles over the edge, and I fear that {Place.boxes.grand}
      will be next. They seem to mean to take the whole world with them.
      """),
    seen(100, "two sets of keys, in an envelope for the landlord"),
  ],
}

const house_key = Thread {
  find: :house_key,
  nature: :missed,
  owner: :lead,
  lost_on: :monday,
  look: "It is jagged and bright, and has never bitten anything. A paper tail is tied to it.",
  if_owner_sees: Telling {
    plain: "$A stopped pretending to have everything under control, and $B liked $A better for it.",
    heroic: "A leap! Then that tread ran to the other, and the boards shook with laughing.",
  },
  if_other_sees: Telling {
    plain: "$B looked at it for a while, and put it on the counter without a word.",
    heroic: "A long stillness followed, and then the tread went on as before.",
  },
  if_unseen: "A locksmith in $X had to let $A into the new house.",
}

const seed_packet = Thread {
  find: :seed_packet,
  nature: :ungiven,
  owner: :lead,
  lost_on: :tuesday,
  look: "It is flat and painted with flowers, and a tiny multitude whispers inside it.",
  if_owner_sees: Telling {
    plain: "It had been meant for $B, but now it looked like a bribe. $A put it away.",
    heroic: "Two steps toward the other giant, and then three steps away.",
  },
  if_other_sees: Telling {
    plain: "On the back, $A had written: For your first garden. $B hadn't known there was a garden.",
    heroic: "It crossed the world to the other tread, and there rose up on its toes.",
  },
  if_unseen: "$A never did mention choosing the house for its garden.",
}

const rental_ad = Thread {
  find: :rental_ad,
  nature: :secret,
  owner: :partner,
  lost_on: :wednesday,
  look: "It is gray with tiny marks, and a few of them have been penned inside a red wall.",
  if_owner_sees: Telling {
    plain: "Shaken by how easily $A might have seen it, $B owned up to having doubts.",
    heroic: "It went slowly to the other tread. They stayed close, and neither stamped.",
  },
  if_other_sees: Telling {
    plain: "That was how $A learned that $B was thinking of staying behind.",
    heroic: "Then came a slam that I felt in every screw.",
  },
  if_unseen: "$A never knew that $B had looked at a room for one.",
}

const photo_strip = Thread {
  find: :photo_strip,
  nature: :missed,
  owner: :partner,
  lost_on: :thursday,
  look: "Two creatures are trapped in it, four times over. They have no feet, yet they seem happy.",
  if_owner_sees: Telling {
    plain: "It was from before they lived here. It struck $B that they'd been happy elsewhere, too.",
    heroic: "The whole giant sank to the floor. In time the other came and sank beside it.",
  },
  if_other_sees: Telling {
    plain: "$A was in a hurry, and dropped it in a bag marked MISC.",
    heroic: "It was the briefest of halts. The tread hurried on.",
  },
  if_unseen: "$B went on looking for the picture of their first date until the van came.",
}

const paint_card = Thread {
  find: :paint_card,
  nature: :ungiven,
  owner: :partner,
  lost_on: :friday,
  look: "It holds five mornings, each yellower than the last. One of them bears a star.",
  if_owner_sees: Telling {
    plain: "$B wasn't ready to be caught looking forward to anything, and pocketed it.",
    heroic: "It turned this way and that, as if fearing a witness, and crept off.",
  },
  if_other_sees: Telling {
    plain: "$B had starred a yellow and written: Our kitchen? $A read the word “our” several times.",
    heroic: "Then it ran, and for a moment one tread bore the weight of two.",
  },
  if_unseen: "$B had picked a yellow for the new kitchen, but never said so. It stayed beige.",
}

const picture_hook = Thread {
  find: :picture_hook,
  nature: :sharp,
  owner: :lead,
  lost_on: :saturday,
  look: "It has fallen from the heavens, and some of their white dust still clings to its point.",
  if_owner_sees: Telling {
    plain: "$A saw it one step too late, and was short with $B for the rest of the night.",
    heroic: "It went on by hopping, a gait that I had not met before.",
  },
  if_other_sees: Telling {
    plain: "$B saw it one step too late, and said that it had been fine where it was, on the wall.",
    heroic: "There was hopping, and then there was stamping.",
  },
  if_unseen: "Nobody trod on it.",
}

const bright = Ending {
  title: "The New World",
  plain: """
    They drove to $X together, with the houseplant between them. By spring, $B was calling it home
    without noticing. The robot was the first thing that they unpacked.
    """,
  heroic: """
    I was seized, and sealed in a mountain, and the dark shook for an age. Then, light! And a floor
    without end, where no wheel has ever turned! Four feet that I know stood on its shore. I claim
    it for us all.
    """,
}

const middling = Ending {
  title: "The Far Shore",
  plain: """
    $A went ahead to $X, and $B stayed with a friend to think. $B came for a weekend, and then for
    a longer one. There's a toothbrush there now.
    """,
  heroic: """
    I have been carried to a new world, and $A alone walks on it. But every seventh day I feel a
    tread that I know, and each time it is slower to leave.
    """,
}

const bleak = Ending {
  title: "The Echoing Sea",
  plain: """
    When the van was loaded, $B didn't get in. $A drove to $X alone. $B asked the landlord for the
    keys back, and kept the robot, for the company.
    """,
  heroic: """
    The mountains are gone, and $A with them. I can sail from wall to wall and strike nothing. It
    is all that I ever wished for. I find that I go out of my way to bump into $B.
    """,
}
