// A quarrel. The lead has lent out their savings without asking.
import ../rules/geography { Place }
import ../rules/story { Ending, Scene, Story, Telling, Thread, felt, heard, seen, smelled }

pub const tale = Story {
  premise: "$A had put their savings into $X, without asking. $B had just found out.",
  details: [
    "a brother's food truck",
    "a cousin's alpaca farm",
    "an old friend's brewery",
    "an uncle's houseboat",
  ],
  week: [
    :fixed(breakfast),
    :fixed(exile),
    :fixed(packing),
    :fork(2, tea, long_bath),
    :fixed(sums),
    :fork(4, folding, dividing),
    :fixed(threshold),
  ],
  threads: [wedding_ring, mug_shard, apology, pebble, bank_slip, concert_tickets],
  bright,
  middling,
  bleak,
}

const breakfast = Scene {
  place: :dining_table,
  company: :at_odds,
  plain: "They had it out over breakfast. A mug was put down harder than a mug can stand.",
  signs: [
    felt("A scrape, a stamp, and something bursting."),
    heard("Two thunders at once, and neither will wait for the other."),
    seen(3, """
      The giants' toes are near enough to mingle. Yet they point apart, and a hot brown lake
      is spreading between them.
      """),
    seen(75, "a bank statement, with one line underlined twice"),
  ],
}

const exile = Scene {
  place: :sofa,
  company: :alone(:lead),
  plain: "$A tried to sleep on the sofa, which was a foot too short, and gave up by midnight.",
  signs: [
    felt("Something vast keeps turning over, and cannot get comfortable."),
    heard("Springs groan. So does something else."),
    seen(8, """
      The roof sags so low that I must creep. Over its edge, like a stalactite, hangs the left
      foot of $A.
      """),
    seen(50, "a message to $B, typed and deleted nine times"),
  ],
}

const packing = Scene {
  place: :boxes,
  company: :alone(:partner),
  plain: "$B brought boxes home from the supermarket and filled them, as loudly as possible.",
  signs: [
    felt("Upheaval! New land is rising where I charted open floor."),
    heard("Something screeches, long and sticky, and is bitten off."),
    smelled(
      "The range smells of bananas. Wherever $B stamps, there is a crash, and a slope bulges."
    ),
    seen(45, "the word MINE, in marker pen"),
  ],
}

const tea = Scene {
  place: :fridge,
  company: :together,
  plain: "They both wanted the milk at once. $B made two teas without thinking, and let it stand.",
  signs: [
    felt("Two treads have met, and neither has fled."),
    heard("A small bell is stirred. After a long pause, so is another."),
    seen(3, "The giants stand three of my lengths apart. While I watch, it shrinks to two."),
    seen(90, "the only two mugs that still matched"),
  ],
}

const long_bath = Scene {
  place: :bath,
  company: :alone(:partner),
  plain: "$B ran the taps for an hour, so as not to be heard crying.",
  signs: [
    felt("The pipes have been shuddering for a very long time."),
    heard("A waterfall, and under it a smaller sound that stops and starts."),
    seen(0, """
      For all that roaring, $B sits on the shore, perfectly dry. One drop of rain falls. It is
      warm, and it is salt.
      """),
    seen(85, "one toothbrush, already in a travel case"),
  ],
}

const sums = Scene {
  place: :desk,
  company: :alone(:lead),
  plain: "$A sat up working out how to pay it all back, and put a beloved guitar up for sale.",
  signs: [
    felt("One heel is drumming, and will not stop."),
    heard("Much clicking. Then six strings sound, once, and are shut away."),
    seen(2, "Crumpled white boulders keep falling around $A. Each is heralded by a groan."),
    seen(95, "a spreadsheet that didn't reach zero for six years"),
  ],
}

const folding = Scene {
  place: :laundry,
  company: :together,
  plain: "Nobody can fold a sheet alone. By the third one they were talking, quietly this time.",
  signs: [
    felt("Two treads part, and meet, and part, and meet."),
    heard("Low thunder, taking turns at last."),
    seen(
      6,
      "The giants are furling a great sail. Each time that they meet, they are slower to part.",
    ),
    seen(130, "two hands that held on to one corner for longer than they needed to"),
  ],
}

const dividing = Scene {
  place: :rug,
  company: :at_odds,
  plain: "They divided the records, very politely. Neither would take the one from the wedding.",
  signs: [
    felt("A thump to the left. A thump to the right. It has gone on since dawn."),
    heard("Short, cold thunders, with long gaps between them."),
    seen(4, """
      Two towers of thin slabs have risen, with a giant behind each. One slab lies in between,
      unclaimed. I have driven over it.
      """),
    seen(110, "a photograph, lying face down on the shelf"),
  ],
}

const threshold = Scene {
  place: :doormat,
  company: :at_odds,
  plain: "$B stood at the door with a suitcase, and a taxi waiting. $A came out into the hall.",
  signs: [
    felt("Wheels! Small ones, and they are not mine."),
    heard("A horn sounds twice, from beyond the world. Nobody stirs."),
    seen(5, """
      $B stands at the very brink, beside a tall stranger on wheels. I hailed it, and it did not
      answer. $A is a pace behind, and has never been so still.
      """),
    seen(100, "a hand on the latch, not turning it"),
  ],
}

const wedding_ring = Thread {
  find: :wedding_ring,
  nature: :missed,
  owner: :partner,
  lost_on: :monday,
  look: "It is all of gold, and has no king in it. By its track, it came here at great speed.",
  if_owner_sees: Telling {
    plain: "$B had thrown it, and had been secretly hunting for it ever since. It went back on.",
    heroic: "Both knees struck the floor. When the tread went on, it was much lighter.",
  },
  if_other_sees: Telling {
    plain: "$A put it in a saucer, not feeling entitled to hand it back.",
    heroic: "A long stillness followed, and then the tread dragged itself away.",
  },
  if_unseen: "$B had thrown it in anger, and never stopped touching the place where it had been.",
}

const mug_shard = Thread {
  find: :mug_shard,
  nature: :sharp,
  owner: :partner,
  lost_on: :tuesday,
  look: "It is curved and glossy, and was knocked from the jaw of something that drank coffee.",
  if_owner_sees: Telling {
    plain: "$B saw it one step too late, and felt that this, too, was $A's fault.",
    heroic: "It went on by hopping, a gait that I had not met before.",
  },
  if_other_sees: Telling {
    plain: "$A saw it one step too late, and unwisely brought up who had broken the mug.",
    heroic: "There was hopping, and then there was stamping.",
  },
  if_unseen: "Nobody trod on it.",
}

const apology = Thread {
  find: :apology,
  nature: :ungiven,
  owner: :lead,
  lost_on: :wednesday,
  look: "It has been opened and shut so often that it has gone as soft as cloth.",
  if_owner_sees: Telling {
    plain: "$A read it over, decided that it wasn't good enough, and tore it up.",
    heroic: "Two steps toward the other giant, and then three steps away.",
  },
  if_other_sees: Telling {
    plain: "$B read all three pages, looking for the word “but”. It wasn't there.",
    heroic: "It stood so long that I almost lost it. Then it went and stood near the other tread.",
  },
  if_unseen: "$A had found exactly the right words, and $B never read them.",
}

const pebble = Thread {
  find: :pebble,
  nature: :missed,
  owner: :lead,
  lost_on: :thursday,
  look: "It is gray, with one white belt, and a thumb has been polishing it for years.",
  if_owner_sees: Telling {
    plain: "It came from the beach where they met. Holding it, $A found the nerve to knock, and listen.",
    heroic: "It marched straight to the other tread. There was no stamping at all.",
  },
  if_other_sees: Telling {
    plain: "$B took it for an ordinary stone, and tossed it into the street.",
    heroic: "It was the briefest of halts. The tread hurried on.",
  },
  if_unseen: "$A had carried it since the day they met, and took its loss as a sign.",
}

const bank_slip = Thread {
  find: :bank_slip,
  nature: :secret,
  owner: :lead,
  lost_on: :friday,
  look: "It is thin and curling. It bears a dash, a squiggle, and a row of little empty eggs.",
  if_owner_sees: Telling {
    plain: "There had been a second loan. $A took the slip to $B, who at least heard it firsthand.",
    heroic: "It went slowly to the other tread. They stayed close, and neither stamped.",
  },
  if_other_sees: Telling {
    plain: "That was how $B learned that there had been a second loan.",
    heroic: "Then came a slam that I felt in every screw.",
  },
  if_unseen: "$A quietly paid off the second loan, and $B never heard of it.",
}

const concert_tickets = Thread {
  find: :concert_tickets,
  nature: :ungiven,
  owner: :partner,
  lost_on: :saturday,
  look: "They are scarlet, and alike, and joined by a seam that is all ready to tear.",
  if_owner_sees: Telling {
    plain: "They'd been meant for $A's birthday. $B looked up the refund policy.",
    heroic: "It turned this way and that, as if fearing a witness, and crept off.",
  },
  if_other_sees: Telling {
    plain: "They were for $A's birthday. By the receipt, $B had bought them two days after the fight.",
    heroic: "Then it ran to the other tread, and was not sent away.",
  },
  if_unseen: "On $A's birthday, two good seats stayed empty.",
}

const bright = Ending {
  title: "The Great Peace",
  plain: """
    $B sent the taxi away. They unpacked the boxes together, and made a rule about asking first.
    Against all expectation, $X paid back every penny.
    """,
  heroic: """
    The mountains have been laid flat, and the stranger on wheels is banished. Under
    {Place.dining_table.grand}, four feet are so tangled that I cannot get through. I have ended a
    war. I ask for no reward but crumbs.
    """,
}

const middling = Ending {
  title: "The Armistice",
  plain: """
    $B took the taxi, but left the boxes. They've been meeting on Thursdays, for dinner and to go
    through the figures. Lately they've been forgetting the figures.
    """,
  heroic: """
    $B went over the edge, and I mourned. But giants do not die as we do! Every seventh day the
    tread returns, and each time the mountains are one peak fewer.
    """,
}

const bleak = Ending {
  title: "Over the Edge",
  plain: """
    Neither of them could think what to say, so $B got into the taxi. A friend came for the boxes.
    $A keeps to one side of the bed, and runs the robot more often than the floor needs.
    """,
  heroic: """
    $B stepped off {Place.doormat.grand}, and has not been felt since. I always said that it was
    dangerous. There are half as many crumbs now, and yet I am sent out twice as often.
    """,
}
