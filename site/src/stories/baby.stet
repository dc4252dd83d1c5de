// A new baby. The lead is due any day, and each of them is hiding how frightened they are.
import ../rules/story { Ending, Scene, Story, Telling, Thread, felt, heard, seen, smelled }

pub const tale = Story {
  premise: """
    $A was nearly nine months pregnant. $A and $B were both terrified, and each thought that the
    other was fine.
    """,
  details: ["Ada", "Juniper", "Mabel", "Ines", "Thea"],
  week: [
    :fixed(craving),
    :fixed(washing),
    :fixed(delivery),
    :fork(2, breathing, sleepless),
    :fixed(building),
    :fork(4, foot_bath, scrubbing),
    :fixed(leaving),
  ],
  threads: [scan, bootie, safety_pin, train_ticket, crib_bolt, name_list],
  bright,
  middling,
  bleak,
}

const craving = Scene {
  place: :fridge,
  company: :alone(:lead),
  plain: "$A ate pickles with ice cream at the open fridge, dropped one, and couldn't bend to get it.",
  signs: [
    felt("A slow tread, rolling from side to side."),
    heard("A lid pops. There is crunching, on and on."),
    seen(2, """
      A green and warty fish has fallen at the feet of $A. The giant sways toward it, twice, and
      gives it up for lost.
      """),
    seen(140, "a calendar, with a day next week circled in red"),
  ],
}

const washing = Scene {
  place: :laundry,
  company: :alone(:partner),
  plain: "$B washed a bag of hand-me-downs, and was undone by the size of the socks.",
  signs: [
    felt("Soft things are landing, one after another."),
    heard("A sniff, from a great height. Then another."),
    smelled("""
      The sands are wonderfully fine, and smell of the mildest soap. $B stands over them. One
      drop of rain falls. It is warm, and it is salt.
      """),
    seen(120, "a sock that just fitted over a thumb"),
  ],
}

const delivery = Scene {
  place: :boxes,
  company: :alone(:partner),
  plain: "The crib, the stroller and six hundred diapers all came at once. $B signed for them.",
  signs: [
    felt("Upheaval! New land is rising where I charted open floor."),
    heard("Something long and sticky is being ripped away."),
    seen(5, """
      $B has split a peak open, and it is snowing. The snow squeaks, and clings to me, and will
      not melt.
      """),
    seen(45, "the words SUITABLE FROM BIRTH"),
  ],
}

const breathing = Scene {
  place: :rug,
  company: :together,
  plain: "They practiced the breathing from class on the rug, until they both got the giggles.",
  signs: [
    felt("Two great weights have settled, one of them with difficulty."),
    heard("Two short winds and a long one. Two short winds and a long one."),
    seen(
      4,
      "The giants have come down to my country to puff. I fear that their filters are blocked.",
    ),
    seen(40, "a leaflet called Your Birth Partner and You"),
  ],
}

const sleepless = Scene {
  place: :sofa,
  company: :alone(:lead),
  plain: "$A lay awake on the sofa with a bad back and a list of fears, so as not to bother $B.",
  signs: [
    felt("Something vast keeps turning over, and cannot get comfortable."),
    heard("One giant is murmuring, though there is no other near to hear it."),
    seen(8, """
      The roof sags so low that I must creep. Over its edge hangs an ankle of $A, which has
      swollen like a sail.
      """),
    seen(50, "a phone, with forty searches that began “is it normal”"),
  ],
}

const building = Scene {
  place: :bed,
  company: :alone(:partner),
  plain: "$B put the crib together beside the bed, first upside down and then the right way up.",
  signs: [
    felt("Timbers are falling."),
    heard("A page turns. A short word. The page turns back."),
    seen(6, """
      $B has raised four new columns, slender and close together. What could be so small, and yet
      so fierce that it needs a fortress?
      """),
    seen(90, "five felt sheep, hanging from a string"),
  ],
}

const foot_bath = Scene {
  place: :bath,
  company: :together,
  plain: "$B washed the feet that $A could no longer reach, and they both admitted to being scared.",
  signs: [
    felt("Two treads, one leaning on the other."),
    heard("Splashing, and low thunder, taking turns."),
    seen(5, "$B kneels and polishes the feet of $A. At last, a giant has taken up my trade."),
    seen(80, "the shape of a heel, pushing out from the inside"),
  ],
}

const scrubbing = Scene {
  place: :dining_table,
  company: :alone(:lead),
  plain: "$B hid at the office. $A scrubbed around the kitchen table, and timed some twinges alone.",
  signs: [
    felt("Scrubbing, which stops dead now and then, and starts again."),
    heard("A sharp breath, and then counting."),
    smelled("Lemons! $A is cleaning my floor, as if I did not exist. I try not to be hurt."),
    seen(75, "a column of times, twenty minutes apart"),
  ],
}

const leaving = Scene {
  place: :doormat,
  company: :together,
  plain: "$A's water broke in the hall. $B ran back for the bag, the keys, and then the bag again.",
  signs: [
    felt("One tread stands fast. The other runs to it, and away, and to it."),
    heard("A long, low bellow. It comes every five minutes, like a foghorn."),
    seen(0, """
      A warm sea has appeared around $A, out of a clear sky. $B is wearing one shoe, and is
      trying to put another on the same foot.
      """),
    seen(60, "a very small hat, sticking out of an overnight bag"),
  ],
}

const scan = Thread {
  find: :scan,
  nature: :missed,
  owner: :lead,
  lost_on: :monday,
  look: "It shows a gray storm on a black night. In the eye of the storm lies a bean.",
  if_owner_sees: Telling {
    plain: "$A had thought it a bad omen to lose it. They spent the evening arguing over whose nose it was.",
    heroic: "The other tread hurried over, and the two of them rocked together for an hour.",
  },
  if_other_sees: Telling {
    plain: "$B didn't know that it was missing, and tidied it into a folder.",
    heroic: "It was the briefest of halts. The tread hurried on.",
  },
  if_unseen: "The first page of the baby's album is still blank.",
}

const bootie = Thread {
  find: :bootie,
  nature: :ungiven,
  owner: :partner,
  lost_on: :tuesday,
  look: "It is woven of yellow rope, and badly. No giant could get more than a toe aboard.",
  if_owner_sees: Telling {
    plain: "$B counted the dropped stitches, lost heart, and unraveled it.",
    heroic: "Two steps toward the other giant, and then three steps away.",
  },
  if_other_sees: Telling {
    plain: "So that was why $B had been coming home late: knitting lessons. $A laughed, then wept.",
    heroic: "It crossed the world to the other tread, and they stood as close as they could get.",
  },
  if_unseen: "$A never learned that $B's late nights had been knitting lessons.",
}

const safety_pin = Thread {
  find: :safety_pin,
  nature: :sharp,
  owner: :lead,
  lost_on: :wednesday,
  look: "It lies quite still, with its tail coiled and its sting raised.",
  if_owner_sees: Telling {
    plain: "$A saw it one step too late, and decided that they weren't fit to keep a goldfish.",
    heroic: "It went on by hopping, a gait that I had not met before.",
  },
  if_other_sees: Telling {
    plain: "$B saw it one step too late, and gave a lecture on baby-proofing that went down badly.",
    heroic: "There was hopping, and then there was stamping.",
  },
  if_unseen: "Nobody trod on it.",
}

const train_ticket = Thread {
  find: :train_ticket,
  nature: :secret,
  owner: :partner,
  lost_on: :thursday,
  look: "It is stiff and square-cut, with an arrow on it that points a long way off.",
  if_owner_sees: Telling {
    plain: "It was for a work trip on the due date. $B finally told the boss no, and then told $A.",
    heroic: "It went slowly to the other tread. They stayed close, and neither stamped.",
  },
  if_other_sees: Telling {
    plain: "That was how $A learned that $B had agreed to a work trip on the due date.",
    heroic: "Then came a slam that I felt in every screw.",
  },
  if_unseen: "$A never knew that $B had agreed to a work trip on the due date.",
}

const crib_bolt = Thread {
  find: :crib_bolt,
  nature: :missed,
  owner: :partner,
  lost_on: :friday,
  look: "It has toppled on its side. A single road winds round it, all the way to the battlements.",
  if_owner_sees: Telling {
    plain: "The crib stopped wobbling. $B fetched $A to admire it, and felt like a parent at last.",
    heroic: "A leap! It fetched the other tread, and they stood side by side for a long time.",
  },
  if_other_sees: Telling {
    plain: "$A supposed that it was a spare, and put it in the drawer with all the other spares.",
    heroic: "There was a slow stoop and a slower rise, and the tread went on as before.",
  },
  if_unseen: "The crib wobbled, so the baby spent a month sleeping in a drawer.",
}

const name_list = Thread {
  find: :name_list,
  nature: :ungiven,
  owner: :lead,
  lost_on: :saturday,
  look: "It bears thirty short words, and all but one have been struck down.",
  if_owner_sees: Telling {
    plain: "$A worried that the last name on it would make $B sad, and kept it quiet.",
    heroic: "It turned this way and that, as if fearing a witness, and crept off.",
  },
  if_other_sees: Telling {
    plain: "$A had crossed out every name but $X, which had been $B's mother's.",
    heroic: "The whole giant sank to the floor. In time the other came and stood very near.",
  },
  if_unseen: "The baby went nine days without a name.",
}

const bright = Ending {
  title: "The Third Giant",
  plain: """
    $X was born at ten past four on Monday morning. $B held on to $A the whole way through. They
    were still terrified, but now they were terrified together.
    """,
  heroic: """
    Two giants went over the edge, and three came back. The new one is no longer than I am. It
    travels on its belly, and eats what it finds on the floor. After all these years, a colleague!
    """,
}

const middling = Ending {
  title: "The Night Watch",
  plain: """
    $X was born on Monday, loud and well. $A and $B took the nights in shifts, like polite
    strangers, until one dawn they both got up at once, and stayed up to talk.
    """,
  heroic: """
    A siren has been installed, and the giants take turns to carry it up and down. For a long time
    they kept separate watches. Last night I felt both treads, and they were in step.
    """,
}

const bleak = Ending {
  title: "The Long Silence",
  plain: """
    $X was born on Monday, loud and well, while $B was out in the corridor. $A did most of that
    first year alone. Each of them still thinks that the other was fine.
    """,
  heroic: """
    A siren has been installed, and $A carries it up and down all night. $B stands a little way
    off, with one foot lifted, and comes no nearer. I have been forbidden to sail.
    """,
}
