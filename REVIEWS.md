# Reviews

## 2027-01-09, at 806b367

I found one small bug, in the layout, and none in the rules, the index or the save.

### Tried
- 1,500 random weeks, three in four with a cat. After each of their 64,338 moves, the index, the chart and
  the floor agreed, apart from thefts that the robot hadn't learned of.
- Reading every line of the three stories against the README's rules for them, and four weeks' retellings.
- In Chromium: double clicks, double taps and a second Enter on a deed, full storage, a save that turns
  unreadable during play, two tabs, odd house numbers, a save of 1,000 moves, and random clicks late in a week.
- Windows from 320 to 1920 pixels wide, and all nine finds piled at one place.

### Bug: on a tablet, or a phone on its side, the journal is squeezed out of sight
- **Input.** In a window of 820 by 1180, start a week at No. 2 without a cat, and sail to the Lone Tree.
- **Right answer.** The landing's new lines can be read with the find's card, as they can in a window that's
  narrower or wider. The journal is how a player works out the story.
- **What it did.** The journal is 170 pixels high, and shows the Brass Tooth's card and no whole line. The same
  goes at 768, 844 and 899 wide (191, 161 and 138 pixels). At 390 and at 900 it's over 300, and shows three
  entries. If you idle until Friday and then sail there, the card of a second find, the Ladder of Dawns, is
  out of sight too. Nothing is lost, since the journal can be scrolled back after each move.

### For the owner to decide
- **The household dialog outlasts a move in another tab.** Open it at No. 2 and type 17, play on to Tuesday in a
  second tab, and press "Move in" in the first. Tuesday's week is replaced. The README says that whatever was
  half done in another tab is dropped, but the dialog does say "This replaces your week at No. 2."
- **A large pile isn't all drawn.** The README's phone test stops at four finds at a place. With all nine pushed
  into view at No. 2's Sleeping Fleet, the view from the floor shows seven, and on the chart the robot covers
  part of the row. Each still has its card.
- **Two proofs cover less than the README said.** In a copy, I made the index's Close button end the day, and
  made a refused guess overwrite the week without asking. `stet prove` passed with both. The program as it's
  committed does neither, and the README now says where these proofs stop.
