# Reviews

## 2027-01-09, at 806b367

I found one small bug, in the layout, and none in the rules, the index or the save.

### Tried
- 1,500 random weeks, three in four with a cat. After each of their 64,338 moves, the index, the chart and
  the floor agreed, apart from thefts that the robot hadn't learned of.
- Reading every line of the three stories against the README's rules for them, and four weeks' retellings.
- In Chromium: double clicks, double taps and a second Enter on a deed, full storage, a save that turns
  unreadable during play, two tabs, odd house numbers, a save of 1,000 moves, and random clicks late in a week.
- Windows from 320 to 1920 pixels wide, and all nine finds piled at one place.

### Bug: on a tablet, or a phone on its side, the journal is squeezed out of sight
- **Input.** In a window of 820 by 1180, start a week at No. 2 without a cat, and sail to the Lone Tree.
- **Right answer.** The landing's new lines can be read with the find's card, as they can in a window that's
  narrower or wider. The journal is how a player works out the story.
- **What it did.** The journal is 170 pixels high, and shows the Brass Tooth's card and no whole line. The same
  goes at 768, 844 and 899 wide (191, 161 and 138 pixels). At 390 and at 900 it's over 300, and shows three
  entries. If you idle until Friday and then sail there, the card of a second find, the Ladder of Dawns, is
  out of sight too. Nothing is lost, since the journal can be scrolled back after each move.

### For the owner to decide
- **The household dialog outlasts a move in another tab.** Open it at No. 2 and type 17, play on to Tuesday in a
  second tab, and press "Move in" in the first. Tuesday's week is replaced. The README says that whatever was
  half done in another tab is dropped, but the dialog does say "This replaces your week at No. 2."
- **A large pile isn't all drawn.** The README's phone test stops at four finds at a place. With all nine pushed
  into view at No. 2's Sleeping Fleet, the view from the floor shows seven, and on the chart the robot covers
  part of the row. Each still has its card.
- **Two proofs cover less than the README said.** In a copy, I made the index's Close button end the day, and
  made a refused guess overwrite the week without asking. `stet prove` passed with both. The program as it's
  committed does neither, and the README now says where these proofs stop.

## 2027-01-09, at d655e9c

This review looked where the one above didn't, mostly at the built site in Chromium, with other settings and
ways of playing. I found four bugs in the page, of which the first loses a week. I found none in the rules.

### Tried
- A whole week by keyboard alone, and Enter held down or pressed twice on each button that replaces a week.
- Dark mode, high contrast, larger default fonts, blocked storage, and a restart of the browser's graphics.
- Coming back by the Back button, or to a frozen tab, after another tab had played on. Reloading or hiding the
  tab in the middle of a sailing. Sailing with the journal scrolled back, and two minutes' idling for leaks.
- What a click would hit, along each label of the chart and each button in the hold. The guess and the last
  screen at 320 wide, and a double tap on "Try another household" on a phone that's on its side.

### Bug 1: pressing Enter twice on the house's number throws the week away
- **Input.** At No. 2, sail to the Lone Tree, keep the Brass Tooth, end the day, and wake on Tuesday. Tab to
  "No. 2" in the header, and press Enter twice, about a tenth of a second apart.
- **Right answer.** The week is still there. The README says that no week is replaced without your being told
  first, and nobody can read the warning in that time. The same two presses on "Live this week again" keep it.
- **What it did.** It moved to Monday at a random house, No. 4445, and the old week was gone from storage, with
  no way back. Gaps of 80, 200 and 400 ms did the same. So does "Try another household", to a finished story.
  Holding Enter down does no harm.

### Bug 2: in some windows, the hold's "Push into view" buttons are covered
- **Input.** At No. 2, keep the Brass Tooth at the Lone Tree, and the Staring Shield at the Woolen Steppe. Use a
  window of 900 by 900. Then try 1024 by 768, with the browser's font size at "Very large" (24 pixels).
- **Right answer.** Both cards can be read, and all four buttons clicked, since pushing is how a story is changed.
- **What it did.** At 900 by 900, the Shield's button is cut to "Push into vi" by the Tooth's card, and the
  Tooth's runs under the bin. They overflow their cards at 600, 640 and 960 wide too. With the large font, the
  bin covers the Tooth's name, its smell and the whole of its "Push into view", so a mouse can only swallow it.
  With a font of 20 pixels, over half of the Shield's button is covered at 600, 900 and 960 wide.

### Bug 3: in high contrast, the battery always looks flat, and the giants' footprints look alike
- **Input.** Turn on forced colors, as Windows' contrast themes do (I used Chromium's emulation, light and dark).
  At No. 2, sail to the Lone Tree.
- **Right answer.** Four of the six bars are full, and the footprints show who walks where. Nothing else on the
  screen gives the charge.
- **What it did.** All six bars are empty outlines. Both giants have the same colorless footprints, in the
  header's legend and at the Home Light, so the legend can't say whose a place's footprints are.

### Bug 4: after the browser's graphics restart, the chart stays blank
- **Input.** Open No. 2 with canvases drawn by the GPU, and restart Chromium's GPU process, as a driver's reset
  does. I used software GL and DevTools' `Browser.crashGpuProcess`.
- **Right answer.** The pictures come back once the browser has restored the canvases.
- **What it did.** The sea, the walls, the landmarks, the view from the floor and a held find's picture vanished.
  The next move brought back the landmarks and the view. The sea and walls were still missing the next morning,
  and the rooms' names could hardly be read without them. A reload mends it, and nothing is lost.
