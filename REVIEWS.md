# Reviews

The two reviews of 2027-01-09 are closed. Five of their bugs have been fixed, and the owner has
settled the rest, as README.md says.

## 2027-01-09, at 4440f0b

I found three bugs, all in what a press does, and no break in SPEC.md's three rules. Places are in
pixels from the window's top left, and times are from loading the page.

### Bugs

1. **A click or a tap makes the keyboard's ring drop what it's holding.**
   - Input: at 640 by 416, after 3.75 s, press Tab, Left 14 times and Down 19 times, which puts the
     ring on a fish. Hold Space, and press Right five times. The card says "Following your lead".
     With Space still down, press the mouse on the heron at (368, 104), or under the water at
     (40, 208).
   - Right: the fish is still led. The ticket has the ring lead as a pointer does, until Space is
     let go or the viewer tabs away. Meanwhile other fingers can move the heron, and their presses
     under the water do nothing. README.md has each finger, and the ring, hold a thing of its own,
     and called that proved.
   - Seen: the leading ends at once, the card says "Resting, with air to spare", and the ring goes.
     A tap under the water does the same as it lifts. A ring that's holding the heron drops it too,
     at a click on a fish. So without a touch screen, a viewer can't lead by the ring and drag the
     heron by the mouse, as two fingers do in the ticket's case 5.

2. **On a phone with the roll open, a tap on a fish at the lower right doesn't follow it.**
   - Input: on a touch screen of 375 by 553, open the roll, and after 10 s tap the fish at
     (330, 418). The same goes for (315, 505) at 360 by 640, and (345, 529) at 390 by 664.
   - Right: the fish is followed and its card stays, as after a tap on any other fish.
   - Seen: the card shows while the finger is down, with its close button under the finger. When the
     finger lifts the card goes, and nothing is followed. That happened in all 22 taps that found a
     fish there, over a minute at each size. A tap 35 pixels to the left works.

3. **A press just under the waterline floats a leaf, even on a fish or while one is led.**
   - Input: at 640 by 416, where the waterline is drawn at about y = 188, press the fish at
     (208, 320) after 3.75 s. Drag it to (520, 88), wait 6 s, press P, let go and close the card.
     The fish is drawn wholly under the waterline, around (520, 196). Press it at (520, 195).
   - Right: it's followed, since "a press on a fish follows it".
   - Seen: no card comes, and a leaf is floated. Likewise, while one finger leads a fish, a second
     finger's press at (520, 194) floats a leaf, though the ticket and README.md say that its presses
     under the water do nothing. The strip is 2 units deep, which is 14 pixels at 1280 by 720, and
     it's where a fish waits when it's led upward.

### For the owner to decide

- **Should a press on a fish at the surface follow it?** It floats a leaf or takes hold of
  something, even in a pause. Counting bug 3's strip, one fish in ten can't be picked at any moment.
- **Should the card keep clear of the heron and the fish?** At 740 by 360 it can hide all of the
  heron but its legs and log, and no pin shows. At 375 by 553 with the roll open, it covers the
  deepest fish, and so can cover the one that it's about.
- **Should a narrowed window keep all its fish?** After a phone is turned from 740 by 360 to
  upright, up to 44 of its 470 fish are out of the window at once, by up to 8 units, even minutes
  later. The settled rule is "a few", by up to 5.

### What I tried

- Five swamps for 32 minutes each, from the narrowest to the widest and from 20 to 36 °C. Five or
  six companies lasted, over 19 gulps in 20 were in company, and a gulp alone was over 15 times as
  risky. No fish ran out of air, and no rise took four seconds, which the proofs leave open.
- Narrowing and widening a running swamp, holding the heron by a bank with and without a leaf, and
  8,120 presses on fish, none of which picked the wrong one.
- The built page in Chromium, with a pointer that really leaves the window, which no test does. The
  fish stays led, and letting go out there ends it. Also two mouse buttons at once.
- The help opened in mid-drag, shortcuts while the slider has the focus, 80 random steps, and
  pictures at nine sizes from 320 by 568 to 1280 by 720. Nothing panicked.
- Two slips, planted in a copy: measuring the 3 units from the wrong place, and steering the wrong
  fish to the pointer. `stet prove` passed with both, so README.md shouldn't call those proved.

I had no real GPU, touch screen or screen reader. Touches were Chromium's emulated ones.

## 2027-01-09, at 3b171c7

This looked where the review above didn't, at the same code, so that review's bugs are still open.
I found three more, and no break in SPEC.md's three rules. Places and times are given as above.

### Bugs

1. **A press on a fish's body often follows and leads a different fish.**
   - Input: at 1280 by 720, press P after 10 s. Click (604, 389), and the card shows a fish of
     Pebble with a lung of 36,400, ringed and drawn in front of the rest. Now press that fish's
     body at (612, 375), where no other fish is drawn, and drag.
   - Right: that fish is led, since "a press on a fish follows it", and then a drag leads it.
   - Seen: a stray with a lung of 43,062 is followed and led, though no part of it is under the
     pointer. It's common. At five moments of that swamp, I gave the swamp 16,421 presses, each on a
     fish's body where no other was drawn, and 3,277 picked another fish. So did 265 of 1,176 on the
     very middle of a fish. The ticket wants one fish taken to another company, and this takes the
     wrong one about one time in five.

2. **While a finger leads a fish, another finger can't work the buttons.**
   - Input: on a touch screen of 390 by 664, after 10 s, put a finger on the fish at (195, 463),
     move it 60 pixels right and hold it there. With a second finger, tap the card's close button,
     then Pause, then "Start again with new fish".
   - Right: each does its job. The ticket says that closing the card or starting again ends the
     leading, and its case 6 starts again "with the pointer still down". It has other fingers
     ignored only under the water.
   - Seen: none does anything. The swamp isn't paused or restocked, and the card still says
     "Following your lead". All three work once the first finger has lifted. At 740 by 360 the
     roll's button and rows are dead too, though the slider works. So with touch alone, neither of
     those two ways to end the leading can be used.

3. **In a very wide window, leaves and led fish stop at a bank that isn't drawn.**
   - Input: at 1920 by 450, as in the top half of a screen, after 10 s, press the fish at
     (1090, 324), drag to (1880, 260) and hold for 12 s. Let go, and click the surface at (40, 182).
   - Right: the fish swims to the pointer, which is in the window and in what's drawn as open water.
     The leaf floats where the surface was touched.
   - Seen: the fish waits at about (1644, 260), 55 units short, and its card says "Following your
     lead". The click's ripple spreads at x = 40, but its leaf is at x = 285. README.md speaks of a
     pointer "beyond a bank", but nothing shows one, or says that it can be inside the window. It is
     in any window over about 3.1 times as wide as it's high.

### For the owner to decide

- **How near a fish is still "empty water"?** The ticket's case 3 has a drag from empty water lead
  nothing. At 1280 by 720 after 10 s, a drag from (320, 380) leads a fish, though the nearest is
  drawn about 40 pixels away. A press reaches 8 units, which helps a finger but surprises a mouse.
- **May a leaf by the edge draw fish out of the window?** Float one 2 units from the right edge
  after 10 s, and touch nothing else. At 1280 by 720, up to 23 fish are then out at once, by up to 8
  units, against 4 fish and 2 units with no such leaf. At 390 by 664 it's 27 of the 167. The settled
  rule is "a few", by up to 5, unless the heron chases them.

### What I tried

- Presses checked against the outline that each fish is drawn with, and then on the built page.
- 35 other seeds for five minutes each, and 18 swamps with leaves at the banks, the heron swept to
  and fro, or the warmth flipped between its limits. Each had four to seven companies, and no rise
  took four seconds. One more swamp ran for over two hours, past where its clock starts again.
- Random presses, drags, warmth and widths from three fingers, with SPEC.md's rules checked of
  every fish in every tick. They held, and no fish jumped.
- Frame rates from 5 to 240 a second, which all used air at the same rate, and a ten-minute gap
  between frames. The heap stayed under 5 MB through 12,000 frames with a row followed.
- The GPU lost three times running, with a resize each time, and windows down to 1 pixel each way.
- The roll, the card and the readings after 22,000 gulps, at 15 sizes. Nothing overlapped, except
  that the card clips the end of the hint at 640 and 667 pixels wide.
- Enter held on the buttons, Caps Lock, dragging after a double click or Select All, and scrolling
  the help by touch. All were fine.

I had no real GPU, touch screen or screen reader, so bug 2 was seen with Chromium's emulated
touches. When I withheld a mouse's release, its fish stayed led with no button down. I couldn't try
whether a real context menu or a change of tab loses a release, so that isn't counted as a bug.
