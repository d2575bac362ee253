# Reviews

## 2027-01-09, at 4440f0b

I found three bugs, all in what a press does, and no break in SPEC.md's three rules. Places are in
pixels from the window's top left, and times are from loading the page.

### Bugs

1. **A click or a tap makes the keyboard's ring drop what it's holding.**
   - Input: at 640 by 416, after 3.75 s, press Tab, Left 14 times and Down 19 times, which puts the
     ring on a fish. Hold Space, and press Right five times. The card says "Following your lead".
     With Space still down, press the mouse on the heron at (368, 104), or under the water at
     (40, 208).
   - Right: the fish is still led. The ticket has the ring lead as a pointer does, until Space is
     let go or the viewer tabs away. Meanwhile other fingers can move the heron, and their presses
     under the water do nothing. README.md has each finger, and the ring, hold a thing of its own,
     and called that proved.
   - Seen: the leading ends at once, the card says "Resting, with air to spare", and the ring goes.
     A tap under the water does the same as it lifts. A ring that's holding the heron drops it too,
     at a click on a fish. So without a touch screen, a viewer can't lead by the ring and drag the
     heron by the mouse, as two fingers do in the ticket's case 5.

2. **On a phone with the roll open, a tap on a fish at the lower right doesn't follow it.**
   - Input: on a touch screen of 375 by 553, open the roll, and after 10 s tap the fish at
     (330, 418). The same goes for (315, 505) at 360 by 640, and (345, 529) at 390 by 664.
   - Right: the fish is followed and its card stays, as after a tap on any other fish.
   - Seen: the card shows while the finger is down, with its close button under the finger. When the
     finger lifts the card goes, and nothing is followed. That happened in all 22 taps that found a
     fish there, over a minute at each size. A tap 35 pixels to the left works.

3. **A press just under the waterline floats a leaf, even on a fish or while one is led.**
   - Input: at 640 by 416, where the waterline is drawn at about y = 188, press the fish at
     (208, 320) after 3.75 s. Drag it to (520, 88), wait 6 s, press P, let go and close the card.
     The fish is drawn wholly under the waterline, around (520, 196). Press it at (520, 195).
   - Right: it's followed, since "a press on a fish follows it".
   - Seen: no card comes, and a leaf is floated. Likewise, while one finger leads a fish, a second
     finger's press at (520, 194) floats a leaf, though the ticket and README.md say that its presses
     under the water do nothing. The strip is 2 units deep, which is 14 pixels at 1280 by 720, and
     it's where a fish waits when it's led upward.

### For the owner to decide

- **Should a press on a fish at the surface follow it?** It floats a leaf or takes hold of
  something, even in a pause. Counting bug 3's strip, one fish in ten can't be picked at any moment.
- **Should the card keep clear of the heron and the fish?** At 740 by 360 it can hide all of the
  heron but its legs and log, and no pin shows. At 375 by 553 with the roll open, it covers the
  deepest fish, and so can cover the one that it's about.
- **Should a narrowed window keep all its fish?** After a phone is turned from 740 by 360 to
  upright, up to 44 of its 470 fish are out of the window at once, by up to 8 units, even minutes
  later. The settled rule is "a few", by up to 5.

### What I tried

- Five swamps for 32 minutes each, from the narrowest to the widest and from 20 to 36 °C. Five or
  six companies lasted, over 19 gulps in 20 were in company, and a gulp alone was over 15 times as
  risky. No fish ran out of air, and no rise took four seconds, which the proofs leave open.
- Narrowing and widening a running swamp, holding the heron by a bank with and without a leaf, and
  8,120 presses on fish, none of which picked the wrong one.
- The built page in Chromium, with a pointer that really leaves the window, which no test does. The
  fish stays led, and letting go out there ends it. Also two mouse buttons at once.
- The help opened in mid-drag, shortcuts while the slider has the focus, 80 random steps, and
  pictures at nine sizes from 320 by 568 to 1280 by 720. Nothing panicked.
- Two slips, planted in a copy: measuring the 3 units from the wrong place, and steering the wrong
  fish to the pointer. `stet prove` passed with both, so README.md shouldn't call those proved.

I had no real GPU, touch screen or screen reader. Touches were Chromium's emulated ones.
