# All Up for Air

This is a warm swamp to watch and play with, drawn in the browser by WebGPU. Its fish have to gulp
air, and a heron is waiting for them, so each must choose between going up early with a crowd and
going up late and alone. It shows how that one choice sorts strangers into companies, which surge to
the surface in columns at their own rhythms.

To see it, run `stet run`, and open http://127.0.0.1:8080 in a browser that has WebGPU. To check it,
run `stet prove`, and then `stet test`, which needs Chromium and takes ten minutes or more.

## A first visit

1. Watch for a minute or two. The fish begin scattered, and gather into companies with similar
   lungs. Brassy fish have small lungs, and coppery ones have large.
2. Press P to pause, and click a fish that's resting in deep water. A card shows how much air it
   has, and a dashed circle shows how far it can see.
3. Drag that fish to one side, and keep the button down. Its card says "Following your lead". Press
   P again, and it swims to the pointer. Then let go.
4. Drag the heron along the water. It opens its wings, which frightens the fish below.
5. Click an empty part of the surface. A leaf opens there, and shelters the fish that gulp under it.
6. Press C to open the roll of the companies, and click its first row. That company's fish stand
   out, and its name floats with them.

The slider warms the water, and a button beside it starts again with new fish. Press `?` for the
help and the keys.

## What's proved, and what's only tested

The three rules of SPEC.md are proved of every fish in every tick, wherever it tries to swim and
whatever the viewer does.

1. **A fish at its emergency reserve always heads up,** even if it's frightened or led. It climbs a
   set distance or more in every tick until it reaches the surface, and there it gulps.
2. **Any other fish joins only a rise that it can see, and only when it's nearly due.** It never
   joins while it's frightened or led, or unless another fish that has set off is within its circle
   of sight. That it ever does join is only tested.
3. **A gulp never fills a lung beyond its capacity.** Air is counted in whole numbers, and a lung
   gains it only by gulping at the surface.

The other rules follow by subject, each marked as proved or only tested. Those in bold must always
hold, as these three must. No rule rests on a check at run time, but the proofs stop at these, which
are only tested:

- The numbers that the claims share with the code. Those are the reserve, the range of sight, the
  speed of a climb and of a gulp, what each temperature costs, the heron's reach, odds and luck, a
  leaf's size, the waterline's curve, and the rounding of the heron's and the leaves' places.
- How the page turns the mouse, touches and keys into presses, drags and releases. All that's proved
  of fingers starts from those.
- The picture and the page. Tests on a software GPU look for the fish and their lungs, the heron and
  its catch, leaves, ripples, bubbles, the forest and the night. They also work the controls and
  read the text. Most find what to look at in a twin of the swamp, so they can't see a mistake in
  life/, which has tests of its own.
- That a tick never panics.

The drawing of weeds, spray, motes, stars, fireflies and the spotlight's shade has only been looked
at, and so has the title's giving way to the roll. Nothing has been tried on a real GPU, touch
screen or screen reader, or in any browser but Chromium.

## The rules

A *tick* is a sixtieth of a second of swamp time. A *unit* is a length. The window is 104 units
high, which makes a unit 7 pixels at 1280 by 720, unless that would leave it under 76 units wide. A
grown fish is 3 to 6 units long. A fish is *nearly due* when it's down to 45% of the air that it can
hold above its reserve. Its *companions* are the others that it can see rising or gulping, and a
*company* is ten or more fish that keep one rhythm.

### Breathing

These are proved:

- Each fish breathes and moves just once in a tick, at the swamp's temperature, unless it's caught,
  and at no other time. A fish is only made to stock a swamp or replace a catch.
- A fish that has joined a rise never sinks, and doesn't give up when the others are gone. It turns
  back just when it's frightened or led while it's still above its reserve.
- A gulp ends just when the lung is full, or when the fish is frightened and no longer nearly due.
  So no fish goes on gulping without gaining air, or stops while it's nearly due.
- No fish ever runs out of air, and warmer water always uses air faster.

These are only tested:

- The slider sets the temperature. Fish use air three times as fast at 36 °C as at 20 °C.
- A fish looks up about three times a second, and may hold out for a crowd. The more air it has
  left, the larger a one it takes, up to 15 fish, so it may let a small rise go by and have to bolt.
- A fish that has joined is at the surface within five seconds. The proofs would allow it to hang
  where it is until its reserve, and others to follow it meanwhile.
- A fish that's resting in deep water doesn't drift to the surface.
- The readings count each gulp and catch as together or alone. A fish is alone if it comes up with
  fewer than three companions, and that's several times as risky.
- Companies form, and over nine gulps in ten are made together, from the narrowest swamp to the
  widest and the coolest to the warmest. Two tests pin the exact figures of an untouched swamp.

### The heron and the leaves

These are proved:

- The heron strikes only at a fish that's gulping, in reach and under no leaf, and never just
  watches one. Each strike, swallow and recovery runs its time and then ends.
- It catches only the fish that it struck at, and only if that's still so as the strike lands, with
  the heron and the leaves where they are by then. Such a fish may be caught and may escape. Its
  odds go by how many companions it has, and more are never worse.
- A fish that's caught is counted once. A resting newcomer with a full lung of the same size takes
  its place, so the swamp never empties.
- No spray is thrown up from under a leaf, by a gulp or by a strike.

These are only tested:

- A strike is aimed at its fish, and splashes where the beak comes down. One on a leaf still makes a
  ripple and a fright.
- Open wings frighten the fish below them, and a strike those beside it, for a second or two.
  Frightened fish flee.
- The heron opens its wings when it's dragged. Left alone for 25 seconds, it goes after the ripples.
- Rising fish make for a leaf. A leaf lasts two and a half minutes, and a sixth withers the oldest.

### Presses, taps and keys

These are proved:

- A press under the waterline, as that's drawn and as it heaves, floats no leaf. It takes hold of
  nothing but the heron, within 4.5 units of the middle of its handle.
- A press above the waterline never picks a fish, or changes which is followed.
- One finger's press, drag or release never takes away what another is holding. In every tick, the
  heron is held just when some finger has it.
- No press, drag or release moves a fish, or changes its course or its air.
- Holding a shortcut's key down repeats it only if it's marked as one that may repeat. Those are the
  keys that move the heron and change the temperature.

These are only tested:

- Above the waterline, a press takes hold of the leaf or the heron that's there, and a drag moves
  it. If there's neither, it floats a leaf. Each finger holds a thing of its own, and the mouse's
  right button does nothing.
- **Under the water, a press picks the fish that's drawn there,** fins and all, unless one is being
  led. Weeds don't get in the way, and only the blurred pixel at its edge is in doubt. Thousands of
  presses are checked against what the fish's shader paints.
- Where fish overlap, it picks the one in front. That's the followed fish, then any of a chosen row,
  and then the nearest to the viewer. Where no fish is drawn, it picks the nearest within 8 units,
  or else ends the following.
- When the roll hides the heron's body, a handle on the water below shows where the heron is, and
  drags it. The help calls it a pin. It's in front of any leaf, and takes a press even where it dips
  under the waterline. It also takes a near miss, unless that's on a fish under the water.
- **A tap works only what was under it when it began, and just once.** Every button and row answers
  it, whatever has come there since and whatever other fingers are holding. A finger that slides
  about 15 pixels isn't tapping.
- Tab brings up a ring that does all that a finger can. The arrow keys move it, and Space touches
  and holds. A click or a tap in the swamp takes the focus from the ring, which then lets go.

### Following and leading a fish

A fish that's picked is followed. It has a card and a spotlight, and dragging it leads it.

These are proved:

- **One fish at most is led, and it's the one that's followed.**
- A press leads nothing by itself. Leading starts just when the finger on the fish is dragged 3
  units or more from its starting place.
- Letting go ends the leading and keeps the following. While a fish is led, no other finger changes
  either. A tick ends both when the fish is caught, and otherwise changes neither.
- A led fish goes up for air only at its reserve.

These are only tested:

- **Until a fish is led, every fish does just what it would have done untouched.**
- The finger on the fish is the one that pressed it, and it starts where it pressed. Until a fish is
  led, only the latest press under the water can lead one.
- It's the led fish that swims to the pointer, about as fast as a fish rises, and it waits there.
  Its card says "Following your lead", and a faint thread joins it to the pointer.
- The heron's wings don't frighten it. A strike beside it does, and a fright that it already had
  runs its course, but all that either can do is cut a gulp short.
- While it goes up for air, its card says what it's doing, the pointer steers it only from side to
  side, and the heron may catch it. Then it comes back to the pointer.
- If the pointer is above the waterline, in the mud, or beyond a bank or the window's edge, the fish
  waits at the nearest place that's not, and no higher than about 2 units under the waterline. It
  gets no air there. A pointer outside the window is tested on the swamp, but not on the page.
- Closing the card ends the leading too. However it has ended, that pointer leads nothing until it
  presses again.
- Meanwhile other fingers can move the heron and the leaves, and float new ones, but their presses
  under the water do nothing.
- The card names the fish's company, or says "A stray". It may cover the heron or some fish.

### The roll

The roll starts closed, and its button or C opens it.

These are proved of its figures:

- Each company has a row, quickest rhythm first, and the last row, "Strays", is always there.
- **Every fish, and every gulp and catch of the last minute, is in exactly one row.** That's its
  rhythm's if that has a company now, and otherwise the strays'.
- The last minute is the swamp's present second and the 59 before it. It gains as many gulps
  together, gulps alone and catches as the readings do, and each of a row's 60 bars has just its own
  second's.
- "Due in 5 s" is the time until the first of a company's fish that aren't gulping would be down to
  its reserve, at the temperature that the roll is given, rounded up. It's "Due now" if one is there
  already, or if all are gulping. Strays have no countdown.
- A rhythm is named when it first has a company, and keeps its name even if that breaks up and forms
  again. No two rhythms of a swamp have the same name.
- **Watching changes nothing.** Whichever row is followed, the swamp's tick is just what it would
  have been. That the same goes for following a fish, or having the roll open, is only tested.
- A tick ends the following of a company just when it's below ten. That raises a notice, as does the
  catch of the followed fish, and nothing else does. A notice stays for five seconds of swamp time.
- A fish is marked to be dimmed just when another row is followed and it isn't the followed fish.

These are only tested:

- A gulp is put down to the rhythm that the fish keeps once it has met its companions, and a catch
  to the caught fish's rhythm. The minute is kept while the roll is closed, and the countdowns go by
  the present temperature.
- A row's gulps include those made alone, which are blue in its strip, and a red mark is a catch.
  All strips share a scale, set by the tallest bar, and each bar has a short foot so that a single
  gulp shows.
- Names never run out. After thirty words, they come round again as "Sedge 2" and so on.
- Choosing a row follows it. Its present fish stand out and the rest are dimmed, by day or night,
  though the spotlight still shades whatever is beside a followed fish. A company's name floats with
  it. Choosing the row again lets go, and closing the roll doesn't.
- The focus stays on its row as others come and go. Notices are in a live region, for a screen
  reader, even while the help is open.
- The roll stays above the water, and scrolls if it must, in windows down to 360 pixels wide. Under
  992 it takes the title's place, and under 560 it moves the card down to the readings' place.

### The window and time

None of these is proved. All are tested, apart from the figures for fish out of the window and the
length of a day.

- A wider window is stocked with more fish, up to 500. Resizing it adds or removes none until you
  start again.
- The banks are at the edges of any window up to five times as wide as it's high, and a led fish,
  the heron and a leaf get as near to them in each. In a wider one, the water at each end is out of
  reach.
- The banks only steer. A few fish stray up to 5 units out of the window. A narrowed window or a
  leaf by the edge may put a few dozen up to 10 units out, and the heron can chase a whole company
  that far for a while.
- A day passes in four minutes. A frame makes up 15 ticks at most, so a hidden tab's time is lost.
- In a pause, a dragged heron and a led fish wait for play, a new leaf stays a bud, and the last
  minute stands still.
- Starting again clears the names, the minute, the notices, and whatever is followed, led or held.
  It keeps the temperature, and leaves the roll open or closed.

## The code

It's all in site/src.

- rules/ has the proved rules of breathing and being caught, in whole numbers.
- life/ has the swimming, the heron and the leaves, and starts at swamp.stet. It can only propose
  where a fish goes, and the claims on `Swamp.tick` say what it feeds to the rules. Of the other
  folders, its code imports only rules/.
- roll/ has the roll's figures in rows.stet, its names, notices and chosen row in watch.stet, and
  its views.
- draw/ has the shaders, and starts at scene.stet. There are no images.
- press/ decides what's under a press in target.stet, and what a finger does with it in hand.stet.
  Taps on the buttons go to taps.stet instead.
- testing/ has the helpers that the tests share.
- The rest is the page, which starts at app.stet.

The page uses Stet's look, icons, dialog, tooltips and shortcuts. It leaves out these:

- extra/data_table. The readings are three labeled figures. The roll is a list of two-line toggles
  in a fixed order, with no columns to head, sort or filter, and a phone has no room for it as
  cards.
- widgets/toasts, since a toast goes by the wall's clock, and the page can't take a plain one back.
  A notice has to wait out a pause, and go when the swamp starts again.
- widgets/floating, since its panel is above the whole page, and a company's name belongs in the
  water, behind the card and the controls. So does the heron's handle.
- extra/gestures, since it merges all fingers into one motion, and here each holds its own thing.
- widgets/list_keys, since each row is an ordinary button that Tab reaches.
