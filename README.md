# All Up for Air

A warm swamp, drawn in the browser by WebGPU. Its fish have to gulp air, and a heron is waiting for
them, so each must choose between going up early with a crowd and going up late and alone. They
begin as strangers. Within a minute or two they've sorted into companies with similar lungs, brassy
for small and coppery for large, which surge up in columns at their own rhythms. A day passes in
four minutes.

    stet run     # serves it at http://127.0.0.1:8080
    stet prove
    stet test

## What you can do

- **Drag the heron.** Its open wings frighten the fish below, which flee, and stay down until they
  can't. Left alone for 25 seconds, it goes after the ripples by itself.
- **Touch the surface** to float a leaf, or drag one. Rising fish make for it. A leaf lasts two and
  a half minutes, and a sixth makes the oldest wither.
- **Warm the water.** At 36 °C, fish use air three times as fast as at 20 °C.
- **Touch a fish** to follow it, and see its air and how far it can see. **Drag it** to lead it.
- **Open the roll,** by its button or C, to see each company, and choose a row to follow it.
- Pause, or start again with new fish. Press `?` for the keys.

Each finger holds a thing of its own. Without a mouse, Tab brings up a ring that does all that a
finger can: the arrow keys move it, and Space touches and holds. A wider window is stocked with more
fish, up to 500, but resizing it adds or removes none until you start again. The banks are at the
window's edges in any window up to five times as wide as it's high. In a wider one, the water at
each end is out of reach.

## What a press gets

- **Under the water, it picks the fish that's drawn there,** fins and all. The outline is the very
  one that's drawn, so only the blurred pixel at its edge is in doubt. Weeds don't get in the way.
- **Where fish overlap, it picks the one in front.** That's the followed fish, then any of a chosen
  row, and then the nearest to the viewer.
- **Where no fish is drawn,** it picks the nearest within 8 units, or else ends the following.
- **The water begins at the waterline that's drawn,** as it heaves.
- **The heron's handle** takes a press even where it dips under the waterline. It also takes a near
  miss, within 4.5 units of its middle, unless that's on a fish under the water.
- **A tap works only what was under it when it began,** even if the card or another row has come
  there since.
- **Every button and row answers a tap just once,** whatever other fingers are holding. A finger
  that slides about 15 pixels isn't tapping.

## Leading a fish

Once the pointer that pressed a fish has moved 3 units from where it pressed, the fish is led. It
swims to the pointer about as fast as a fish rises, and waits there. Its card says "Following your
lead", and a faint thread joins it to the pointer. In a pause it waits for play.

- **It heeds neither its company nor the heron's wings.** It lets any rise go by, and gives up one
  that it had joined. A strike beside it still frightens it, and a fright that it already had runs
  its course, but all that either can do is cut a gulp short.
- **It still has to breathe.** At its reserve it goes up and gulps, as every fish must, and the
  heron may catch it. Meanwhile its card says what it's doing, and the pointer steers it only from
  side to side. Then it comes back to the pointer.
- **It stays in the water.** If the pointer is above the waterline, in the mud, or beyond a bank or
  the window's edge, it waits at the nearest place that's not, and no higher than about 2 units
  under the waterline. It gets no air by waiting there.
- **Letting go ends it,** and the fish is still followed. Closing its card, starting again and being
  caught end it too, and then that pointer leads nothing until it presses again.
- **Other fingers** can move the heron and the leaves, and float new ones, but their presses under
  the water do nothing. Until a fish is led, only the latest press under the water can lead one.

## The roll

It starts closed. Each company, which is ten or more fish with one rhythm, has a row, quickest
rhythm first. The last row, "Strays", is always there, for all other fish.

- **Names.** A rhythm is named when it first has ten fish, and keeps its name even if the company
  breaks up and forms again. Names never repeat or run out within a swamp: after thirty words, they
  come round again as "Sedge 2" and so on.
- **"Due in 5 s"** is the time until the first of a company's fish that aren't gulping would be down
  to its reserve, at the present temperature, rounded up. It's "Due now" if one is there already, or
  if all are gulping. Strays have no countdown.
- **The last minute** is the swamp's present second and the 59 before it. It's kept while the roll
  is closed, and stands still in a pause. A gulp is put down to the rhythm that the fish keeps once
  it has met its companions, and a catch to the caught fish's rhythm. Each shows in whichever row
  holds that rhythm now. A row's gulps include those made alone, which are blue in its strip, and a
  red mark is a catch. All strips share a scale, set by the tallest bar, and each bar has a short
  foot so that a single gulp shows.
- **Choosing a row** makes its present fish stand out and dims the rest, and a company's name floats
  with it. Choosing it again lets go, and closing the roll doesn't. If the company falls below ten,
  following ends, and the page says that it has broken up.
- **A followed fish** is never dimmed, though its ring still shades whatever else is inside it. Its
  card names its company, or says "A stray", and the page says when it's caught. Both notices last
  five seconds of swamp time, and reach a screen reader, even while the help is open.
- **Starting again** clears the names, the minute, the notices and what's followed, and leaves the
  roll open or closed.
- **It stays above the water,** and scrolls if it must. In a window under 992 pixels wide it takes
  the title's place. Under 560, the fish's card moves down to the readings' place while the roll is
  open.
- **When it hides the heron's body,** a handle on the water below shows where the heron is, and
  drags it. The handle is in front of any leaf.

## Its rules

Two things must always hold of the roll. Every fish is in exactly one row, and so is every gulp and
catch of the last minute. And watching changes nothing: whatever is open or followed, every fish
does just what it would have done.

Two must always hold of leading. One fish at most is led, and it's the one that's followed. And
until a fish is led, every fish does just what it would have done untouched.

Two must always hold of presses. Under the water, the fish that's pressed is the fish that's picked,
unless one is being led. And a tap works only what was under it when it began, and only once.

The owner has settled these:

- A fish that's nearly due may hold out for a crowd. The more air it has left, the larger a one it
  takes, up to 15 fish, so it may let a small rise go by and then have to bolt.
- The banks only steer. A few fish stray up to 5 units (two lengths) out of the window, and the
  heron can chase a whole company 10 units out for a while.
- A narrowed window, or a leaf by the edge, may put a few dozen fish up to 10 units out of the
  window.
- The heron and new leaves wait for play. In a pause, a dragged heron stays where it is, and a new
  leaf stays a bud.
- A strike on a leaf still makes a ring and a fright.
- A led fish comes back to the pointer after breathing, and may be led out of a rise that it has
  joined.
- A press above the waterline never picks a fish.
- The card may cover the heron or some fish.
- A click or tap in the swamp takes the focus from the keyboard's ring, which then lets go.

The swamp moves in ticks, 60 to a second. These are **proved** of every fish in every tick, wherever
it tries to swim and whatever the viewer does:

- The rules below are applied to each fish just once in a tick, at the swamp's temperature, unless
  it's caught. Nothing else on the page applies them, and a fish is only made to stock a swamp or
  replace a catch.
- A fish at its emergency reserve is always heading up or gulping, even if it's led. It climbs a set
  distance or more in every tick until it reaches the surface.
- Any other fish sets off only when another that has set off is within its circle of sight, it's
  down to 45% of the air that it holds above its reserve, and it isn't frightened or led. That it
  ever does join a rise is only tested.
- A fish that has joined never sinks, and doesn't give up when the others are gone. It turns back
  just when it's frightened or led while it's still above its reserve.
- A gulp ends just when the lung is full, or when the fish is frightened and back above that 45%. So
  no fish goes on gulping without gaining air, or stops while it's still nearly due.
- A lung holds a whole number of units, and never more than its capacity. It gains air only by
  gulping at the surface.
- No fish ever runs out of air. Warmer water always uses air faster.

These are **proved** of the heron:

- It strikes only at a fish that's gulping, in reach and under no leaf, and never just watches one.
- It catches only the fish that it struck at, and only if that's still so as the strike lands, with
  the heron and the leaves where they are by then. Such a fish may be caught and may escape. The
  fish's odds go by how many others it can see rising or gulping, and more are never worse.
- A fish that's caught is counted once, and is no longer followed. No other tick changes which fish
  is followed. A resting newcomer with a full lung of the same size takes its place, so the swamp
  never empties.
- Each strike, swallow and recovery runs its time and then ends, so it always gets back to the hunt.

These are **proved** of the roll's figures:

- Every fish, and every gulp and catch of the last minute, is counted in exactly one row: its
  rhythm's if ten or more fish keep that now, and otherwise the strays'. Each of a row's 60 bars has
  just its own second's. Companies come quickest first, and the strays last.
- In each tick, the minute gains as many gulps together, gulps alone and catches as the readings do.
  Each stays for its own second and the next 59, and then goes.
- A company's countdown is as given above, for the fish and the temperature that it's worked from.
- After every tick each company has a name. A rhythm gets none until then, and keeps it. No two
  rhythms have the same one.
- Whichever row is followed, the swamp's tick is just what it would have been.
- A tick ends the following of a company just when it's below ten. That raises a notice, as does the
  catch of the followed fish, and nothing else does. A notice stays for five seconds of swamp time.
- A fish is marked to be dimmed just when another row is followed and it isn't the followed fish.

These are **proved** of leading:

- One fish at most is led, and it's the one that's followed. That it's this fish which swims to the
  pointer is only tested.
- A press leads nothing by itself. Leading starts just when the finger on the fish is dragged 3
  units or more from its starting place. That this is the finger that pressed, and the place where
  it pressed, is only tested.
- Letting go ends the leading and keeps the following. No other finger's press, drag or release
  changes either while a fish is led, and a tick ends them just when the fish is caught.
- No press, drag or release moves a fish, or changes its course or its air.
- A led fish goes up for air only at its reserve.

These are **proved** of the rest:

- No spray is thrown up from under a leaf, by a gulp or by a strike.
- A press under the waterline floats no leaf, and takes hold of nothing but the heron, within 4.5
  units of its handle. A press above the waterline never changes which fish is followed. That the
  one does pick a fish, and the other does float a leaf, is only tested.
- One finger's press, drag or release never takes away what another is holding. After a press or a
  release, the heron is held just when some finger has it.
- Holding a shortcut's key down repeats it only if it's marked as one that may repeat. Today those
  are the keys that move the heron and change the temperature.

The proofs stop at these, which are **only tested**:

- How the page turns the mouse, touches and keys into presses, drags and releases. All that's proved
  of fingers starts from those.
- Which fish a press picks. Thousands of presses are checked against what the fish's shader paints.
  The claim about the waterline shares its curve with the code and the picture, and tests pin that
  to within half a unit.
- That a tap works just the button or row that it began on, once, whatever else is held. The touches
  are Chromium's emulated ones, and no real touch screen or other browser has been tried.
- That a led fish, the heron and a leaf get as near to the edges of any window up to five times as
  wide as it's high. One test pins the first minute of an untouched swamp at three to one.
- The numbers: the reserve, the range of sight, the heron's reach, its odds and its luck, the speed
  of a climb and of a gulp, and what each temperature costs. The claims share them with the code, as
  they do a leaf's size and the rounding of the heron's and the leaves' places to whole numbers.
- When a fish joins a rise. It looks up about three times a second, and ignores a small rise while
  it has air in hand. The proofs would allow a fish that always waited for its reserve.
- That a fish which has joined really climbs, and is at the surface within five seconds. The proofs
  would allow it to hang where it is until its reserve, and others to follow it meanwhile.
- That a strike is aimed at its fish, and splashes where the beak comes down.
- Who's frightened. Open wings frighten the fish below them, and a strike those beside it, for a
  second or two.
- Where things go. Frightened fish flee, rising ones make for a leaf, and one that's resting in deep
  water doesn't drift to the surface. The heron stalks, and leaves wither, at the times given above.
- Companies form, and over nine gulps in ten are made in company, from the narrowest swamp to the
  widest and the coolest to the warmest. A gulp alone is several times as risky.
- The count of gulps, and whether a gulp or a catch is counted as together or alone. A fish is alone
  if it comes up with fewer than three others.
- What a press takes hold of and a drag moves, that the keyboard's ring does the same, that nothing
  stays held in a new swamp, and that the slider sets the swamp's temperature.
- Where a led fish swims and how fast, that the wings don't frighten it, and that it comes back
  after a gulp. Also that closing the card or starting again ends the leading, and that a fish which
  is pressed but not yet led leaves every tick as it was.
- The thread, the card's words, and when the heron's handle shows and what it drags. Leading with
  the pointer outside the window is tested on the swamp, but not on the page.
- Which rhythm a gulp or a catch is put down to, what choosing a row does, which company the card
  names, and that starting again clears the roll.
- That following a single fish, or having the roll open, changes nothing that a fish does. One test
  also pins the first 100 seconds to what they were before there was a roll.
- The roll on the page: its words and strips, the dimming by day and night, the floating name, the
  focus, and its fit in windows down to 360 pixels wide. Tests find the notices in a live region,
  but no real screen reader has been tried.
- The picture and the page. Tests on a software GPU look for the fish and their lungs, the heron and
  its catch, leaves, ripples, bubbles, the forest and the night. They also work the controls and
  read the text. Most find what to look at in a twin of the swamp, so they can't see a mistake in
  life/, which has tests of its own.

That a tick never panics is only tested too. No rule rests on a check at run time.

The drawing of weeds, spray, motes, stars and fireflies has only been looked at. It hasn't been run
on a real GPU.

## The code

In site/src, rules/ has the proved rules, in whole numbers. life/ has the swimming, the heron and
the leaves, and starts at swamp.stet. It can only propose where a fish goes, and the claims on
`Swamp.tick` say what it feeds to the rules. draw/ has the shaders, and starts at scene.stet. There
are no images. roll/ has the roll's figures in rows.stet, the names, notices and following in
watch.stet, and its views. The rest is the page, which starts at app.stet. A press in the swamp goes
to life/hand.stet, which asks draw/ what's there, and taps.stet looks after taps on the buttons.

The page uses Stet's look, icons, dialog, tooltips and shortcuts. It leaves out these:

- extra/data_table. The readings are three labeled figures. The roll is a list of two-line toggles
  in a fixed order, with no columns to head, sort or filter, and a phone has no room for it as
  cards.
- widgets/toasts, since a toast goes by the wall's clock, and the page can't take a plain one back.
  A notice has to wait out a pause, and go when the swamp starts again.
- widgets/floating, since its panel is above the whole page, and a company's name belongs in the
  water, behind the card and the controls. So does the heron's handle.
- extra/gestures, since it merges all fingers into one motion, and here each holds its own thing.
- widgets/list_keys, since each row is an ordinary button that Tab reaches.
