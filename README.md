# All Up for Air

A warm swamp, drawn in the browser by WebGPU. Its fish have to gulp air, and a heron is waiting for
them, so each must choose between going up early with a crowd and going up late and alone. They
begin as strangers. Within a minute or two they've sorted into companies with similar lungs, brassy
for small and coppery for large, which surge up in columns at their own rhythms. A day passes in
four minutes.

    stet run     # serves it at http://127.0.0.1:8080
    stet prove
    stet test

## What you can do

- **Drag the heron.** Its open wings frighten the fish below, which flee, and stay down until they
  can't. Left alone for 25 seconds, it goes after the ripples by itself.
- **Touch the surface** to float a leaf, or drag one. Rising fish make for it. A leaf lasts two and
  a half minutes, and a sixth makes the oldest wither.
- **Warm the water.** At 36 °C, fish use air three times as fast as at 20 °C.
- **Touch a fish** to follow it, and see its air and how far it can see.
- Pause, or start again with new fish. Press `?` for the keys.

## Its rules

These are **proved**, in site/src/rules, for any steering, fright and changes of temperature:

- A fish at its emergency reserve is always heading up or gulping. It climbs a set distance or more
  in every tick until it reaches the surface.
- Any other fish sets off just when one of the rises that it's told of is within sight, it's down to
  45% of the air that it holds above its reserve, and it isn't frightened.
- A fish that has joined never sinks, and carries on even if the others are gone. It turns back just
  when it's frightened while it's still above its reserve.
- A gulp ends just when the lung is full, or when the fish is frightened and back above that 45%. So
  no fish stays up without gaining air, or goes down while it's still nearly due.
- A lung holds a whole number of units, and never more than its capacity. It gains air only by
  gulping at the surface.
- No fish ever runs out of air. Warmer water always uses air faster.
- A strike can't catch a fish that's below the surface, out of reach or under cover. Any other
  gulping fish may be caught and may escape, and more companions never make its odds worse.

These are **only tested**:

- What's fed to those rules. The rises that a fish is told of are real ones, though it ignores a
  small one while it has air in hand. The cover is where the leaves are, and the heron takes nothing
  from under them.
- Companies form, and over nine gulps in ten are made in company. A gulp alone is several times as
  risky. A fish that's resting in deep water doesn't drift to the surface.
- A fish that's caught is replaced by one with the same size of lung, so the swamp never empties.
- The picture and the page. Tests on a software GPU look for the fish and their lungs, the heron and
  its catch, leaves, ripples, bubbles, the forest and the night. They also work the controls and
  read the text.

Weeds, spray, motes, stars and fireflies have only been looked at. It hasn't been run on a real GPU.

## The code

In site/src, rules/ has the proved rules, in whole numbers. life/ has the swimming, the heron and
the leaves, and starts at swamp.stet. It can only propose where a fish goes. draw/ has the shaders,
and starts at scene.stet. There are no images. The rest is the page, which starts at app.stet.

The page uses Stet's look, icons, dialog, tooltips and shortcuts. It leaves out extra/data_table,
since the readings are three labeled figures with no columns to sort.
