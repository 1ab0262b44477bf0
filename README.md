# Marbles on the Potter's Wheel

A marble that's rolled onto a spinning wheel doesn't fly straight off. It goes round in circles. This page is a game about that, drawn on a 2D canvas. It has eight lessons in landing marbles in the cups round the rim, and free play with a wet sponge and a tilt. The tracks that a round leaves on the clay are fired into a plate, which you can save as a picture.

It's written in Stet, whose pages are experimental. It has been tried only in Chromium.

    stet run --watch    # serves it at http://127.0.0.1:8080, and needs Node 22.15 or later
    stet test           # the page's tests need Chromium
    stet prove
    stet release        # writes the site to site/dist

## How to play

1. **Kick** the wheel up to speed (K). It then coasts. **Brake** (B) slows it sooner.
2. Drag the ramp to place it. Drag its gold knob to aim, and further back for more speed. The sliders do the same, and A, D, W and S set the aim and the speed.
3. **Roll** (R). A dotted line shows the path ahead of time, though later lessons show only its start.

The bold line is the marble's path through the room, and the fine one is its track on the clay. The small view shows the clay as you'd see it if you turned with it.

## The rules that it keeps

**The track on the wheel and the path through the room describe the same motion.**
- Proved: moving a marble on by a tick that it begins and ends on the wheel adds one mark, at the marble's position and with the wheel's angle at that moment, and changes no earlier mark. A mark's place on the clay, turned by that angle, is within a nanometer of its place in the room. That relies on the angle's sine and cosine making a direction of length 1, which is checked on every call.
- Only tested: that the turn goes the right way and by the right angle, and that the two canvases and the plate draw the marks where they belong. Those tests read pixels back.

**The surface under a marble decides whether it rolls or slips.**
- Proved: given a surface and how fast a marble is sliding on it, the marble rolls exactly when that surface's grip can stop the slide within the tick, and the push that it gets then does stop it. Otherwise it slips, and is pushed as hard as the grip allows and no harder. Wet clay never holds a marble that firm clay would let slip.
- Only tested: how hard a push each grip allows, finding the surface that's under a marble as the wheel turns, working out the slide, and applying the push. The tests compare the motion with the textbook's: two loops for every seven turns of the wheel, and a drift across a slope. They also check that the loops widen as the wheel slows.

**Each marble ends in exactly one cup or on the floor.**
- Proved: every tick ages each marble that hasn't ended, and none is still going after 31 seconds of the game's time. A marble ends in the cup that it comes down in, or on the floor if it comes down in none, and it can't come down in two. For the rest of the round, nothing removes it or changes where it ended. The counts in hand, rolling, in cups and on the floor add up to the supply.
- Only tested: the flight from the rim, which points are inside a cup's mouth, that a marble comes to rest where it's said to be, and each count by itself.

It's also proved that a round is judged won exactly when each cup holds a marble with enough loops, that it's never judged lost while a marble is in hand or rolling, and that recording a win never takes a star away. Counting loops, awarding stars and saving them are only tested, as are the page's controls and figures. Tests play every lesson to a win by its hints. Of the sounds, they check only that nothing breaks and that muting is remembered. Nothing reads back the numbers that are painted on the cups, the dial and the marbles.

## What was decided where the brief was silent

- The ramp hangs over the wheel, since a circle that starts at the rim can't stay on it.
- Any marble may fall into a cup, but only one that has made at least the cup's number of loops fills it. Otherwise the best shot would be a straight one, on a wheel that's standing still. A loop is a full turn of the marble's heading, as seen from the room, after it first grips.
- A marble that's still on the wheel 30 seconds after its release is flicked to the floor.
- A lesson has six more marbles than cups. Three stars take no hint and at most one miss, and two take at most three misses. No lesson is locked. Stars and muting are kept in the browser.
- You may kick, brake and roll while other marbles are rolling, and marbles on the wheel collide. The dotted line assumes that none of that will happen.
- The wheel waits while a dialog is open or the tab is hidden.
- On the wheel, nothing steers a marble but friction, the tilt, the clay's drag and other marbles. The drag is what makes each loop wider than the last. A fall from the rim is slowed down so that the eye can follow it.

## The code

It's all in site/src.

- rules/ has the motion and the scoring, with no vars or views, and all the claims. Start with ball.stet, friction.stet and marble.stet.
- picture/ paints the canvases.
- state/ has the vars: the round and its clock, the pointer, the keys, the sound and what's saved.
- views/ has the markup, and words.stet the sentences about marbles.

It uses Stet's look, icons, tabs, dialogs, tooltips and shortcuts. It leaves out extra/gestures, which pans and zooms a picture, since a drag here takes hold of one part of the ramp. It leaves out extra/data_table since it has no table, and toasts since the news has a fixed line above the wheel, where the player is looking.
