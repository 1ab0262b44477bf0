# Marbles on the Potter's Wheel

A marble that's rolled onto a spinning wheel doesn't fly straight off. It goes round in circles. This page is a game about that, drawn on a 2D canvas. It has eight lessons in landing marbles in the cups round the rim, and free play with a wet sponge, a tilt and cups that can be moved. The tracks that a round leaves on the clay are fired into a plate, which you can save as a picture.

It's written in Stet, whose pages are experimental. It has been tried only in Chromium.

    stet run --watch    # serves it at http://127.0.0.1:8080, and needs Node 22.15 or later
    stet test --scripts # the page's tests need Chromium
    stet prove
    stet release        # writes the site to site/dist

## How to play

1. **Kick** the wheel up to speed (K). It then coasts. **Brake** (B) slows it sooner.
2. Drag the ramp to place it. Drag its gold knob to aim, and further back for more speed. The sliders do the same, and A, D, W and S set the aim and the speed.
3. **Roll** (R). A dotted line shows the path ahead of time, though later lessons show only its start.

After a miss, **Look back** (L) to watch the roll again and mend it.

In free play, take the **wet sponge** and hold it on the clay, with the pointer or by its own sliders and button.

The bold line is the marble's path through the room, and the fine one is its track on the clay. The small view shows the clay as you'd see it if you turned with it.

## Moving the cups

In free play, drag a cup to slide it round the rim, even while marbles roll. Or choose it by its glaze under **Cup**, and set its **Place**, which is measured as Around is. The dotted line and the coach go by its new place at once. A lesson's cups never move.

- **Two cups never overlap,** so they stand at least 20° apart. A cup that's sent where there's no room takes the nearest place that has some, and no other cup moves. So a dragged cup stops against its neighbor, and hops over once the pointer is nearer the far side. An arrow key on Place hops straight over.
- **Marbles that have ended stay as they ended.** Those in a cup go with it. One on the floor is pushed aside, and never scooped up.
- Where the ramp or the clay is drawn over a cup, a press takes that. While the sponge is taken, a drag is the sponge's, though Place still works.
- Start over leaves the cups where they are. Coming from a lesson, or a reload, puts them back.
- A replay and its miss have the cups where they stood then. What if goes by where they stand now, since that's what its shot would meet, and draws a dashed rim there for any that has moved.

## Looking back

Once a marble has ended, **Look back** (L) opens a replay of the one that ended last, paused at its end. Any other that has ended can be chosen there. The round waits meanwhile, and a plate that's due opens afterward.

- **The replay** shows the room and the riding view as they were at any 120th of a second from the marble's release to its end. Play is silent, and obeys Slow motion (M).
- **The miss** is measured round the axis, from where a marble that rolled off came down to the nearest cup that was then unfilled.
- **What if** draws the whole line of the same shot, with another speed of the wheel or with the ramp swung round the axis. It starts from that release's clay, tilt, and wheel's angle and direction, and is judged by the cups as they stand and are filled now. **Use this shot** sets the ramp and marks the gauge.
- In a lesson, pressing What if counts as a hint, even once the round is won or lost. Stars already won stay. The replay and the miss are free.

**The real shot can still go otherwise** than What if's line, and the page gives no warning:
- if it's rolled at another speed. Half an rpm usually moves a landing by about 2°, but it can add or lose a whole loop.
- if the wheel is kicked, braked or reversed while it rolls, or a kick hasn't yet worn off.
- if it meets another marble, or has to wait for one.
- if a cup is moved afterward.
- if the clay has been wetted, or the tilt or the wheel's direction changed, since that release. Use this shot puts none of those back.
- if there's a smear that isn't a whole ring, as in lesson 8, since the wheel will be at another angle.

## The rules that it keeps

A round moves on in ticks, 120 to the second. What's proved holds for every marble in a round. These things are only tested, under all the rules below:
- the pictures, the sentences and the layout. Tests read the pictures back at sample points.
- that each press, drag and key does what it should. "Known limits" has three cases where one doesn't.
- how the wheel speeds up and slows, and how a marble's loops are counted.

**The track on the wheel and the path through the room describe the same motion.**
- Proved: each whole tick on the wheel adds one mark, with the marble's place in the room, its place on the clay and the wheel's angle at that moment. Nothing else adds or changes a mark. A mark's place on the clay, turned by that angle, is within a nanometer of its place in the room.
- Proved: while a marble is on the wheel, its track ends where it is, and only its velocity moves it. A kick, the brake, the sponge, a tilt, a reversal or a cup's move doesn't shift it or turn the wheel between ticks.
- Proved: a collision changes nothing but velocities, and only of marbles that touch on the wheel.
- Proved, to within rounding, for centers at least 1 mm apart and speeds up to 100 m/s: two marbles that touch only each other bounce once, unless they're already parting. The bounce keeps their momentum and energy, and pushes along the line between them.
- Only tested: that the turn goes the right way and by the right angle, and how three or more marbles bounce when they touch at once. In a round of twelve marbles, tests also look for each track in the room, the riding view and the plate, for the paths in the room, and for bare clay elsewhere.

**Whenever the browser can draw, the clay shows every track that has been made on it.**
- Only tested: when the browser resets its graphics, every picture comes back by itself, and the round goes on as it was. Two scripts play a round of two marbles, with Look back and the plate, while they crash Chromium's GPU or wipe canvases at random. They compare every pixel with the same round's when left alone, allowing for the edges of lines. With twelve long rolls and no GPU, the pictures came back in about 170 ms, as measured by hand. Where tracks cross, the later marble's may then be on top, as it is on the plate.

**The surface under a marble decides whether it rolls or slips.**
- Proved: in each tick on the wheel, a marble meets the round's own wheel and tilt, and the grip and the drag of the clay that it has come to. That clay is wet exactly when a smear covers it. The marble's mark records whether it rolled or slipped there.
- Proved: it rolls exactly when that grip can stop its slide within the tick. Otherwise it slips, and is pushed as hard as the grip allows and no harder. Wet clay never holds a marble that firm clay would let slip.
- Proved, to within rounding and for speeds up to 100 m/s: a marble that's said to roll isn't sliding, and only the slope and that surface's drag change its angular momentum about the point of contact.
- Only tested: the figures that those proofs start from, which are each surface's grip and drag, which points a smear covers, the clay's velocity and the pull of a tilt. rules/textbook.tests checks them against a model of its own, in every tick of crowded and of generated rounds. Other tests look for two loops in every seven turns of the wheel, a drift across a slope, and loops that widen as the wheel slows.
- Only tested: where the sponge leaves smears, that all three pictures draw them where the clay is wet, to 2.5 mm, and that a track is broad where the marble slipped.

**Clay that's wet stays wet for the rest of the round.**
- Proved: nothing removes a smear or moves it toward or from the axis, and its arc only grows. Once the clay holds 150 smears, the sponge changes nothing.
- Only tested: that a longer arc covers every point that it did, that the sponge works until there are 150, and that while a dry sponge is taken the coach says "The sponge is dry. Start over for fresh clay."

**No marble lands on another.**
- Proved: a marble lands with its center more than 27 mm from that of any other that's on the wheel or in the air, as seen from above. It lands 0.6 seconds after its release, or as soon after as its spot is clear, unless its 30 seconds run out first. Meanwhile it waits on the ramp with no track, and the wait doesn't change its spot, aim or speed.
- Only tested: where the ramp's spot is, and that a waiting marble is drawn at the ramp's lip, with Roll disabled and the coach saying "Waiting for a clear spot."

**Each marble ends in exactly one cup or on the floor.**
- Proved: every tick ages each marble that hasn't ended, and none is still going after 31 seconds of the game's time. It follows its ramp, where it may wait, stays on the wheel until it passes the rim or its time is up, and then flies straight on, as seen from above.
- Proved: a marble ends in the cup whose round mouth it comes down in, or on the floor if it comes down in none, and it can't come down in two. The round reports its end in that tick and no other. For the rest of the round, nothing removes it or changes which cup it ended in, or that it ended on the floor. The counts in hand, rolling, in cups and on the floor add up to the supply.
- Only tested: the ramp's shape, where the cups stand, the push from the rim or the flick, how long a fall takes, that a marble comes to rest and is drawn where it's said to be, and each count by itself.

**A cup catches marbles where it's drawn, and no longer where it stood.**
- Proved: a marble's end goes by the cups as they stand in the tick when it comes down, and no two cups' rims ever touch.
- Proved: when a cup is moved, its Place ends up at least as near to where it was sent as any place that has room. The marbles in it go with it, and the other cups stay.
- Only tested: which places have room, namely those at least 20° from every other cup. The proof alone would allow a cup that never moved.
- Only tested: that a cup is drawn and catches marbles at the Place that it shows, that it keeps its distance from the axis, that it pushes aside a marble on the floor, and that the coach and What if go by its new place.

**Moving a cup never changes a marble's path on the wheel.**
- Proved: the move changes nothing but that cup and the marbles in it. A marble's tick on the ramp or the wheel is the same wherever the cups stand.
- Only tested: the two together, by playing generated rounds with and without the moves.

**A lesson's cups never move.**
- Proved: every lesson's round begins with its cups fixed, and nothing that's done to such a round moves or frees one. A round that's started over has its lesson's own cups, or in free play the last round's.
- Only tested: that the page starts the right round, and has no Cup or Place in a lesson.

**A replay shows exactly what happened.**
- Proved: a marble's recording begins with the round as its release left it. Each tick until it ends adds one moment, which is the whole round as that tick left it, and nothing that's done later changes one. Whether a replay is wound forward or backward, it comes to the recorded round for the moment that was asked for.
- Only tested: that the page opens the right marble's recording, the readout, Play, and that both pictures draw the replay's round and nothing later. Nothing tests that Play is silent. The pace of a dragged slider was measured by hand: about 30 ms of script for each move, with twelve long rolls, 150 smears and no GPU.

**Looking back changes nothing on the wheel.**
- Proved: recording a round doesn't change how it goes.
- Only tested: that the round waits while Look back is open, whatever is pressed in it, so that a marble that was rolling ends where it would have.

**Nothing that's pressed or held behind a dialog changes the round or the ramp.**
- Only tested: with every slider and the canvas dragged by mouse and by finger, Kick, Roll and Start over held, and the game's keys pressed, under each of the four dialogs.

**A miss is measured to the nearest unfilled cup.**
- Proved: a miss is measured exactly when the marble is on the floor, wasn't flicked, and some cup is unfilled. It's measured from the nearest unfilled cup, in whole degrees by the shorter way round, and a tie goes to the cup that's listed first. It also says how many loops short of that cup the marble was.
- Only tested: telling whether a marble was flicked, finding the angle at which it came down, and using the cups as they were at that moment.

**What if's line is what a marble would really do from the same start.**
- Proved: the line is followed until the marble has ended.
- Only tested: that it's mark for mark a real marble's, in generated lessons and shots with the sliders anywhere, that it starts from the release and not from the present, where it's drawn, and what it costs in stars.

**While the page says that the ramp is set for a cup, the ramp and the gold mark are that hint's.**
- Proved: while the news is a cup's hint, the ramp's settings and the marked speed are those of that cup's hint. Changing them leaves a marble's news alone, and setting them as they already are leaves a hint too.
- Only tested: that the page shows that news, ramp and mark, and that the hint still costs a star once its sentence has gone.

**A lesson is won by filling every cup.**
- Proved: the verdict is a win exactly when each cup holds a marble with enough loops. Otherwise it's a loss exactly when no marble is in hand or rolling.
- Proved: the count of marbles that a win took is at least the number that have ended, and at most the number that were rolled. Recording a win never takes a star away.
- Only tested: that the page asks for the verdict at the right moment, which rolling marbles count, how many stars a win earns, and saving them. Tests play every lesson to a win by its hints.

**Checked on every call.** The proofs cover the ticks that finish. A tick stops with an error if the sine and cosine of the wheel's angle don't make a direction of length 1, a slide is over 1,000 m/s, a mark is over a meter from the axis, or a marble lands over a kilometer away. A lesson stops as it starts if its cups touch. No test has met any of those.

**Other tests** cover:
- which part of the ramp a press takes, round its drawn outline on three sizes of screen, and against a model for generated ramps and screens.
- doing each kind of drag by keyboard.
- that a plate which opens by itself ignores a finger or the mouse for a second, wherever it's pressed.
- where the ramp is after Start over, and when the page asks before leaving a round.
- what shows at once on seven sizes of screen, or eight in Look back, and free play's layout at 1280 by 800.
- that each marble's count of loops matches its drawn path, in crowded rounds.
- the digits on the cups of lessons 2 and 4, and on one marble's badge. Nothing reads the number on the tilt's dial.
- that muting is remembered. Of the sounds themselves, they check only that nothing breaks.

## What was decided where the brief was silent

- The ramp hangs over the wheel, since a circle that starts at the rim can't stay on it.
- Any marble may fall into a cup, but only one that has made at least the cup's number of loops fills it. Otherwise the best shot would be a straight one, on a wheel that's standing still. A loop is a full turn of the marble's heading, as seen from the room, after it first grips. A bounce's turn counts like any other, but going straight back is no turn. Loops in opposite directions cancel, so reversing the wheel under a marble can lower its count.
- A marble that's still on the wheel 30 seconds after its release is flicked to the floor. Time spent waiting on the ramp counts.
- Whether a spot is clear is judged at the moment of landing, so a marble that finds it taken hops back to the ramp's lip. While it waits, the coach says so in place of anything else.
- A marble on the floor may roll out of the picture, and is still counted.
- A lesson has six more marbles than cups. Three stars take no hint and at most one miss, and two take at most three misses. A miss is a marble that fills no cup. One that's still rolling at the win counts only if it was rolled before one that filled a cup. No lesson is locked. Stars and muting are kept in the browser.
- A hint's sentence goes as soon as the ramp or the gold mark differs from the hint's. Putting them back by hand doesn't bring it back, but Hint does.
- After a round in which a hint was taken, Start over and Try again put the ramp back where a lesson begins, and the new round can earn three stars. After a round with no hint, the ramp stays where it was.
- You may kick, brake and roll while other marbles are rolling, and marbles on the wheel collide. The dotted line assumes that none of that will happen, and that the marble won't have to wait.
- Choosing another tab, by pointer or key, first asks "Leave this round?" if a marble has been rolled and the round is neither won nor lost, as free play never is. Stay has the focus, Escape means Stay, and a click outside does nothing. Start over, Next, Try again and a reload don't ask.
- A cup's drag is measured round the axis at the height of the cups' rims, so that the rim stays under the pointer. If the browser interrupts a drag, the cup goes back.
- A press on the knob as it's drawn takes the knob, and one on bamboo that shows takes the ramp. One that's outside both, but within 28 pixels of the knob's middle or 22 of the bamboo's, takes the part whose edge is nearer, unless it's over a cup that can be moved.
- Start over keeps the cup that's chosen. The game's letter keys work while Cup has the focus, so a glaze is picked there by the arrows or its first letter, and typing its whole name can brake or roll.
- The wheel waits while a dialog is open or the tab is hidden. Any dialog ends a drag, on the canvas or of a slider, which then keeps and shows its value until it's used afresh. All but Look back also lift a sponge that's held by its button.
- **A plate that opens by itself ignores any tap or click that begins before it has been open for a second,** since that may have been meant for a pedal. This goes for a win or a loss, on any screen, and for a press outside the plate. Its keys work at once, and so does a plate that's opened by Fire a plate.
- Look back fills the screen. On a phone, the room, the readout and the moment's slider stay in sight while the rest scrolls, and the riding view is last. Moving the slider or choosing another marble pauses it. It has Slow motion's button, and no other key of the game works there.
- A moment is the round as a tick left it, so a move shows from the tick after it was made. In a replay the chosen marble has the whole path, and the ramp's knob is empty. A later marble's ramp is drawn faintly while that marble is on it, and so is What if's once it's turned.
- A miss's nearest cup is judged in whole degrees, so two can tie without being exactly as near. 0° and 180° are both called clockwise.
- Wheel's first setting stands for the shot's exact speed, such as 70.3 for "70 rpm", so that the line lies on the real path. It won't if the wheel was kicked or braked, the clay or the tilt changed, or another marble got in the way. What if stays on for another marble, is off whenever Look back opens, and is no hint in free play.
- Roll loses the focus when it's pressed, so a second Enter does nothing, though R works. Next doesn't move the focus to the new lesson's tab.
- The letter keys need a keyboard that types Latin letters. The page isn't made for high contrast, where every lesson shows three stars, and the gauge's bar, the gold mark and the marbles in hand don't show.
- On a phone on its side, the coach, the news, the gauge and the pedals stand beside the wheel, and all show at once. At 667 by 375 and at 800 by 390, the wheel is at least 220 pixels wide. The lesson and the sliders are below, and are scrolled to.
- On the wheel, nothing steers a marble but friction, the tilt, the clay's drag and other marbles. The drag is what makes each loop wider than the last. A fall from the rim is slowed down so that the eye can follow it.

## Known limits

- **While a marble is on the ramp, a press can miss the ramp that's drawn.** The picture holds still until the marble has landed, but a press goes by the ramp's settings. So if those have changed meanwhile, it may take the clay or a cup.
- **End or Home on Place can hop a cup over its neighbor,** when the cup stands just a degree from that end of the slider, since that's taken for an arrow key.
- **Holding Look back's slider still with the mouse doesn't pause Play.** Moving it does.

## The code

It's all in site/src, apart from the scripts in test/ that reset the graphics.

- rules/ has the motion and the scoring, with no vars or views, and all the claims. Start with ball.stet, friction.stet and marble.stet. history.stet records a round, and replay.stet winds a recording. The lemmas are in rules/proofs/.
- picture/ paints the canvases. Its tests play the page in step with a round of their own, by readback.tests.
- state/ has the vars: the round and its clock, the replay, the pointer, the keys, the sound and what's saved.
- views/ has the markup, and words.stet the sentences about marbles.

It uses Stet's look, icons, tabs, dialogs, tooltips and shortcuts. It leaves out extra/gestures, which pans and zooms a picture, since a drag here takes hold of a cup or one part of the ramp. It leaves out combobox, since a plain list holds six glazes, and extra/sortable, since a cup has a bearing and not a place in a list. It leaves out extra/data_table since it has no table, and toasts since the news has a fixed line above the wheel, where the player is looking.
