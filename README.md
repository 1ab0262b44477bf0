# Marbles on the Potter's Wheel

A marble that's rolled onto a spinning wheel doesn't fly straight off. It goes round in circles. This page is a game for learning where those circles end. You kick a potter's wheel up to speed, aim a ramp, and try to land marbles in the cups round the rim. It has eight lessons, and free play with a wet sponge, a tilt and cups that can be moved.

## Running it

The page is written in Stet, whose pages are experimental, and it has been tried only in Chromium. You need `stet`, and Node 22.15 or later. Run this in the project's folder, and open http://127.0.0.1:8080.

    stet run

### Winning lesson 1

1. Press **Take the wheel**. The lesson "First circle" begins, with "7 in hand". Above the wheel, the coach says "Kick the wheel to set it spinning."
2. Leave the ramp where it is, and press **Kick** three times, quickly. The gauge rises to about 70 rpm, and the coach says "This would make 2 loops, then hit the floor." The dotted line shows that path.
3. Wait about three seconds while the wheel slows. At about 62 rpm the line turns gold, and the coach says "Roll now: 1 loop, then the Cobalt cup!"
4. Press **Roll** while it says so, which is for nearly two seconds. If you're too late, kick past 62 rpm and wait for those words again.
5. The marble circles and drops, and the news says "Marble 1 made 1 loop and landed in the Cobalt cup."
6. A plate opens with your marble's track on it. It says "Lesson learned", with three stars, and "You filled 1 cup with 1 marble." Press **Next: A quarter turn** to go on.

## What's proved and what's only tested

The brief's three rules are proved, so they hold whatever the player does. A marble's track and its path describe the same motion, the surface under it decides whether it rolls or slips, and it ends in exactly one cup or on the floor. There are proofs about landings, cups, wet clay, wins, hints and replays too, and each is marked below.

Everything that you see, hear or press is only tested: the pictures, at sample points, and the sentences, the layout, the sounds, and each press, drag and key. So are the wheel's speed, the counting of loops, and the figures that the proofs start from.

The proofs cover the ticks that finish, and a few things are checked on every call instead. A tick stops with an error if the sine and cosine of the wheel's angle don't make a direction of length 1, a slide is over 1,000 m/s, a mark is over a meter from the axis, or a marble lands over a kilometer away. A lesson stops as it starts if its cups touch. No test has met any of those.

## The rules

A rule is proved only if it says so. "Only tested" names what those proofs leave out.

### The wheel and the motion

- **Kick** (K) speeds the wheel up, and it then coasts. **Brake** (B) slows it sooner. You may kick, brake and roll while marbles are rolling.
- A round moves on in ticks, 120 to the second. It waits while a dialog is open or the tab is hidden.
- On the wheel, nothing steers a marble but friction, the tilt, the clay's drag and other marbles. The drag is what makes each loop wider than the last.
- A loop is a full turn of the marble's heading, as seen from the room, after it first grips. A bounce's turn counts like any other, but going straight back is no turn. Loops in opposite directions cancel, so reversing the wheel under a marble can lower its count.
- **Proved:** in each tick on the wheel, a marble meets the round's own wheel and tilt, and the grip and the drag of the clay that it has come to. It rolls exactly when that grip can stop its slide within the tick. Otherwise it slips, and is pushed as hard as the grip allows and no harder. Wet clay never holds a marble that firm clay would let slip.
- **Proved,** to within rounding and up to 100 m/s: a marble that's said to roll isn't sliding, and only the slope and that surface's drag change its angular momentum about the point of contact.
- **Proved:** a collision changes nothing but velocities, and only of marbles that touch on the wheel.
- **Proved,** to within rounding, up to 100 m/s and for centers at least 1 mm apart: two marbles that touch only each other bounce once, unless they're already parting. The bounce keeps their momentum and energy, and pushes along the line between them.

Only tested: each surface's grip and drag, the clay's velocity, the pull of a tilt, and how three or more marbles bounce at once. rules/textbook.tests holds these to a model of its own.

### Tracks and pictures

- The bold line is a marble's path through the room. Its track on the clay is fine where it rolled, and broad where it slipped. The small riding view shows the clay as you'd see it if you turned with it.
- Whenever the browser can draw, the clay shows every track that has been made on it. After a reset of the browser's graphics, every picture comes back by itself, and the round goes on as it was. Where tracks cross, the later marble's may then be on top, as it is on the plate.
- **Proved:** each whole tick on the wheel adds one mark, with the marble's place in the room, its place on the clay, the wheel's angle, and whether it rolled or slipped. Nothing else adds or changes a mark. A mark's place on the clay, turned by that angle, is within a nanometer of its place in the room.
- **Proved:** while a marble is on the wheel, its track ends where it is, and only its velocity moves it. No move of the player's shifts it or turns the wheel between ticks.

Only tested: that the turn goes the right way and by the right angle. Nothing reads the number on the tilt's dial.

### The ramp and rolling

- The ramp hangs over the wheel. Drag it to place it, and drag its gold knob to aim, or further back for more speed. The sliders do the same, and A, D, W and S set the aim and the speed.
- A press on the knob as it's drawn takes the knob, and one on bamboo that shows takes the ramp. One that's outside both, but within 28 pixels of the knob's middle or 22 of the bamboo's, takes the part whose edge is nearer, unless it's over a cup that can be moved.
- **Roll** (R) lets a marble go. A dotted line shows its path ahead of time, though later lessons show only the start. The line assumes that you won't kick or brake, and that the marble won't wait or meet another.
- **Proved:** a marble lands with its center more than 27 mm from that of any other that's on the wheel or in the air, as seen from above. It lands 0.6 seconds after its release, or as soon after as its spot is clear, unless its time runs out first. Meanwhile it waits with no track, and the wait doesn't change its spot, aim or speed.
- The spot is judged at the moment of landing, so a marble that finds it taken hops back to the ramp's lip. While it waits there, Roll is disabled, and the coach says "Waiting for a clear spot." in place of anything else.

Only tested: the ramp's shape and where its spot is.

### How a marble ends

- A marble that's still on the wheel 30 seconds after its release is flicked to the floor. Time spent waiting on the ramp counts.
- A fall from the rim is slowed down for the eye. A marble on the floor may roll out of the picture, and is still counted.
- **Proved:** every tick ages each marble that hasn't ended, and none is still going after 31 seconds of the game's time. It follows its ramp, stays on the wheel until it passes the rim or its time is up, and then flies straight on, as seen from above.
- **Proved:** it ends in the cup whose round mouth it comes down in, as the cups stand in that tick, or on the floor if it comes down in none. It can't come down in two. The round reports its end in that tick and no other, and nothing later removes it or changes how it ended. The counts in hand, rolling, in cups and on the floor add up to the supply.

Only tested: the push from the rim or the flick, a fall's time, coming to rest, and each count by itself.

### Cups

- Any marble may fall into a cup, but only one that has made at least the cup's number of loops fills it.
- In free play, drag a cup to slide it round the rim, even while marbles roll. Or choose it by its glaze under **Cup**, and set its **Place**, which is measured as Around is. The dotted line and the coach go by its new place at once. A lesson has no Cup or Place.
- A drag is measured round the axis at the height of the rims. If the browser interrupts it, the cup goes back. Where the ramp or the clay is drawn over a cup, a press takes that. While the sponge is taken, a drag is the sponge's, though Place still works.
- A place has room if it's at least 20° from every other cup. So a dragged cup stops against its neighbor, and hops over once the pointer is nearer the far side. An arrow key on Place hops straight over.
- A cup that's moved pushes aside a marble on the floor, and never scoops it up.
- Start over keeps the cups' places and the cup that's chosen. Coming from a lesson, or a reload, puts them back.
- **Proved:** no two cups' rims ever touch. A cup that's moved ends up at least as near to where it was sent as any place that has room. The marbles in it go with it, and nothing else changes. A marble's tick on the ramp or the wheel is the same wherever the cups stand.
- **Proved:** a lesson's cups never move, whatever is done to its round. A round that's started over has its lesson's own cups, or in free play the last round's.

Only tested: which places have room, so the proof alone would allow a cup that never moved. So are that a cup stands at its Place and keeps its distance from the axis, that moves change no path in a whole round, and that the page starts the right round.

### Wet clay

- In free play, take the **wet sponge** and hold it on the clay, with the pointer or by its own sliders and button. Any dialog but Look back lifts a sponge that its button holds.
- **Proved:** clay is wet exactly when a smear covers it, and it stays wet for the rest of the round, in that nothing removes a smear or moves it toward or from the axis, and its arc only grows.
- **Proved:** once the clay holds 150 smears, the sponge is dry, and changes nothing.
- All three pictures draw the wet clay to within 2.5 mm. While a dry sponge is taken, the coach says "The sponge is dry. Start over for fresh clay."

Only tested: that the sponge works until it's dry, where it leaves smears, which points a smear covers, and that a longer arc still covers them.

### Lessons, stars and hints

- A lesson has six more marbles than cups, and none is locked. Free play is never won or lost.
- **Proved:** the verdict is a win exactly when every cup is filled. Otherwise it's a loss exactly when no marble is in hand or rolling.
- Three stars take no hint and at most one miss, and two take at most three misses. A miss is a marble that fills no cup. One that's still rolling at the win counts only if it was rolled before one that filled a cup. Stars are kept in the browser.
- **Proved:** the count of marbles that a win took is at least the number that have ended, and at most the number that were rolled. Recording a win never takes a star away.
- **Hint** sets the ramp for a cup, and puts a gold mark on the gauge. Its sentence goes as soon as either differs from the hint's, and only Hint brings it back. It still costs a star.
- **Proved:** while the news is a cup's hint, the ramp and the marked speed are that hint's. Changing them leaves a marble's news alone, and setting them as they already are leaves a hint too.
- After a round with a hint, Start over and Try again put the ramp back where a lesson begins, and the new round can earn three stars. After a round with none, the ramp stays where it was.
- Choosing another tab, by pointer or key, first asks "Leave this round?" if a marble has been rolled and the round is neither won nor lost. Stay has the focus, Escape means Stay, and a click outside does nothing. Start over, Next, Try again and a reload don't ask.

Only tested: when the page asks for the verdict, which rolling marbles count, and the stars that are earned and saved. Tests win every lesson by its hints.

### The plate

- A round's tracks are fired into a plate, which you can save as a picture. It opens by itself after a win or a loss, or when you press **Fire a plate**.
- One that opens by itself ignores any tap or click that begins before it has been open for a second, since that may have been meant for a pedal. That includes a press outside it. Its keys work at once, and so does a plate that you fired.

### Look back

- Once a marble has ended, **Look back** (L) opens a replay of the one that ended last, paused at its end. Any other that has ended can be chosen there. It changes nothing on the wheel, so a marble that was rolling ends where it would have. A plate that's due opens afterward.
- It shows the room and the riding view, with the cups where they stood, at any moment from the marble's release to its end. A moment is the round as a tick left it, so a move shows from the tick after it was made. The chosen marble has the whole path, and the ramp's knob is empty. A later marble's ramp is drawn faintly while that marble is on it.
- Play is silent, and obeys Slow motion (M), whose button is there too. No other key of the game works. Moving the slider or choosing another marble pauses it.
- It fills the screen. On a phone, the room, the readout and the moment's slider stay in sight while the rest scrolls, and the riding view is last.
- **Proved:** a marble's recording begins with the round as its release left it. Each tick until it ends adds one moment, and nothing that's done later changes one. Whether a replay is wound forward or backward, it comes to the recorded round for that moment. Recording a round doesn't change how it goes.
- **Proved:** a miss is measured exactly when the marble is on the floor, wasn't flicked, and some cup is unfilled. It's measured round the axis from the nearest unfilled cup, in whole degrees by the shorter way, and a tie goes to the cup that's listed first. It also says how many loops short the marble was.
- A miss goes by where the marble came down, and by the cups as they stood and were filled then. Two cups can tie without being exactly as near. 0° and 180° are both called clockwise.

Only tested: which recording is opened, that the round waits, whether a marble was flicked, and the angle and the cups that a miss is measured from.

### What if

- In Look back, **What if** draws the whole line of the same shot, with another speed of the wheel or with the ramp swung round the axis. A ramp that's swung is drawn faintly. **Use this shot** sets the ramp and marks the gauge.
- The line is what a marble would really do from that release's clay, tilt, and wheel's angle and direction. It's judged by the cups as they stand and are filled now, and any that has moved gets a dashed rim there.
- Wheel's first setting stands for the shot's exact speed, such as 70.3 for "70 rpm", so that the line lies on the real path. It won't if the wheel was kicked or braked, the clay or the tilt changed, or another marble got in the way.
- What if stays on for another marble, and is off whenever Look back opens.
- In a lesson, pressing it counts as a hint, even once the round is won or lost, though stars already won stay. The replay and the miss are free, and so is What if in free play.
- **Proved:** the line is followed until the marble has ended.

The real shot can still go otherwise, and the page gives no warning:
- It may be rolled at another speed. Half an rpm usually moves a landing by about 2°, but it can add or lose a whole loop.
- The wheel may be kicked, braked or reversed while it rolls, or a kick may not have worn off.
- It may meet another marble or have to wait for one, or a cup may be moved afterward.
- The clay, the tilt or the wheel's direction may have changed since that release. Use this shot puts none of those back.
- A smear that isn't a whole ring, as in lesson 8, will be at another angle.

Only tested: that the line is mark for mark a real marble's.

### Dialogs, keys, sound and screens

- Nothing that's pressed or held behind a dialog changes the round or the ramp. Any dialog ends a drag, on the canvas or of a slider, which then keeps and shows its value until it's used afresh.
- Whatever a drag does, the keyboard can do too. The game's letter keys need a keyboard that types Latin letters. They work while Cup has the focus, so pick a glaze there by the arrows or its first letter, since typing its whole name can brake or roll.
- Roll loses the focus when it's pressed, so a second Enter does nothing, though R works. Next doesn't move the focus to the new lesson's tab.
- Muting is kept in the browser.
- All that's needed to play shows at once, on the seven sizes of screen that are tested. At 1280 by 800, so do all of free play's controls.
- On a phone on its side, the coach, the news, the gauge and the pedals stand beside the wheel, and all show at once. At 667 by 375 and at 800 by 390, the wheel is at least 220 pixels wide. The lesson and the sliders are below, and are scrolled to.
- The page isn't made for high contrast, where every lesson shows three stars, and the gauge's bar, the gold mark and the marbles in hand don't show.

## Known limits

- **While a marble is on the ramp, a press can miss the ramp that's drawn.** The picture holds still until the marble has landed, but a press goes by the ramp's settings. So if those have changed meanwhile, it may take the clay or a cup.
- **End or Home on Place can hop a cup over its neighbor,** when the cup stands just a degree from that end of the slider, since that's taken for an arrow key.
- **Holding Look back's slider still with the mouse doesn't pause Play.** Moving it does.

## Working on the code

    stet run --watch    # serves the page, and reloads it as you edit
    stet test --scripts # needs Chromium, and takes about ten minutes
    stet prove
    stet release        # writes the site to site/dist

The code is in site/src.

- rules/ has the motion and the scoring, with no vars or views, and all the claims. Start with ball.stet, friction.stet and marble.stet. history.stet records a round, and replay.stet winds a recording. The lemmas are in rules/proofs/.
- picture/ paints the canvases, and says what's drawn under a press.
- state/ has the vars that views share, with a file for each subject. Start with game.stet, which has the round and its clock.
- views/ has the markup. words.stet has the news and Look back's sentences, and state/coach.stet has the coach's.

The tests share four files of helpers. rules/playable.tests plays a round with no page, helpers.tests works and reads the page, pointing.tests drags by mouse or finger, and picture/readback.tests plays the page in step with a model and reads its pictures. The scripts in test/ reset the graphics, read the cursor and count tones, which a page test can't.

The page uses Stet's look, icons, tabs, dialogs, tooltips and shortcuts. It leaves out extra/gestures, since a drag here holds a part and doesn't pan or zoom, combobox, since a plain list holds six glazes, and extra/sortable, since a cup has a bearing and no place in a list. It has no table for extra/data_table, and needs no toasts, since the news has its own line.
