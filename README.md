# Frogs on the Caiman

You're a basilisk lizard with a prank in mind. Sprint across a tiled pond, and use the ripples from your feet to get every froglet onto the back of a sleeping caiman. There are five ponds, and he takes it differently in each.

## Start the game

The game is a web page that draws on a 2D canvas, and it's written in Stet. You need `stet`, and Node 22.15 or later. Run this in the project's folder, and then open http://127.0.0.1:8080.

    stet run

Stet's pages are experimental, and this one has only been tried in Chromium.

## Play your first dash

A first visit opens with a lesson. It shows a loop and a hairpin, and then stamps the lily pad that caught the misses. Watch it once, and press "My turn". Arrows on the water then show the lesson's route, for you to copy.

| | Mouse or finger | Keys |
|-|-|-|
| Sprint | Press and hold on the water. | Hold Space, ↑ or W. |
| Steer | Move the pointer. | Hold ← or →, or A or D. |
| Walk round the bank | Point at the land. | Hold ← or →, or A or D. |

1. **Sprint, and keep holding.** Each foot sends out a ring, which nudges the froglets ahead of it.
2. **Loop** wide round the froglets to gather them.
3. **Hairpin** to toss them. Charge at the caiman past one side of the crowd, and turn hard back round the other. Those inside the bend fly the way you were going, and swerve to grab a seat.
4. **Keep out of the red circle** round his snout. If you splash there, he dives and everyone floats off.
5. **Reach the bank** within your 14 seconds of breath. If you run out, or let go, you sink and paddle ashore.
6. **Stamp** on a lily pad, by sprinting over it, to fling everyone who sits there aboard.

Dash again until everyone's aboard. Your score is the time that you spend off the bank.

The round buttons play the lesson again, open the pond menu, start the pond again, and turn the sound off or on. Your game waits behind the lesson and the menu. "My turn" and "Back to the game" bring it back, while "Start this pond again" starts it afresh, even during the lesson. Picking any pond in the menu starts that pond afresh, even the one being played. A reload drops an unfinished game, and keeps your best time on each pond.

## The rules, and how each is checked

A rule that's *proved* holds for every input, within the limits under [Where the proofs stop](#where-the-proofs-stop). One that's *only tested* holds in the cases that the tests try. Distances are in the pond's units, and a tile is 20 units wide.

### Rings

Proved:

- Each new ring starts at the foot that the lizard has just put down on open water. Every sprinting foot that lands there starts exactly one.
- A ring spreads at a steady pace for 1¾ seconds, and then goes. It never vanishes early or is doubled.
- A ring pushes straight out from its footfall, and only under its band. A floating froglet gets the sum of those pushes, up to a top speed, and no other push from the rings.

Only tested:

- A sprint's feet fall every 40 units, and each is drawn where it falls.
- Open water is all of the pond but the painted pads and the caiman's painted back, from hips to eyes, to within 3 units. His snout, tail and legs count as water, and so does his back during a dive.
- Pixels change just where there's a push, and froglets are drawn where it leaves them. That's sampled round the rings of one dash, to within 2½ units of their edges, on a laptop and on a phone held both ways.

### Tosses

Proved:

- A floating froglet takes off whenever two rings meet head-on under it, and at no other time. It can't get aboard without flying.
- It flies in a straight line, unless that crosses the bank, and rings can't turn it.
- It lands on the seat or the pad that it made for. If it made for neither, or its seat is under water, it lands in the water.

Only tested:

- Rings meet head-on when they're going more than 135° apart.
- Only tests check which way and how far a froglet flies, and which seat it picks. It may take any seat in reach that isn't behind it, even almost at right angles to the toss.
- A toss at the land falls short along its own line. A froglet that's tossed at a diving caiman boards if he's asleep again by the landing.

### Lily pads

Proved:

- Only a flight puts a froglet on a pad. A pad has six places, and no two froglets have the same one, counting those on their way.
- A sitter stays put, through rings, dives and dunkings, until its pad is stamped while the caiman is asleep. It then always flies for a seat, from any distance.
- Each flung sitter in turn makes for the lowest tower, counting those on their way, and the first seat wins a tie.
- A foot on a pad makes no ring.
- A swimmer that's clear of the pads never drifts onto one, and its toss at the water is never aimed at one.
- The lizard moves and breathes just as it would with no pads. So a pad gives no breath, and the lizard sinks on one as it does anywhere.

Only tested:

- Each pond has two to four pads, which start empty, with every froglet clear of them. They're 45 units in radius. Each rim is at least 60 from the bank, the other pads, the caiman and the red circle, so nobody floats off him onto one.
- A tossed froglet that can't take a seat makes for a pad with room, if its middle is in reach as a seat would be. Of several, it takes the one nearest its line.
- The six places are on the leaf, and each sitter's face shows. A sitter doesn't count as aboard.
- The first seat is the one by his tail.
- A stamp bounces the pad, and that's all it does while he's glaring or under. While he's asleep, a loaded pad shows a footprint.
- Rings pass under a pad, and aren't painted on it. A sunk lizard paddles under it too.
- A swimmer slides round a pad with its middle 18 units outside the rim, so that all of it is in the water. A toss that would end any nearer is moved straight out from the pad's middle.
- The advice says to stamp when six are sitting on one pad, or when everyone who isn't aboard is sitting on one. Those still in the air don't count yet. Warnings, and the advice to let go, come first.

### Dashes and dunkings

Proved:

- The lizard never starts a dash unasked.
- It can't run slowly or end a dash standing on the water, and it sinks only by slowing down.
- From when it sinks until it's ashore, it never wakes the caiman or stamps a pad, so it unseats nobody. Its strides between letting go and sinking can still do both.
- It makes for the nearest of 72 spots on the bank. Whatever is pressed, it keeps getting nearer, at a paddling pace or better, and climbs out with all its breath.

Only tested:

- A dash's first foot lands on water. That's tried from every 3° of each bank, by keys or aimed at any spot of a 60-unit grid.
- A press that's held to the far bank starts no second dash. One that's made while paddling, and held, starts a dash on landing.
- Letting go or running out of breath slows the lizard.
- The 72 spots really are on the bank, and the lizard goes no faster than a paddle. From every spot of a 10-unit grid on each pond, it's ashore in under 3 seconds.

### A sinking's three slaps

The lizard goes down kicking, and each of those last footfalls is called a slap.

Proved:

- A sinking has three slaps at most, at any frame rate. They come 0.15, 0.30 and 0.45 seconds after it, each to within a step of the game. Any that are still to come when the lizard climbs out are dropped.
- They alternate feet, starting with the one that was due next. For a toss, each one's direction is the way that the lizard is facing.
- A slap on open water starts exactly one ring, like a sprinting foot's. The one exception is in the red circle, while he's asleep and the pond isn't won, where it does nothing.
- A slap on the bank, a pad or his back does nothing. One that does nothing still counts among the three, and isn't made up later.
- Nothing that's pressed adds, moves or cancels a slap.

Only tested:

- A slap lands 7 units to one side of wherever the lizard has paddled to, with the spray and sound of any other footfall.
- Its foot is raised above the water, and is then painted where its ring starts, over the caiman and the spray, even at 10 frames a second.
- Slaps don't change the paddle, or which foot starts the next dash.
- They wait behind the menu and the lesson, and starting again drops them.

### The caiman and his towers

Proved:

- Until the pond is won, a sprinting foot's splash in the red circle wakes him, and nothing else does. He then glares and dives, each for its full time, and goes back to sleep. Nobody is aboard while he's under.
- No two froglets share a place in a tower, and none sits on thin air, however often he has dived.
- Until he dives, each keeps its place in its tower, and moves with him as long as its seat is in the pond.

Only tested:

- The red circle is drawn at its true size, and the seats are always in the pond.
- A tower is drawn at its true height. At a steady frame rate, each froglet flies to the level that it takes.
- In a wide window, on the four ponds where he lies still, at least half of each froglet aboard shows past the others, wobble aside. That's worked out from a plain outline for any stacking, and read from the canvas for one.

When he points up the screen, the towers rise past his head. His open eyes are painted over them, so no tower covers his final expression, but a tower can end behind an eye or stand before part of his snout.

### No froglet is lost or stuck

Proved:

- The number of froglets never changes, and each is always in the pond or above it.
- The list of froglets to paint has every one, and puts the loose ones on top of the towers.

Only tested:

- The page paints in that order, and fades a tower that stands before a swimmer or a sitter.
- Froglets also move by themselves. They shoulder each other apart, and swim clear of the bank, the snout and the caiman's flanks, which keeps them out of corners.
- A scripted player, which tries its moves in advance, wins every pond. It also gets a last froglet aboard from 24 spots round each bank, 34 round the caiman and 12 round each pad.

### Winning

Proved:

- A pond is won when the froglets are all aboard and he's asleep, and at no other time.
- Until then, the clock counts only the time spent dashing or paddling. Afterward, it stands still.
- Only a quicker win replaces a best time.

Only tested:

- The page shows the time, and saves it.

### Leaving the lesson

A press on the pond or a game key ends the lesson, as does a game key that's still held and repeating. Space on "My turn" counts as a game key.

Proved:

- As long as no press has counted as new, nothing that's held starts a dash.

Only tested:

- The press that ends the lesson doesn't count as new, and the next one does. That's tried for each sprint key, the mouse and a finger.
- The press that ended it starts no dash however long it's held, even through a paddle or once something else has been pressed, and the advice says to let go. It does keep up a dash that the lesson interrupted.
- The lesson itself does what it says, at 11 steady frame rates and 40 uneven ones.

### Keys, pointers and buttons

The second half of a double click is a press like any other, so if it lands on the water, it starts a dash.

Proved:

- While the page thinks that a pointer is down, the lizard steers toward a spot, and the keys don't turn it. Otherwise, while it thinks that a key is held, only the keys steer.

Only tested:

- The page keeps track of what's held, so a stray key doesn't cancel a pointer's press, and a second finger changes nothing in a dash. The spot is the pointer's, and each key turns the lizard its own way.
- A key that's held for a dash never presses a button, and a key that presses a button never starts a dash.
- A key that was down before a button got the focus never presses it, however long it repeats. That's tried with Space and Enter, on the round buttons, in the menu and on the victory card.
- On a button that has the focus, a new press of Space does what Enter does, once, when it's let go. That's tried on each round button.
- After a button is clicked or tapped, Space is still for the game. The other game keys work from the round buttons too.

### The screen

None of this is proved. It's only tested, and the layout is only promised at the browser's usual text size.

- During play, the score, the buttons and the advice leave every pond clear. That's tried in 117 sizes of window, from 320 by 280 up.
- All through the lesson, the welcome leaves the caiman, the red circle, the pads, the lizard and the froglets clear. The last close-up has his whole head and every tower on the screen and under no panel, even with everyone in one tower. No panel lies over another, the advice makes way for the victory, and only the pond menu and tooltips open on top. That's for windows from 375 by 553 upright, or 568 by 320 sideways. In smaller ones, a card's buttons are still in reach. The tests try 169 sizes.
- No touch zooms or moves the page, wherever it starts, so the whole game stays in view. Only the pond menu scrolls, with one finger. Spreads and drags are tried on each panel and button, the water and the menu, on an emulated phone and on a laptop's touch screen. The victory card is an empty stand-in there, and a browser that's set to force zooming hasn't been tried.
- The breath bar's fill is as tall as its track. With forced colors, light or dark, the bar is outlined and drawn in the theme's text color, so that both its fill and its whole length stand out. Both are read from screenshots.
- If the browser's graphics restart, the picture and the score are those of an undisturbed game, rings included, two frames after the canvas is restored. That's tried by crashing Chromium's graphics process during play, the lesson and the menu.

No test listens to the sound.

### Where the proofs stop

- The game moves in steps of a fiftieth of a second or less, and the proofs are about what any one step can do. Only the limit of three slaps is proved over a run of steps.
- The page around those steps is only tested. It has to pass on the right controls and times, and paint what comes of them.
- No proof covers the buttons or the pond menu, which can replace the whole game.
- The claims use the code's own geometry and tuning, such as distances, where the bank is and how a ring fades. Only tests check those.
- The paddle's pace is proved to a hundredth of a unit, for steps of a millisecond to a second. It holds within 10,000 units of the middle, which is far beyond any bank.
- As each game is set up, a check at run time sees that the froglets start in the pond, with no two in one place on a pad.

## Work on the code

The tests need Chromium, and take about five minutes. The scripts also need Python 3.10 or later.

    stet run --watch     # serves the page, and takes each edit
    stet prove           # proves the claims
    stet test            # runs the tests
    stet test --scripts  # runs the scripts in test/ too
    stet release         # writes the site to site/dist

The code is in site/src.

| Where | What it does |
|-|-|
| rules/ | This is the game, and it knows nothing of the page. Start at game.stet, whose claims are spelled out in game_claims.stet. |
| picture/ | This paints the game. scene.stet puts a frame together, and backdrop.stet keeps the parts that are slow to paint. |
| app.stet, stage.stet, pond_menu.stet | These have the views. The stage is the canvas, and it asks for each frame. |
| events.stet | This reads the browser's keys and pointers, and decides who gets each key. |
| input.stet | This remembers what's held, and turns it into the lizard's controls. |
| session.stet, lesson.stet | The session says whether it's the player's turn or the lesson's, and pauses for the menu. |
| play.stet | This runs the game that's on show, and saves the best times. |
| happenings.stet, sound.stet, words.stet | These find what has just happened in a game, play its sounds, and choose its words. |
| setup.stet | This sets out a pond, so that a page test can open one that's about to be won, or has loaded pads. |

The tests are filed by subject.

| Where | What it holds |
|-|-|
| Beside a module | x.tests checks x.stet. In rules/, a subject that spans several modules has a file of its own, such as towers.tests. |
| site/src/page_tests/ | These open the page in a browser, and read back its words and pixels. |
| site/src/helpers/ | These are the helpers and colors that tests share, and there are no tests among them. Only `with_lizard` and `ring_at` live elsewhere, since they need their modules' private parts. |
| test/ | These scripts check what a page test can't see. chromium.py drives the built site for them. |

Some things look like copies on purpose. A spec function stays apart from the code that it checks, and claims and tests spell out their own numbers and colors, so that one slip can't change both.

The page uses Stet's look, dialog, tooltips and icons. It leaves widgets/shortcuts, which handles presses, since these keys are held. It leaves widgets/toasts too, since the line of advice follows the game's state and shouldn't time out.
