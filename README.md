# Frogs on the Caiman

You're a basilisk lizard with a prank in mind. Sprint across a tiled pond, and use the ripples from your feet to get every froglet onto the back of a sleeping caiman. There are five ponds, and he takes it differently in each.

It's a web page that draws on a 2D canvas, written in Stet. Stet's pages are experimental, and this one has only been tried in Chromium. The layout is only promised at the browser's usual text size.

    stet run --watch    # serves it, with Node 22.15 or later
    stet test           # needs Chromium, and takes about five minutes
    stet test --scripts # runs test/ too, which needs Python 3.10 or later
    stet prove
    stet release        # writes the site to site/dist

## How to play

| | Mouse or finger | Keys |
|-|-|-|
| Sprint | Press and hold on the water | Hold Space, ↑ or W |
| Steer | Move the pointer | ← →, or A and D |
| Walk round the bank | Point at the land | ← →, or A and D |

- **Loop** wide round the froglets to gather them.
- **Hairpin** to toss them: charge at the caiman past one side of the crowd, and turn hard back round the other. Those inside the bend fly the way you were going, and swerve to grab a seat. A froglet may take any in reach that isn't behind it, even almost at right angles to the toss.
- **Stamp** on a lily pad, by sprinting over it, to fling everyone who sits there aboard.
- **Reach the bank** within your 14 seconds of breath. If you run out, or let go, you sink, kicking, and paddle ashore. A press that's made while paddling, and held, starts a dash on landing.
- **Don't splash in the red circle,** or he dives and everyone floats off.

A pointer that's held down has the steering, and otherwise any keys that are held have it. A second finger doesn't take over a dash. The second half of a double click is a press like any other, so if it lands on the water, it starts a dash.

A key that's held for a dash never presses a button, and a key that presses a button never starts a dash. On a button that has the focus, a new press of Space does what Enter does, once, when it's let go. A key that was down before a button got the focus never presses it, however long it repeats. After a button is clicked or tapped, Space is still for the game, and the other game keys work from the round buttons too.

No touch zooms the page, wherever it starts, so the whole game stays in view. Only the pond menu scrolls. With forced colors, the breath bar is outlined, and is drawn in the theme's text color.

The clock only runs while you're off the bank. Your game waits behind the pond menu, and "Back to the game" is the way to carry on. Picking any pond there starts it afresh, even the one being played. A reload drops an unfinished game, and keeps your best time on each pond.

A first visit opens with a lesson, which the footprints button plays again. It shows a loop and a hairpin, and then stamps the pad that caught the misses. Your own game waits meanwhile: "My turn" brings it back, and "Start this pond again" starts it afresh. A press on the pond or a game key also ends the lesson, as does a game key that's still held and repeating. So Space on "My turn" counts as a game key. That press starts no dash however long it's held, even through a paddle, and the advice says to let go. It does keep up a dash that the lesson interrupted.

## Going down kicking

- **A sinking gives three slaps,** 0.15, 0.30 and 0.45 seconds later, each to within a step of the game. They alternate feet, starting with the one that was due next. Each lands 7 units to one side of wherever the lizard has paddled to, and that foot is seen above the water.
- **A slap is a footfall,** with the same ring, spray and sound. For a toss, its direction is the way that the lizard is facing.
- **One that would land on the bank, a pad or his back does nothing,** and isn't made up later. Any that are still to come when the lizard climbs out are dropped.
- **A slap never wakes him,** though the strides between letting go and sinking still can. So one in the red circle does nothing while he's asleep and the pond isn't won. At any other time, it splashes there as it does anywhere.
- **Nothing that's pressed adds, moves or cancels a slap,** and slaps don't change the paddle, or which foot starts the next dash.

## Lily pads

Each pond has two to four, which start empty. They're 45 units in radius, and each rim is at least 60 from the bank, the other pads, the caiman and the red circle.

- **They catch the misses.** A tossed froglet that can't take a seat makes for a pad with room, if its middle is in reach as a seat would be. Of several, it takes the one nearest its line. A pad holds six, counting those on their way.
- **Sitters are safe** from rings, dives and dunkings, but they aren't aboard.
- **A sprinting foot on a pad is a stamp,** and makes no ring. If he's asleep, the pad's sitters all fly aboard, from any distance. Each in turn takes the lowest tower, counting those on their way, and a tie goes to the one nearest his tail. While he's glaring or under, the pad only bounces.
- **Rings pass under a pad, and swimmers go round it.** A swimmer's middle stays 18 units outside the rim, so that all of it is in the water. A toss that would end any nearer is moved straight out from the pad's middle.
- **A pad isn't a bank.** It gives no breath, and the lizard sinks on one as it does anywhere, and paddles under it.
- **The advice says to stamp** when six are sitting on one pad, or when everyone who isn't aboard is sitting on one. Those still in the air don't count yet. Warnings, and the advice to let go, come first.

## The rules that it keeps

| Rule | Proved | Only tested |
|-|-|-|
| Ripples come from footfalls | Each new ring starts at the foot that the lizard has just put down on open water, sprinting or sinking. Every such foot starts exactly one ring, except that a slap that would wake him starts none. A ring spreads at a steady pace for 1¾ seconds, and then goes. It never vanishes early or is doubled. | How often a sprint's feet fall, and that the foot is drawn there. That open water is all of the pond but the painted pads and his painted back, from hips to eyes, to within 3 units. His snout, tail and legs count as water, and so does his back during a dive. |
| They push where they're drawn | A ring pushes straight out from its footfall, and only under its band. A floating froglet gets the sum of those pushes, up to a top speed, and no other push from the rings. They can't turn a froglet in flight. | That pixels change just where there's a push, and that froglets are drawn where it leaves them. That's sampled round the rings of one dash, to within 2½ units of their edges, on a laptop and on a phone held both ways. |
| Rings that meet head-on pop a froglet | A floating froglet takes off whenever two rings meet head-on under it, and at no other time. It can't get aboard without flying. It flies in a straight line, unless that crosses the bank, and lands on the seat or the pad that it made for. If it made for neither, or its seat is under water, it lands in the water. | What counts as head-on (over 135° apart), which way and how far it flies, and which seat or pad it picks. A toss at the land falls short along its own line. One at a diving caiman boards if he's asleep again by the landing. |
| A sitter waits for a stamp | A froglet on a pad stays put until a sprinting foot lands on that pad while he's asleep, and then it always flies for a seat. Each in turn makes for the lowest tower, counting those on their way, and the first seat wins a tie. A foot on a pad makes no ring. | That the first seat is the one by his tail. That each sitter's face shows, that a loaded pad shows a footprint while he's asleep, and that a stamp bounces it. When the advice says to stamp. |
| A pad holds six | Only a flight puts a froglet on a pad. A pad has six places, and no two froglets have the same one, counting those on their way. | That a pad with room does catch a toss in reach, and that the six places are on the leaf. |
| Pads are only in a swimmer's way | A swimmer that's clear of the pads never drifts onto one, and its toss at the water is never aimed at one. The lizard moves and breathes just as it would with no pads. | That froglets start clear of the pads, and that each pad is 60 units from all else, so that nobody floats off him onto one. That a swimmer slides round, and a toss ends just beside the rim. That no ring is painted on a pad. |
| No froglet is lost | Their number never changes, and each is always in the pond or above it. The list of froglets to paint has every one, and puts the loose ones on top of the towers. | Where the bank is. That the page paints in that order, and fades a tower that stands before a swimmer or a sitter. That the score, the buttons and the advice leave every pond clear during play, in 117 sizes of window from 320 by 280 up, at the browser's usual text size. |
| They stack in towers | No two share a place in a tower, and none sits on thin air, however often he has dived. Until he dives, each keeps its place in its tower, and moves with him as long as its seat is in the pond. | That the seats are always in the pond, that a tower is drawn at its true height, and that at a steady frame rate each froglet flies to the level that it takes. In a wide window, on the four ponds where he lies still, at least half of each froglet aboard shows past the others, wobble aside. That's worked out from a plain outline for any stacking, and read from the canvas for one. |
| None is stuck | | A scripted player, which tries its moves in advance, wins every pond, and gets a last froglet aboard from 24 spots round each bank, 34 round the caiman and 12 round each pad. |
| The snout wakes him | Until the pond is won, a sprinting foot's splash in the red circle wakes him, and nothing else does. He then glares and dives, each for its full time, and goes back to sleep. Nobody is aboard while he's under. | That the circle is drawn at its true size. |
| A dunking only costs a paddle | The lizard can't run slowly or end a dash standing on the water, and sinks only by slowing down. From when it sinks until it's ashore, it never wakes him or stamps a pad, so it unseats nobody. Its last strides before it sinks can still do both. It makes for the nearest of 72 spots on the bank. Whatever is pressed, it keeps getting nearer, at a paddling pace or better, and climbs out with all its breath. | That letting go or running out of breath slows it, that those spots really are on the bank, and that it paddles no faster. From every spot of a 10-unit grid on each pond, it's ashore in under 3 seconds. |
| It goes down kicking | A sinking has three slaps at most, at any frame rate. Each comes on time, to within a step of the game, unless the lizard has climbed out. That count includes any that do nothing, as on the bank. They alternate feet, and each one's direction is the way that the lizard is facing. Nothing that's pressed changes one. | That a slap is 7 units to the side, and has a footslap's spray and sound. That its foot is raised, and is then painted where its ring starts, over the caiman and the spray, even at 10 frames a second. That slaps wait behind the menu and the lesson, and that starting again drops them. |
| A dash starts with a splash | | Its first foot lands on water, from every 3° of each bank, by keys or aimed at any spot of a 60-unit grid. A press that's held to the far bank starts no second dash. |
| Leaving the lesson starts no dash | The lizard never starts a dash unasked. As long as no press has counted as new, nothing that's held starts one. | That the press which ends the lesson doesn't count as new, and the next one does, for each sprint key, the mouse and a finger. That the first still starts no dash once something else has been pressed. |
| A win takes every froglet | A pond is won when they're all aboard and he's asleep, and at no other time. Until then, the clock counts only the time spent dashing or paddling, and afterward it stands still. Only a quicker win replaces a best time. | That the page shows the time and saves it. |
| The cards hide nothing | | All through the lesson, the welcome leaves the caiman, the red circle, the pads, the lizard and the froglets clear. The last close-up has his whole head and every tower on the screen and under no panel, even with everyone in one tower. No panel lies over another, and the advice makes way for the victory. Only the pond menu and tooltips open on top. That's for windows from 375 by 553 upright, or 568 by 320 sideways, at the usual text size. In smaller ones, a card's buttons are still in reach. 169 sizes are tried. |
| The picture outlasts a restart of the browser's graphics | | Two frames after the canvas is restored, the picture and the score are those of an undisturbed game, rings included. That's tried by crashing Chromium's graphics process during play, the lesson and the menu. |
| A key is for the game or a button | | That neither Space nor Enter presses a round button, or one in the menu or on the victory card, that got the focus after the key went down. That a new Space on each round button does what Enter does, and that it's for the game after a pointer has been there. |
| No touch hides the game | | Spreads and drags on each panel and button, the water and the menu leave the page unzoomed and in place, on an emulated phone and on a laptop's touch screen. The victory card is an empty stand-in there. One finger scrolls the menu, and a second changes nothing in a dash. A browser that's set to force zooming hasn't been tried. |
| One hand steers at a time | While the page thinks that a pointer is down, the lizard steers toward a spot, and the keys don't turn it. Otherwise, while it thinks that a key is held, only the keys steer. | That the page keeps track of what's held, so that a stray key doesn't cancel a pointer's press. That the spot is the pointer's, and which way each key turns. |

Froglets also move by themselves: they shoulder each other apart, and swim clear of the bank, the snout and the caiman's flanks. That's what keeps them out of corners, and it's only tested. The lesson is tested at 11 steady frame rates and 40 uneven ones. No test listens to the sound. A script checks on screenshots that the breath bar's fill is as tall as its track. Another checks that with forced colors, light or dark, both the fill and the bar's whole length stand out.

When he points up the screen, the towers rise past his head. His open eyes are painted over them, so no tower covers his final expression, but a tower can end behind an eye or stand before part of his snout.

Where the proofs stop:

- The game moves in steps of a fiftieth of a second or less, and the proofs are about what any one step can do. Only the limit of three slaps is proved over a run of steps.
- The page around those steps is only tested: that it passes on the right controls and times, and paints what comes of them.
- No proof covers the buttons or the pond menu, which can replace the whole game.
- The claims use the code's own geometry and tuning, such as distances, the bank's shape and how a ring fades. Only tests check those.
- The paddle's pace is proved to a hundredth of a unit, for steps of a millisecond to a second. It holds within 10,000 units of the middle, which is far beyond any bank. A tile is 20 units wide.
- That froglets start in the pond, with no two in one place on a pad, is checked at run time, as each game is set up.

## The code

- site/src/rules/ is the game, with its claims, and knows nothing of the page. Start at game.stet.
- site/src/picture/ paints it.
- site/src/play.stet and session.stet have the state, and app.stet, stage.stet and pond_menu.stet have the views.
- site/src/events.stet reads keys and pointers, and decides who gets each key.
- test/ has scripts for what a page test can't see. test/chromium.py drives the built site for them.
- site/src/setup.stet lets a page test open a pond that's about to be won, or has loaded pads.

It uses Stet's look, dialog, tooltips and icons. It leaves widgets/shortcuts, which handles presses, since these keys are held. It leaves widgets/toasts too, since the line of advice follows the game's state and shouldn't time out.
