# Frogs on the Caiman

You're a basilisk lizard with a prank in mind. Sprint across a tiled pond, and use the ripples from your feet to get every froglet onto the back of a sleeping caiman. There are five ponds, and he takes it differently in each.

It's a web page that draws on a 2D canvas, written in Stet. Stet's pages are experimental, and this one has only been tried in Chromium.

    stet run --watch    # serves it, with Node 22.15 or later
    stet test           # needs Chromium, and takes a minute or two
    stet prove
    stet release        # writes the site to site/dist

## How to play

| | Mouse or finger | Keys |
|-|-|-|
| Sprint | Press and hold on the water | Hold Space, ↑ or W |
| Steer | Move the pointer | ← →, or A and D |
| Walk round the bank | Point at the land | ← →, or A and D |

- **Loop** wide round the froglets to gather them.
- **Hairpin** to toss them: charge at the caiman past one side of the crowd, and turn hard back round the other. Those inside the bend fly the way you were going, and swerve a little to grab a seat.
- **Reach the bank** within your 14 seconds of breath. If you run out, or let go, you sink and paddle ashore.
- **Don't splash in the red circle,** or he dives and everyone floats off.

The clock only runs while you're off the bank, and the browser keeps your best time on each pond. A first visit opens with a lesson, which the footprints button plays again.

## The rules that it keeps

| Rule | Proved | Only tested |
|-|-|-|
| Ripples come from footfalls | Each new ring starts at the foot that a sprinting lizard has just put down on open water, and every such footfall starts one. | How often feet fall, and that the foot is drawn there. |
| They push where they're drawn | The rings give no push outside their bands. | Inside a band the push is outward, and moves froglets. Along a row of the canvas, pixels change just where there's a push. |
| Rings that meet head-on pop a froglet | A floating froglet takes off just when two rings meet head-on under it, and it can't get aboard without flying. | What counts as head-on (over 135° apart), and which way and how far it flies. |
| No froglet is lost | Their number never changes, and each is always in the pond or above it. | That they're drawn where they are, and stack without gaps. |
| None is stuck | | A scripted player, which tries its moves in advance, wins every pond, and gets a last froglet aboard from 24 spots round each bank and 8 round the caiman. |
| The snout wakes him | Until the pond is won, a splash in the circle wakes a sleeping caiman, and nothing else does. Nobody is aboard while he's under, and nobody falls off otherwise. | That he then dives and comes up asleep, and that the circle is drawn at its true size. |
| A dunking only costs a paddle | Paddling makes no ring and never wakes him, so no froglet loses its place by it. | That slowing down sinks you, and that you reach the shore. |

Froglets also move by themselves: they shoulder each other apart, and swim clear of the bank, the snout and the caiman's flanks. That's what keeps them out of corners. No test listens to the sound.

## The code

- site/src/rules/ is the game, with its claims, and knows nothing of the page. Start at game.stet.
- site/src/picture/ paints it.
- site/src/session.stet has the state, and app.stet, stage.stet and pond_menu.stet have the views.

It uses Stet's look, dialog, tooltips and icons. It leaves widgets/shortcuts, which handles presses, since these keys are held. It leaves widgets/toasts too, since the line of advice follows the game's state and shouldn't time out.
