# Reviews

## 2027-01-08, of b93448c

Two bugs, both with the Space key. None was found in the rules or in the slaps.

### Bugs

**1. Pausing while Space is held throws the game away.**

- Input: pick the Clover, and hold Space to sprint. With it still down, and repeating as a held key does, click "Pick a pond". Then let go of Space. In a page test, that's `key_down("space")`, `click("Pick a pond")`, `key_repeat("space")` and `key_up("space")`.
- Right answer: the menu stays open, and the game waits for "Back to the game", since no pond was picked. That's what happens with W in place of Space. The ticket's case 7 and README.md both have the game wait behind the menu, and Space is the key that the advice says to hold.
- What it did: the menu closed, and a new Soap Dish began, at 0 / 24 and 0:00.0. There's no way back to the Clover. A game on the Soap Dish itself went from 12 / 24 at 0:12.3 to 0 / 24 at 0:00.0.

**2. Space on one of the four round buttons dunks the lizard, and doesn't press the button.**

- Input: click "My turn", press Tab twice to reach "Pick a pond", and tap Space. In a page test, that's `focus("Pick a pond")`, `key_down("space")`, `wait(100ms)` and `key_up("space")`.
- Right answer: the menu opens, as it does with Enter, and the lizard stays on the bank. Space presses a focused button on any page, and app.stet says that here "it mustn't reach the game".
- What it did: no menu opened. The lizard dashed and sank, and the clock, which is the score, went to 0:01.3. The other three buttons do the same.

Both were seen in page tests, and in the built site in Chromium.

### For the owner to decide

Each is a gap that README.md or a claim names, and each was tried.

- **Should the strides after letting go be able to wake him?** The lizard runs on for almost half a second before it sinks, and "a dunking only costs a paddle" starts at the sinking. With 12 aboard, letting go 70 units short of the red circle, and facing it, floated all 12 off. At 90 units, it didn't.
- **Should a slap in the red circle be left out?** This is README.md's open question, and it departs from the ticket. In random play, 17 of 5,020 slaps made no ring for that reason, and no slap woke him.
- **Should the layout allow for larger text?** At 375 by 553, with the browser's text at 24 pixels in place of 16, the welcome covers most of the caiman, the red circle and the top of the caption. In play, the score covers most of the lizard at its starting spot.

### What was tried

- **The rules:** four hours of random play over the five ponds, at 50, 60 and 144 steps a second and at uneven steps, with 1,717 sinkings. At each step it checked the slaps' number and times, which of them made rings, that no dunking woke him or unseated anyone, that no froglet was lost, and that no pad held over six. All held. No swimmer got onto a pad, and the longest paddle took 2.6 seconds.
- **The lesson,** on the rules, at every whole frame rate from 10 to 144. It always tossed at least 12 aboard, and never woke him or sank. Between those rates it can fall short: steps of 18.6 ms, or 53.8 frames a second, tossed 11.
- **The page:** screenshots of each frame of a sinking, a key held through each button and through the victory card, a double click on "Pick a pond" at six sizes, a press let go over a button, and windows from 200 by 150 to 3840 by 2160.
- **Saved times:** wins in two tabs kept both times, and a win with storage full said that it wasn't saved. Records that were cut short, or of the wrong shape, counted as none.
- **Not tried:** the sound, a finger, and any browser but Chromium.

## 2027-01-08, of 5f74877

This one looked where the last didn't: a finger, the sound, and what the browser can do to the page. It found three bugs, all seen in the built site in Chromium, and none in the rules. The code hasn't changed since the last review, so its bugs and questions still stand.

### Bugs

**1. On a phone, zooming in on the pond menu leaves the game zoomed, with no way out.**

- Input: on a touch screen of 390 by 800, tap "Pick a pond". Spread two fingers in the middle of the menu, to about 1½ times its size, as you would to see the small pictures. Tap "The Clover". This was Chromium's phone emulation, with touches sent by `Input.dispatchTouchEvent`.
- Right answer: the whole pond, the score and the buttons show, or else a pinch brings them back, as it does while the menu is open. The game is offered for a finger, and each dash has to reach a bank within its breath.
- What it did: the page stayed at 1.54 times. The two long banks, the score, the breath bar, the advice and all four buttons were off the screen. Pinching at the top, middle and bottom, dragging and a double tap all left the zoom as it was. They counted as presses on the pond, ran the clock to 0:10.0 and woke him. A reload kept the zoom, and for a player with a saved time, there was still no button on the screen. Zooming in on the welcome, and then tapping the pond, also left it stuck.

**2. When the browser's graphics restart, the pond vanishes and stays gone.**

- Input: click "My turn" in a Chromium whose canvas is on the GPU, and restart its GPU process, as a driver reset does. Here that was `Browser.crashGpuProcess`, with the flags `--use-gl=angle --use-angle=swiftshader --enable-unsafe-swiftshader --enable-gpu --ignore-gpu-blocklist --enable-gpu-rasterization`. The canvas gets `contextlost` and then `contextrestored`.
- Right answer: once the canvas is restored, the picture is as it was. The game goes on, and the player needs to see the bank.
- What it did: the tiles, the bank and the garden were gone, and still were 30 seconds later. The animals, the pads and the red circle were painted on black, each frame over the last, so whatever moved left a smear. "Start this pond again" didn't mend it. Resizing the window did, and so did picking another pond.

**3. In high contrast, the breath bar can't be seen.**

- Input: turn on forced colors, as Windows' contrast themes do, and watch the lesson or dash. Here that was `Emulation.setEmulatedMedia` with `forced-colors: active`, in both light and dark.
- Right answer: the bar shows how much breath is left, as the two figures beside it still show theirs.
- What it did: under "Breath" there was nothing, neither fill nor track, at nearly full breath and at half.

### For the owner to decide

README.md says that no proof covers the buttons or the menu, and only tests cover what's held. Each of these was tried.

- **Should one click be able to throw a game away?** The menu lights up the pond that's being played, and picking it starts it afresh, with no warning and no way back. A Clover at 0:02.5 went to 0:00.0. The menu also opens with the focus on the Soap Dish, whichever pond is being played, so Enter starts a new game there.
- **Should the second half of a double click start a dash?** A double click on a pond in the menu, or on "Back to the game", lands its second press on the water behind. The lizard dashes and sinks, so a new Peanut began with 0:01.3 on the clock. A double tap on the Clover cost 0:01.1.
- **Should a second finger take over a dash?** Put a second thumb on the water and lift the first, and the lizard sinks, though a finger is still held there. The code means this, but README.md and the advice only say to press and hold.

### What was tried

- **A finger:** a long press, two fingers, double taps, turning the phone during a dash, and scrolling the menu at 568 by 320.
- **The sound,** by recording what reached the speakers. A sinking added just its bubbles and three slaps, 0.15 seconds apart. Nothing played while it was off, even after a reload, and a suspended sound came back at the next press. The lesson peaked at 0.29 of full scale. A lesson that's asked for with only Tab and Enter is silent.
- **The page:** Enter held on "Pick a pond", storage that's blocked, and two minutes of the lesson, in which memory leveled off. If the left mouse button is let go while the right is down, the sprint goes on until that's let go too.
- **The rules,** between the spots that the tests use. The scripted player got a last froglet aboard from all of 1,500 random spots, with the Lazy Susan's caiman at any angle. In dashes from random spots on each bank, at 50 to 360 steps a second, the first foot always fell on water. Scattered crowds that were left for three minutes stayed off his back, out of the red circle and over 50 units from the bank.
- **A tap from the bank** woke him in 14 of 8,640 tries on the Lazy Susan, and in none of 120 on each other pond. That belongs with the last review's first question.
- **Not tried:** a real phone, a screen reader, and any browser but Chromium.
