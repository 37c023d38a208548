# Reviews

## 2027-01-08, of b93448c

Two bugs, both with the Space key. None was found in the rules or in the slaps.

### Bugs

**1. Pausing while Space is held throws the game away.**

- Input: pick the Clover, and hold Space to sprint. With it still down, and repeating as a held key does, click "Pick a pond". Then let go of Space. In a page test, that's `key_down("space")`, `click("Pick a pond")`, `key_repeat("space")` and `key_up("space")`.
- Right answer: the menu stays open, and the game waits for "Back to the game", since no pond was picked. That's what happens with W in place of Space. The ticket's case 7 and README.md both have the game wait behind the menu, and Space is the key that the advice says to hold.
- What it did: the menu closed, and a new Soap Dish began, at 0 / 24 and 0:00.0. There's no way back to the Clover. A game on the Soap Dish itself went from 12 / 24 at 0:12.3 to 0 / 24 at 0:00.0.

**2. Space on one of the four round buttons dunks the lizard, and doesn't press the button.**

- Input: click "My turn", press Tab twice to reach "Pick a pond", and tap Space. In a page test, that's `focus("Pick a pond")`, `key_down("space")`, `wait(100ms)` and `key_up("space")`.
- Right answer: the menu opens, as it does with Enter, and the lizard stays on the bank. Space presses a focused button on any page, and app.stet says that here "it mustn't reach the game".
- What it did: no menu opened. The lizard dashed and sank, and the clock, which is the score, went to 0:01.3. The other three buttons do the same.

Both were seen in page tests, and in the built site in Chromium.

### For the owner to decide

Each is a gap that README.md or a claim names, and each was tried.

- **Should the strides after letting go be able to wake him?** The lizard runs on for almost half a second before it sinks, and "a dunking only costs a paddle" starts at the sinking. With 12 aboard, letting go 70 units short of the red circle, and facing it, floated all 12 off. At 90 units, it didn't.
- **Should a slap in the red circle be left out?** This is README.md's open question, and it departs from the ticket. In random play, 17 of 5,020 slaps made no ring for that reason, and no slap woke him.
- **Should the layout allow for larger text?** At 375 by 553, with the browser's text at 24 pixels in place of 16, the welcome covers most of the caiman, the red circle and the top of the caption. In play, the score covers most of the lizard at its starting spot.

### What was tried

- **The rules:** four hours of random play over the five ponds, at 50, 60 and 144 steps a second and at uneven steps, with 1,717 sinkings. At each step it checked the slaps' number and times, which of them made rings, that no dunking woke him or unseated anyone, that no froglet was lost, and that no pad held over six. All held. No swimmer got onto a pad, and the longest paddle took 2.6 seconds.
- **The lesson,** on the rules, at every whole frame rate from 10 to 144. It always tossed at least 12 aboard, and never woke him or sank. Between those rates it can fall short: steps of 18.6 ms, or 53.8 frames a second, tossed 11.
- **The page:** screenshots of each frame of a sinking, a key held through each button and through the victory card, a double click on "Pick a pond" at six sizes, a press let go over a button, and windows from 200 by 150 to 3840 by 2160.
- **Saved times:** wins in two tabs kept both times, and a win with storage full said that it wasn't saved. Records that were cut short, or of the wrong shape, counted as none.
- **Not tried:** the sound, a finger, and any browser but Chromium.
