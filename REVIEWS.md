# Reviews

## 2027-01-09, of commit 16ddb33

Places are (column, row). Each case starts from a freshly opened page, 1170 by 590 unless it says otherwise, in Chromium with its software GPU.

### Bugs, worst first

**1. A slate shows a notice that its signpost doesn't have, and hides the signpost that has it.**

- *Input.* Pause at 5 s. Plant a signpost in cell (20, 14), and drag the Saffron stack from (21, 14) to (0, 0). Go on, and pause at 7 s. Asked, that signpost says "No hay at Saffron, 1 s ago". Drag the stack back, and plant a second signpost in (21, 14). With Ask, tap the crossed-out pennant.
- *Right answer.* The picture and the answer agree. README.md says that a signpost shows each of its own notices as a pennant, and that the last to be planted is uppermost. So a blank slate that's uppermost shows none.
- *What it did.* There's one slate to be seen, on two posts, and a Saffron pennant fills it. The tap says "It's blank." The two slates lie almost exactly on each other, with the whole labyrinth in view and fully zoomed in, and the first signpost's pennant shows on the second's slate. In the whole view, taps across cell (20, 14) got the second signpost everywhere but in a strip of about 2 pixels along the bottom.

**2. A double click on "Carry him" carries him to a cell that nobody chose, and he loses his story.**

- *Input.* Pause at 5 s, and ask Basias the Earnest, in cell (14, 13), who believes in Saffron. Double-click "Carry him".
- *Right answer.* He stays where he is, and the prompt asks for a cell. Both clicks were meant for the button, and the ticket says that nobody gets past a wall unless the player carries him.
- *What it did.* The second click set him down in (11, 0), which the button had been covering. His answer became "So sorry, I've no idea", Saffron went from 337 believers to 336, and "New labyrinth" then asked first. Nothing gives him his story back.

**3. On a small phone, an answer covers the minotaur who gave it.**

- *Input.* On a touch screen of 375 by 553, pause at 5 s and show the whole labyrinth. Ask Cleobion the Younger in cell (35, 10), or Dameus the Hopeful in (27, 11).
- *Right answer.* He can still be seen. README.md says that an answer moves "to keep clear of whoever gave it".
- *What it did.* Cleobion is 129 pixels down, and his answer runs from 99 to 269. Dameus is at 136, and his runs from 8 to 158. Of 14 who were asked in rows 8 to 15, five were covered. At 390 by 664, none was.

### For the owner to decide

README.md gives the first three as rules.

- **Carrying one minotaur can wipe a notice and other minotaurs' warnings,** though the ticket says that it changes nobody else and no signpost. Pause at 5 s, plant a signpost in (21, 14), drag that stack to (0, 0), and pause at 165 s. Carry Eubion the Patient, Mint's last believer, from (30, 3) to (38, 20). Mint leaves the list, and "No hay at Mint" leaves the signpost. At that moment 43 others hold a warning about Mint, which ends with its rumor.
- **A courier can't bring good news.** The ticket asks to "pick up someone who has news, and set him down where it's needed". Anyone who's set down away from his route forgets the way to hay, as Basias does above.
- **A wall that's been opened again is still doubted.** Close a wall on a minotaur's route, let him find it, and open it again. He refuses true directions through it, even from someone in his own cell, until they come with a newer sighting.
- **A stack that's dropped on the panel lands out of sight.** Zoom in twice, drag the Saffron stack onto the panel, and let go. It moves to a cell that's off the screen, and becomes a new rumor. One that's dropped in the sea stays where it was.
- **A click doesn't set down a stack that E picked up.** With the mouse on the Saffron stack, press E, and the stack follows the mouse. Click cell (14, 3). Saffron goes back, and a new stack of 240 is added there.

### Also tried, with nothing wrong

- Twelve labyrinths, each with 4,000 random taps, drags, keys, carries and waits, on and off the shore and crowded into one corner. Nothing panicked, "No idea" was always right, and no rumor was listed without hay or a believer. Nor did 80 random steps on the page panic.
- Two hours of the first labyrinth, left alone. At every tenth minute it had about 800 to 1,200 suppers a minute, and 8 to 14 rumors.
- The keys that use a tool while Help is open, after pressing its margin or its text. They did nothing.
- An answer of six legs on touch screens of 390 by 780, 375 by 553, 667 by 375 and 844 by 390. It showed whole.
