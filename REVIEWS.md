# Reviews

## 2027-01-09, of commit 16ddb33

Places are (column, row). Each case starts from a freshly opened page, 1170 by 590 unless it says otherwise, in Chromium with its software GPU.

### Bugs, worst first

**1. A slate shows a notice that its signpost doesn't have, and hides the signpost that has it.**

- *Input.* Pause at 5 s. Plant a signpost in cell (20, 14), and drag the Saffron stack from (21, 14) to (0, 0). Go on, and pause at 7 s. Asked, that signpost says "No hay at Saffron, 1 s ago". Drag the stack back, and plant a second signpost in (21, 14). With Ask, tap the crossed-out pennant.
- *Right answer.* The picture and the answer agree. README.md says that a signpost shows each of its own notices as a pennant, and that the last to be planted is uppermost. So a blank slate that's uppermost shows none.
- *What it did.* There's one slate to be seen, on two posts, and a Saffron pennant fills it. The tap says "It's blank." The two slates lie almost exactly on each other, with the whole labyrinth in view and fully zoomed in, and the first signpost's pennant shows on the second's slate. In the whole view, taps across cell (20, 14) got the second signpost everywhere but in a strip of about 2 pixels along the bottom.

**2. A double click on "Carry him" carries him to a cell that nobody chose, and he loses his story.**

- *Input.* Pause at 5 s, and ask Basias the Earnest, in cell (14, 13), who believes in Saffron. Double-click "Carry him".
- *Right answer.* He stays where he is, and the prompt asks for a cell. Both clicks were meant for the button, and the ticket says that nobody gets past a wall unless the player carries him.
- *What it did.* The second click set him down in (11, 0), which the button had been covering. His answer became "So sorry, I've no idea", Saffron went from 337 believers to 336, and "New labyrinth" then asked first. Nothing gives him his story back.

**3. On a small phone, an answer covers the minotaur who gave it.**

- *Input.* On a touch screen of 375 by 553, pause at 5 s and show the whole labyrinth. Ask Cleobion the Younger in cell (35, 10), or Dameus the Hopeful in (27, 11).
- *Right answer.* He can still be seen. README.md says that an answer moves "to keep clear of whoever gave it".
- *What it did.* Cleobion is 129 pixels down, and his answer runs from 99 to 269. Dameus is at 136, and his runs from 8 to 158. Of 14 who were asked in rows 8 to 15, five were covered. At 390 by 664, none was.

### For the owner to decide

README.md gives the first three as rules.

- **Carrying one minotaur can wipe a notice and other minotaurs' warnings,** though the ticket says that it changes nobody else and no signpost. Pause at 5 s, plant a signpost in (21, 14), drag that stack to (0, 0), and pause at 165 s. Carry Eubion the Patient, Mint's last believer, from (30, 3) to (38, 20). Mint leaves the list, and "No hay at Mint" leaves the signpost. At that moment 43 others hold a warning about Mint, which ends with its rumor.
- **A courier can't bring good news.** The ticket asks to "pick up someone who has news, and set him down where it's needed". Anyone who's set down away from his route forgets the way to hay, as Basias does above.
- **A wall that's been opened again is still doubted.** Close a wall on a minotaur's route, let him find it, and open it again. He refuses true directions through it, even from someone in his own cell, until they come with a newer sighting.
- **A stack that's dropped on the panel lands out of sight.** Zoom in twice, drag the Saffron stack onto the panel, and let go. It moves to a cell that's off the screen, and becomes a new rumor. One that's dropped in the sea stays where it was.
- **A click doesn't set down a stack that E picked up.** With the mouse on the Saffron stack, press E, and the stack follows the mouse. Click cell (14, 3). Saffron goes back, and a new stack of 240 is added there.

### Also tried, with nothing wrong

- Twelve labyrinths, each with 4,000 random taps, drags, keys, carries and waits, on and off the shore and crowded into one corner. Nothing panicked, "No idea" was always right, and no rumor was listed without hay or a believer. Nor did 80 random steps on the page panic.
- Two hours of the first labyrinth, left alone. At every tenth minute it had about 800 to 1,200 suppers a minute, and 8 to 14 rumors.
- The keys that use a tool while Help is open, after pressing its margin or its text. They did nothing.
- An answer of six legs on touch screens of 390 by 780, 375 by 553, 667 by 375 and 844 by 390. It showed whole.

## 2027-01-09, a second look, of commit 0d07d71

The code is the same as above, and so are the way that places are given and the page that each case starts from. This looked where that review didn't: short windows, dialogs, gestures that are interrupted, a lost GPU, and the built site. The three bugs above weren't tried again.

### Bugs, worst first

**1. On a short screen, the top of an answer is cut off, with "Carry him" and its other buttons.**

- *Input.* Pause at 5 s, plant a signpost in (21, 14), drag that stack to (0, 0), go on, and pause at 15 s. Make the window 640 by 304, which is about what a 360 by 640 phone leaves on its side. Show the whole labyrinth, and ask Hilion the Tidy, in cell (22, 4).
- *Right answer.* All of his answer shows. README.md says that "the answer shows whole", and the signposts ticket asked that it not be cut off on a phone.
- *What it did.* The answer began 47 pixels above the window. His name, "Carry him", "Follow him" and "Let him be" were all out of sight, so without a keyboard he can't be carried or followed. At 640 by 360, 14 pixels were cut. Answers with no warning are cut too. On a touch screen, paused at 20 s, that of Dameus the Earnest in (9, 4) lost 26 pixels at 640 by 304, 16 at 568 by 320, and 19 upright at 320 by 454.

**2. A double click on "Keep this one" changes the labyrinth that it keeps.**

- *Input.* Pause at 5 s, and tap cell (3, 2) with Hay, which makes six stacks. Press "New labyrinth", and double-click "Keep this one".
- *Right answer.* There are still six. README.md says that keeping the old one changes nothing.
- *What it did.* A seventh, Sky, with 240 suppers, was added where the button had been, and no tool takes a stack away. A double click on "Start a new one" puts a sixth stack in the new labyrinth, which then asks before it's replaced. Both also happen in the built site, with clicks 0.1 s apart. With Hay chosen, Help's "Close" and an answer's "Let him be" each add a stack too. This is like bug 2 above, but mending "Carry him" alone would leave these four.

**3. If the GPU is lost during a pause, the picture comes back with no threads.**

- *Input.* Pause at 20 s. Take the GPU away for a second, as a laptop's sleep may (`tab.lose_gpu(missing_for: 1s)`), and wait six.
- *Right answer.* The picture is as it was. README.md says that threads on the floor show each rumor.
- *What it did.* The walls, hay and minotaurs came back, but the whole floor was dark, with no thread for any of the 2,270 believers. The world itself was kept.

### For the owner to decide

- **A slate can hide a whole haystack.** On a touch screen of 390 by 780, pause at 5 s, show the whole labyrinth, and plant a signpost in (21, 15). Nothing shows of the Saffron stack in (21, 14), or of its pennant. A slate only hangs aside for hay in its own cell.
- **A slate hides the dashed outline in its own cell,** which is the likeliest place for a signpost. After the first steps of bug 1, at 7 s, Saffron is still believed in, and its outline can't be seen.
- **"Carry him" moves about while the world runs.** An answer at the bottom grows and shrinks upward as its minotaur's story changes. In 30 s of one answer, the button moved seven times, by 21 or 80 pixels, and it's 26 high.

### Also tried, with nothing wrong

- While a cell is being chosen: a pinch, a tap by two fingers, a touch that's interrupted, and turning the phone. None set him down or called it off.
- Opening Help in the middle of a tunnel, and letting go there. The mouse dug nothing afterward.
- Holding a stack until it had been eaten. Letting go set nothing down.
- Pressing the zoom buttons past their limits, which added no hay under them, and windows from 1 by 1 to 3840 by 2160, where nothing panicked.
- Every inner wall open, and every one closed, each for five minutes with all 2,400 carried into one corner among three signposts and three stacks. Nothing panicked, and each run took seconds.
- Memory. The page held 6.9 MB at 130 s, 7.7 MB eight minutes later, and 6.7 MB after ten new labyrinths.
- The built site, in Chromium on the real clock. It ran with no uncaught error, P paused it with Caps Lock on, and the arrows scrolled Help.

None of it ran on a real GPU or a real phone.
