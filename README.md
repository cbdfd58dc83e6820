# Asking the Way

2,400 mild-mannered minotaurs are looking for supper in a labyrinth. Each remembers one story: the way to some hay, and when anyone last saw it. They compare stories whenever they meet, and wear the color of the one that they believe. Threads on the floor show each rumor running down the corridors, and fray as its news gets old. When a stack is eaten or moved, a dashed outline stays behind, and crowds go on arriving there.

    stet run     # serves it at http://127.0.0.1:8080, for a browser that has WebGPU
    stet test    # runs the tests, some of them in Chromium
    stet prove   # proves the claims

## What you can do

- **Hay.** Drag a haystack somewhere else, or tap the floor to add one, up to eight. A moved stack gets a new color, so you can watch the new rumor chase the old one.
- **Walls.** Tap a wall to open it, or a gap to close it. Drag from a wall to tunnel, or from a gap to build.
- **Ask.** Tap a minotaur to hear his directions, see them drawn, and follow him.
- Press a rumor in the list to pick out its color. Scroll or pinch to zoom, and drag to pan (with the Walls tool, by two fingers or the middle button). You can also pause, hurry, or start a new labyrinth. `?` lists the keys.

## Its rules

These are proved, however the minotaurs behave and whatever the player does. They're in site/src/rules, and labyrinth.stet is the place to start.

- **Retelling never makes a sighting newer.** Every story's place and time are those of a sighting that some minotaur really made, of a stack that was there. A listener gets the teller's sighting unchanged, and never ends up with older news than he had.
- **Every route was walkable when its parts were learned.** It leads from where its holder stands to where the hay was seen, and each of its steps has been open at some time since that sighting. So it can be walked now, unless a wall has been closed since then.
- **The fresher story wins, and then the shorter route.** A minotaur who's offered a story takes it up exactly when it's better than his own and he has no cause to doubt it. Only a letdown gives him cause, and only about that place and about news from before it.
- **A false story is dropped.** When he checks his story, he drops it exactly if he can see that the hay has gone or that a wall blocks his next step.
- **Nobody is lost, walks through a wall or talks through one,** and changing the hay or the walls changes nobody's mind.
- **Hay is conserved.** Every portion that was delivered is in a stack or has been eaten.

That a route has at most 26 steps is a limit on its type.

These are only tested:

- That minotaurs do meet, check their stories and follow them. The proofs say what each of those does, and site/src/life decides when.
- That each step crosses the right wall, which the proofs take from `edge_of`. A second test also checks every story against a separate record of the past, while walls and hay are changed at random.
- That a new labyrinth is all connected, and that the herd stays spread out and goes on eating and being let down, for the few seeds and minutes that are tried.
- The tools, the panel's figures and the picture. Tests look at pixels for the walls, minotaurs, haystacks, threads, sparks, outlines, question marks and routes. They use Chromium's software GPU, and it hasn't been run on a real one.

## Where the brief was silent

- A minotaur sees, eats and talks in his own cell and the ones that open onto it. At each turn he meets one other from each of those cells, so in a crowd he doesn't meet everyone.
- A route is a list of steps, which grows as he walks away from the hay. He forgets a story that gets too long.
- Bad news isn't passed on. But he remembers his last four letdowns, or the next in the queue would talk him back into the same story.
- A stack feeds 240. A farmer brings another whenever there are fewer than four. There are ten colors, so a new stack may share one with an old rumor.
- You can wall minotaurs in. They wait, and nobody starves.

## The code

It's all in site/src. rules/ has the proved state, in whole numbers. life/ has the minotaurs' habits, the farmer and the tallies, and scene/ has the shaders. The files at the top are the page: play.stet has its state and its loop, and hand.stet turns taps and drags into changes.

The page uses Stet's look, icons, dialog, toasts, tooltips, shortcuts and gestures, and extra/zoomable's rules and buttons. It leaves three parts that might have fit. The `Zoomable` view enlarges markup and takes every drag, where this canvas has to be redrawn sharp and share drags with the tools. extra/data_table is for sorting and filtering, and the list of rumors is a legend whose rows are buttons. extra/panes would resize the panel, which has nothing to gain from more width.
