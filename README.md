# Asking the Way

2,400 mild-mannered minotaurs are looking for supper in a labyrinth. Each remembers one story: the way to some hay, and when anyone last saw it. They compare stories whenever they meet, and wear the color of the one that they believe, up to the tips of their horns. Threads on the floor show each rumor running down the corridors, and fray as its news gets old. When a stack is eaten or moved, a dashed outline stays behind, and crowds go on arriving there, unless you plant a signpost.

    stet run     # serves it at http://127.0.0.1:8080, for a browser that has WebGPU
    stet test    # runs the tests, some of them in Chromium
    stet prove   # proves the claims

## What you can do

- **Hay.** Drag a haystack somewhere else, or tap the floor to add one, up to eight. A moved stack gets a new color, so you can watch the new rumor chase the old one. But a stack that's set down where a listed rumor points, by you or the farmer, takes over that rumor, with its color, name and believers. That's the only way for two standing stacks to share a color. One that's let go in the sea, on another, or anywhere but on the picture, such as on the panel, an answer or a button, stays where it was.
- **Walls.** Tap a wall to open it, or a gap to close it. Drag from a wall to tunnel, or from a gap to build. A tunnel opens the walls that it crosses, and the pressed one too if it leaves its first cell by the opposite side. A new wall closes the pressed gap too if its first length is in line with it. A drag that runs off the picture changes no wall out there.
- **Ask.** Tap a minotaur to hear his directions and his warning, see the way drawn, and follow him. Tap a signpost's slate or its cell to list its notices, newest first. The answer floats over the page, and leaves the list where it was. In any window of at least 320 by 454, or at least 568 by 304, it's inside the window, and clear of whoever gave it and of "Pause". Where it can't show whole, its name and buttons stay in sight and the rest scrolls. Smaller windows than those aren't catered for.
- **Carry him.** Press this button on a minotaur's answer, or C, and the next tap or E sets him down in any cell, whatever walls lie between. Until then he goes about his business, and you can pan and zoom. Escape, another tool, or a tap on the sea or on his own cell calls it off. Either way, his answer comes back.
- **Signs.** Tap a cell to plant a blank signpost, up to three. Tap one's slate or its cell to pull it up, with its notices. It blocks nothing, and may share a cell with hay.
- **Without a mouse.** 1 to 4 choose a tool. W, A, S and D move the pointer. E taps there, or picks up a stack and then sets it down. It goes by the cell, whatever slate hangs over that. The arrows, + and − move the view.
- **Rumors.** Press one in the list to pick it out: its believers, its threads, its stack or outline, and its share of the chart. The others' marks and notices are shaded. When it leaves the list, nothing is picked out.
- **New labyrinth.** It asks first if you've changed a wall, moved or added a stack, planted a signpost or carried someone, even if you've since put it back. While it asks, no key uses a tool. What the farmer does isn't your change, and nor is anything that was refused. A reload starts afresh without asking.
- **Double clicks.** If a click or a tap makes a button go away, then for half a second no press does anything where it was, unless it's back. The keys work as ever.
- **Help.** A click outside it closes it. That isn't a button, so a second click there is an ordinary tap.
- **If the GPU goes away,** as it may when a laptop sleeps, the world waits for it. The picture comes back as it was, threads and view and all, even during a pause.
- Scroll or pinch to zoom, and drag to pan (with the Walls tool, by two fingers or the middle button). You can also pause or hurry. `?` lists the keys.

## How bad news travels

Minotaurs are too polite to complain aloud, but they'll chalk on a signpost and repeat what they've read. Until you plant one, none of this happens.

- **Chalking.** At each turn, after checking and looking and before meeting, a minotaur chalks on each signpost in reach, and then reads it. He chalks each of his remembered letdowns where the hay had gone, but none about a wall. A *notice* gives the rumor and when he saw its place empty. A signpost keeps the four newest, one to a rumor, and shows each as a crossed-out pennant in its color.
- **Reading.** A notice *beats* a story about its place whose sighting is no newer. If one beats his story, he's *turned back*: he drops it, with no sulk or wasted trip, and keeps that notice as his *warning*. Otherwise he takes the newest notice, if it's newer than the warning that he has.
- **A warning.** He holds one, and never one whose place he has a newer story about. He refuses any story that it beats, but still believes his own eyes.
- **Repeating.** When two meet, before they offer stories, each turns the other back if his warning beats the other's story. Nobody else picks up a warning by ear. So bad news burns along a rumor's believers, and stops where they do. Each who's turned back shows a cross in that rumor's color for three seconds.
- **Going stale.** Putting hay back wipes nothing, so a warning can turn someone back from hay that's there, until a newer sighting reaches him. Notices and warnings don't keep a rumor listed, and are gone when it leaves the list.
- **The totals.** "Turned back" counts each story that's dropped this way. It, "Suppers" and "Wasted trips" also show how many came in the last 60 seconds of the world's time.

## Playing courier

- **He's the same minotaur,** with the same hunger, warning and letdowns. He appears at once, even during a pause. Whatever he was doing is over, and he takes a turn at the next tick. Being carried adds to no total, though that turn may.
- **He forgets his story, unless he still knows the way.** A route has to lead from where its holder stands, and he learns no turns in the air. So it's cut short if he's set down on it, and gains a step in a cell that opens onto the one that he left, as if he'd walked. Anywhere else it's forgotten, which is no letdown. So a courier can take bad news anywhere, but not the way to hay.
- **Nobody else is changed,** and no wall, hay or signpost. But if he forgets the last story about hay that has gone, that rumor leaves the list as any does, and its notices and warnings go with it.

## Its rules

A *sighting* is a stack's place and color, and when it was seen. A *story* is a sighting and a route to it. A *letdown* is a minotaur's memory of finding a story false. His *reach* is his own cell and the ones that open onto it.

These are proved, however the minotaurs behave and whatever the player does. They're in site/src/rules, and labyrinth.stet is the place to start.

- **Retelling never makes a sighting newer.** Only looking makes a sighting, and every story's is one that some minotaur really made, of a stack within his reach. A listener gets the teller's sighting unchanged, and never ends up with older news than he had.
- **Every route was walkable when its parts were learned.** It leads from where its holder stands to where the hay was seen, and each of its steps has been open at some time since that sighting. So it can be walked now, unless a wall has been closed since then.
- **A route is adapted to where its holder stands.** When he takes a step or is told a route, it's cut short if it passes through his cell, and otherwise gains a step. That only loses the story if the route would have more than 26 steps.
- **The fresher story wins, and then the shorter route.** A minotaur who's offered a better story than his own takes it up, unless he or the teller can see that it's false, or he has cause to doubt it. He takes up no other. Looking around never costs him a better story whose hay is still there.
- **Only his warning and his last four letdowns make him doubt a story,** and each only about its own place, and news that's no newer. If a wall let him down, he only doubts routes through that wall. So a letdown never turns him against directions that are true when it happens, though he goes on doubting them if you then put the hay back or open the wall.
- **A story that he can see is false is dropped.** When he checks his story, he drops it exactly if he can see that the hay has gone or that a wall blocks his next step. Nobody passes on or takes up a story that he can see is false.
- **Nobody is lost, or walks, talks, sees, eats, chalks, reads or warns through a wall.** Nobody gets past one unless he's carried.
- **Carrying moves one minotaur, and changes nobody else, and no wall, hay or signpost,** unless it ends a rumor (see below). He ends up in the cell that he's carried to, with his warning and his letdowns. He keeps his story exactly if he's set down on its route, or one open step from where he stood with no more than 26 steps to remember. Its sighting is no newer for it.
- **Only telling and warning change another's mind,** unless a rumor ends. A minotaur who walks, looks, reads or checks his story leaves all the others as they were. Eating, chalking, and changing the hay, the walls or the signposts, change nobody's mind and make no sighting.
- **A change to one wall touches no other wall and no hay,** and a change to the hay touches no wall.
- **A rumor is all the stories about one place.** It's listed exactly while it has a stack or a believer, and as gone exactly when no stack stands at its place. No two that are listed share a place or a name, and each keeps its name for as long as it's listed. A stack that's set down where anyone believes there's hay takes the color that they wear.
- **Bad news is never made up, or made newer.** Every notice and warning goes back to a minotaur who checked his story at that very time, and really saw its place empty.
- **A warning only ever costs anyone a story that it beats.** A minotaur is turned back exactly if his story is beaten by a notice that he reads, or by the warning of someone he meets. That notice becomes his warning, and he has no new letdown. Nobody else gets a warning by ear, and nobody holds one along with a story about its place.
- **A signpost keeps the four newest notices, one to a rumor.** When a minotaur chalks, they're chosen from what it already said and from his letdowns about hay that had gone, and from nothing else. It only shows notices about listed rumors, and one that has gone with its rumor never comes back. There are three signposts at most, and no two share a cell.
- **Hay is conserved, stack by stack.** Every portion that was delivered is in a stack or has been eaten. A supper comes out of the stack that he's eating at, a move carries the stack that was asked for, and neither touches any other. A stack starts with 240, there are at most eight, and no two share a cell.

A rumor ends when it has neither a stack nor a believer, as when you carry its last believer off his route. Its notices then vanish from every signpost, and nobody gives a warning about it any more. The proofs that others are left as they were don't count that as a change.

These are proved of the habits that the minotaurs and the farmer have now. They're in site/src/life, starting from herd.stet.

- **Everyone takes his turns,** at least one every eight seconds of the world's time, and moves at most one cell in each.
- **Each turn begins the same way,** whether he's hungry or full. First he checks his story and looks for hay. Next he chalks on each signpost in reach, and reads it. Then he meets someone from each cell in reach that has anyone else in it. They warn each other, and then offer each other their stories.
- **He believes his own eyes.** Nothing that he reads turns him back from hay that he can see. He never ends a turn believing in hay at an empty place that was in reach when he began it, even if he ate the last of it.
- **A hungry minotaur eats** if there's hay in reach. If there's none and he has just found his story false, he sulks, which counts as one wasted trip. Otherwise he takes his story's next step, if he has one. A full one neither eats nor sulks.
- **The farmer** tries to set down one stack every five seconds while there are fewer than four, and at no other time. Neither he nor the minotaurs ever move a stack, change a wall, plant or pull up a signpost, or carry anyone.
- **A minotaur who's carried** is as hungry as he was, isn't eating or sulking, and has his turn at the next tick. Carrying him adds nothing to "Suppers", "Wasted trips" or "Turned back", and interrupts nobody else. Carrying him to the cell that he's in, or is stepping into, changes nothing at all.
- **Until you plant a signpost,** nobody has a warning.
- **A minotaur who's asked** gives his own sighting's time, and the name that its rumor is listed under. He's called right exactly if his route would get him to hay now. He gives his warning as he got it, for as long as its rumor is listed.

Two rules are proved of the page, in site/src/app.stet and berth.stet.

- **Your changes aren't thrown away without asking,** unless you reload or close the page. It only makes another labyrinth after you've said yes, or after finding this one unchanged. A labyrinth counts as changed from when you first change a wall or the hay, plant a signpost or carry someone, and not before.
- **The room that's chosen for an answer is clear of whoever gave it and of "Pause",** and is inside the window if the picture is wide enough for it. It holds the whole answer if any of the four corners would. It has at least 60 pixels of height, or enough for all of the answer, so long as its giver leaves 180 of the window's height free. Where the panel is below the picture, that's 172 of the height above "Pause". Measuring those things on the page, and keeping the answer to its room, are only tested.

Otherwise the proofs stop at the world's values, so they don't cover which change a tap asks for, or what's drawn and written. They also don't say that the world never panics. Indexes, sums and the limits on types, such as a route's 26 steps, are checked at run time wherever the compiler hasn't proved them.

These are only tested:

- How soon a minotaur is hungry again, where he wanders, which of a crowd he meets, and so how fast news spreads.
- Where the farmer puts a stack, and that one which takes over no rumor gets a color that no standing stack has.
- Which name a new rumor takes, and how it's spelled. To the proofs, a name is a color and a number.
- That with no signpost the world runs exactly as it did before there were any, for two seeds. That until someone is carried it runs as it did before anyone could be, for those and one run with a signpost. How many trips a signpost saves.
- That a letdown is chalked under the rumor that it was about, and that a warning whose rumor has left the list refuses nothing. A plain model checks those, and all the rules of notices and warnings, in random games.
- That a new labyrinth is all connected, for generated seeds. That the herd stays spread out and goes on eating and being let down, for the few seeds and minutes that are tried.
- That "New labyrinth" doesn't ask when there's no need, and that keeping the old one changes nothing.
- That a second press does nothing where a button was, for each button that goes away, by mouse and by finger. That a drop on a button, an answer or the panel changes nothing.
- That losing the GPU during a pause changes nothing in the picture.
- That a third of every slate shows, for three signposts in every cluster with and without hay, and that no pennant shows through the slate above it.
- The tools, by pointer and by keyboard, choosing a cell for someone or calling that off, which slate a tap is on, the panel's totals and other figures, where an answer shows in six windows from the smallest up, what a pressed rumor picks out, the words and arrows of an answer, and the picture. Tests look at pixels for the walls, minotaurs, haystacks, threads, sparks, outlines, question marks, crosses, signposts, crowds and routes. They use Chromium's software GPU, and it hasn't been run on a real one.

As a check on the proofs, a test also compares every story with a separate record of the past, while walls and hay are changed and minotaurs are carried at random.

## Where the brief was silent

- A minotaur sees, eats and talks in his own cell and the ones that open onto it. At each turn he meets one other from each of those cells, so in a crowd he doesn't meet everyone.
- He believes his own eyes. Of two stacks in sight, he prefers the one in his own cell, since its route is shorter.
- A route is a list of steps, which grows as he walks away from the hay. He forgets a story that gets too long.
- Bad news is only passed on by way of a signpost. But he remembers his last four letdowns, or the next in the queue would talk him back into the same story.
- Between notices of the same age, the one that's already on the signpost comes first, and keeps its place.
- A reader only considers the newest notice as a warning. If he has a newer story about that one's place, he takes none of the others.
- Two who meet both speak before either listens, so each can turn the other back. One who's turned back keeps the notice that did it, even if the warning that he had was newer.
- A letdown is only chalked while its rumor is listed, and never under a later rumor at the same place.
- A signpost is tapped by its slate, frame and all, or by whatever of its cell no other slate covers. Its slate hangs to one side if there's hay there too. Of slates that overlap, the one that was planted last is uppermost. It hides what it covers, pennants and all, and takes the tap. Posts go under all the slates.
- Zoomed fully in, at least a third of every slate shows. If less than two fifths of one would, a slate that overlaps another and hangs aside for hay goes to its other side, or else back on top of its post, and stays so at every zoom. The later ones give way first. From farther off slates are enlarged, and one may hide another wholly.
- For calling off a carry, a minotaur's own cell is the one that he counts as in, and also the one that he's leaving, for as long as he's drawn there. Choosing Ask again doesn't call it off.
- A cross goes with whoever is carried. A spark that was flying to him or from him goes out.
- While a cell is being chosen, a prompt stands in for his answer and lets taps through. His route stays drawn, the keys move the pointer by whole cells, and there are no tooltips.
- An answer moves between the top left and the bottom left of the picture to keep clear of whoever gave it. If it doesn't fit there, it goes to the top right or over the panel, and may cover the tools or the zoom buttons. It only scrolls if none of those four has room.
- A stack feeds 240. A farmer comes by every five seconds, and brings another if there are fewer than four. He counts hay that's walled in, so walling in four stacks ends all suppers until one is let out.
- There are ten colors, so two rumors may share one. A new rumor takes the first of "Mint", "Mint II", "Mint III" and so on, for its color, that no listed rumor has.
- A step that has begun is drawn to its end, even if its wall has just been closed. A minotaur counts as in a cell from when he sets out for it.
- You can wall minotaurs in. They wait, and nobody starves.

## The code

It's all in site/src. rules/ has the proved state, in whole numbers. life/ has the minotaurs' habits, the farmer and the tallies, with the claims about those, and scene/ has the shaders. The files at the top are the page: play.stet has its state and its loop, hand.stet turns taps, drags and keys into changes, strays.stet stops the second half of a double click, and berth.stet finds room for an answer.

The page uses Stet's look, icons, dialog, toasts, tooltips, shortcuts and gestures, and extra/zoomable's rules and buttons. It leaves four parts that might have fit. The `Zoomable` view enlarges markup and takes every drag, where this canvas has to be redrawn sharp and share drags with the tools. extra/data_table is for sorting and filtering, and the list of rumors is a legend whose rows are buttons. extra/panes would resize the panel, which has nothing to gain from more width. widgets/floating would keep an answer right beside the minotaur, where it would cover his route and walk about with him.
