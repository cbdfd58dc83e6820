# Asking the Way

This is a world to play with in a browser, which shows how news and outdated advice spread through a crowd. Its 2,400 mild-mannered minotaurs look for supper in a labyrinth, and trade directions whenever they meet. You move the hay, change the walls and plant signposts, and they have to find that out for themselves.

## Running it

    stet run     # serves it at http://127.0.0.1:8080, for a browser that has WebGPU
    stet prove   # proves the claims
    stet test    # runs the tests, which takes over ten minutes and needs Chromium

The page always opens on the same labyrinth, so try this first.

1. Open or reload the page, count five seconds, and press "Pause". Five colors are spreading from five haystacks, and each minotaur wears the color of the rumor that he believes.
2. Drag the stack in the very middle, which has a yellow pennant, to any cell without hay that's well away from it. The list now has that stack as Lime, with no believers, and Saffron under "Hay that's gone".
3. Press "Pause" again, and watch for ten seconds. Saffron's believers still come to the dashed outline where it stood, and "Wasted trips" goes up. Meanwhile Lime spreads from its new place.

Threads on the floor show where each rumor says to go, and fray as its news gets old. A stack that's eaten up leaves an outline too. "Help", or the `?` key, explains the other marks and lists the keys.

## The rules

Each section says which of its rules are **proved**, and the rest are at most **tested**. A rule that's marked † is proved of the habits that the minotaurs and the farmer have now. The other proofs hold however they behave, and whatever you do.

A *sighting* is a stack's place and color, and when it was seen. A *story* is a sighting and a route to it, and a minotaur remembers one at most. A *letdown* is his memory of finding a story false. His *reach* is his own cell and the ones that open onto it.

### Stories

These are proved.

- **Retelling never makes a sighting newer.** Every sighting was really made, by a minotaur who looked at a stack in his reach. A listener gets it unchanged, and never ends up with older news than he had.
- **Every route was walkable when its parts were learned.** It leads from where its holder stands to where the hay was seen, and each step has been open at some time since that sighting. So only a wall that has been closed since then can block it.
- **A route is adapted to where its holder stands.** When he takes a step or is told a route, it's cut short if it passes through his cell, and otherwise gains a step. He only loses the story if that would make more than 26.
- **The fresher story wins, and then the shorter route.** He takes up a story that he's offered exactly if it's better than his own, he doesn't doubt it, and neither he nor the teller can see that it's false.
- **He believes his own eyes.** When he looks, a stack in his reach becomes his story, and of two he prefers the one in his own cell. Looking never costs him a better story whose hay is still there.
- **He drops a story that he can see is false.** When he checks it, he drops it exactly if he sees that the hay has gone or that a wall blocks his next step.
- **Only his warning and his last four letdowns make him doubt a story.** Each covers one place, and news that's no newer. After a wall has let him down, he only doubts routes through that wall. So a letdown never turns him against directions that are true when it happens, but he goes on doubting them if you then put the hay back or open the wall.
- **Nobody is lost, or walks, talks, sees, eats, chalks, reads or warns through a wall.** Nobody gets past one unless he's carried.
- **Only telling and warning change another's mind.** Eating, chalking, and changing the hay, the walls or the signposts change nobody's, and make no sighting.

### A minotaur's turn

These are proved.†

- **Everyone takes his turns,** at least one every eight seconds of the world's time, and moves at most one cell in each. He counts as in a cell from when he sets out for it.
- **Each turn begins the same way,** whether he's hungry or full. He checks his story and looks for hay. Next he chalks on each signpost in reach, and reads it. Then he meets one other minotaur from each cell in reach that has any. They warn each other, and then offer their stories.
- **His eyes come first.** Nothing that he reads turns him back from hay that he can see. He never ends a turn believing in an empty place that was in reach when he began it, even if he ate the last of it.
- **A hungry minotaur eats** if there's hay in reach. If there's none and he has just found his story false, he sulks, which counts as one wasted trip. Otherwise he takes his story's next step, if he has one. A full one neither eats nor sulks.

How soon he's hungry again, where he wanders, which of a crowd he meets, and so how fast news spreads are only tested. One who's walled in waits, and nobody starves. A step that has begun is drawn to its end, even if its wall has just been closed.

### Hay, walls and rumors

These are proved.

- **Hay is conserved, stack by stack.** A stack starts with 240 suppers, there are at most eight, and no two share a cell. A supper comes out of the stack that's eaten at, a move takes the one that was asked for, and neither touches any other.
- **A change to one wall touches no other wall and no hay,** and a change to the hay touches no wall.
- **The farmer** tries to set down one stack every five seconds while there are fewer than four, and at no other time. He counts hay that's walled in, so walling in four stacks ends all suppers until one is let out. Only you move stacks, change walls, plant or pull up signposts, or carry anyone.†
- **A rumor is all the stories about one place.** It's listed exactly while it has a stack or a believer, and as gone exactly when it has no stack. No two that are listed share a place or a name, and each keeps its name while it's listed.
- **A stack that's set down where a listed rumor points takes over that rumor,** with its color, name and believers, whether you or the farmer put it there.
- **When a rumor leaves the list, its notices and warnings go with it,** and those notices never come back. The rules that say that nothing else changes don't count this as a change.

The rest is only tested, as is where the farmer puts a stack. Any other stack that's added or moved gets a color that no standing stack has. There are ten colors, so two rumors may share one. A new rumor takes the first of "Mint", "Mint II", "Mint III" and so on, for its color, that no listed rumor has. A new labyrinth is all connected.

### Bad news

Minotaurs are too polite to complain aloud, but they'll chalk on a signpost and repeat what they've read. A *notice* gives a rumor, and when its place was seen empty. It *beats* a story about that place whose sighting is no newer. A *warning* is the one notice that a minotaur keeps in mind.

These are proved.

- **Until you plant a signpost, nobody has a warning.** There are three signposts at most, no two share a cell, and a new one is blank.
- **Bad news is never made up, or made newer.** Every notice and warning goes back to a minotaur who checked his story at that very time, and really saw its place empty.
- **A signpost keeps the four newest notices, one to a rumor.** They're chosen from what it already said and from the chalker's letdowns about hay that had gone, and never about a wall.
- **A minotaur is *turned back* exactly if his story is beaten** by a notice that he reads, or by the warning of someone he meets. He drops it with no letdown, and that notice becomes his warning, even if he had a newer one. Two who meet both speak before either listens, so each can turn the other back.
- **Any other reader takes the newest notice as his warning,** if it's newer than the one that he has and his story isn't about its place. He takes none of the others.
- **Nobody else gets a warning by ear.** So bad news burns along a rumor's believers, and stops where they do.
- **He refuses any story that his warning beats,** and forgets the warning once he has a story about its place. Putting hay back wipes nothing, so a warning can turn someone back from hay that's there, until a newer sighting reaches him.

The rest is only tested. Of two notices of one age, the one that's already there comes first and keeps its place. A letdown is chalked under the rumor that it was about, and never under a later one at that place. A warning that has gone with its rumor refuses nothing. One who's turned back doesn't sulk, and shows a cross in that rumor's color for three seconds. "Turned back" counts each story that's dropped this way. It, "Suppers" and "Wasted trips" also show how many came in the last 60 seconds of the world's time.

### Asking and carrying

These are proved.

- **A minotaur who's asked** gives his own sighting's time, the name that its rumor is listed under, and his warning as he got it. He's called right exactly if his route would get him to hay now.†
- **Carrying moves one minotaur to any cell,** with his warning and his letdowns. It changes nobody else, and no wall, hay or signpost.
- **He learns no turns in the air.** He keeps his story exactly if he's set down on its route, or one open step from where he stood with no more than 26 steps to remember. Its route is then adapted, and its sighting is no newer. Forgetting it is no letdown, but may end its rumor. So a courier can take bad news anywhere, but not the way to hay.
- **He's as hungry as he was,** stops whatever he was doing, and has his turn at the next tick. Carrying him adds to no total, though that turn may. Carrying him to the cell that he's in changes nothing at all.†

It's only tested that he appears there at once, even during a pause. His cross goes with him, and a spark that was flying to him or from him goes out.

## The page

Two things are proved of the page.

- **"New labyrinth" never throws your changes away without asking.** A labyrinth counts as changed from when you first change a wall or the hay, plant a signpost or carry someone, even if you've since put it back. What the farmer does doesn't count, and nor does anything that was refused. A reload starts afresh without asking.
- **The room that's chosen for an answer is clear of whoever gave it and of "Pause",** and is inside the window if the picture is wide enough. It holds the whole answer if any of its four places would. It's at least 60 pixels high, or enough for the whole answer, so long as its giver leaves 180 of the window's height free. Where the panel is below the picture, that's 172 of the height above "Pause".

Everything else here is at most tested, including which change a tap asks for, measuring the page, and all that's drawn and written.

### The tools

- **Hay.** Drag a stack to move it, or tap the floor to add one. A stack stays put if it's dropped in the sea, on another, or anywhere but on the picture, such as on the panel, a button or an answer.
- **Walls.** Tap a wall to open it, or a gap to close it. Drag from a wall to tunnel, or from a gap to build. A tunnel opens the walls that it crosses, and the pressed one too if it leaves its first cell by the opposite side. A new wall closes the pressed gap too if its first length is in line with it. No drag changes a wall that's off the picture, and the outer wall never opens.
- **Ask.** Tap a minotaur to hear his answer and see his route drawn, or a signpost to list its notices, newest first. "Follow him" keeps him in view until you pan or move the pointer by key.
- **Carry him.** Press this button on his answer, or C, and the next tap or E sets him down. Until then he goes about his business with his route drawn, you can pan and zoom, and there are no tooltips. A prompt stands in for his answer, and lets taps through. Escape, a tool other than Ask, or a tap on the sea or his own cell calls it off. That includes the cell that he's leaving, while he's drawn there. Either way, his answer comes back.
- **Signs.** Tap a cell to plant a signpost, or a signpost to pull it up with its notices. It blocks nothing, and may share a cell with hay.
- **The keys.** 1 to 4 choose a tool. W, A, S and D move the pointer, by whole cells while one is being chosen for a minotaur. E taps there, or picks up a stack and then sets it down. It goes by the cell, whatever slate hangs over that.
- **The view.** Scroll, pinch or press + and − to zoom, and drag or press the arrows to pan. With Walls, panning takes two fingers or the middle button.

### The panel

- Pressing a rumor picks out its believers, threads, stack or outline, and share of the chart, and shades the others' marks and notices. When it leaves the list, nothing is picked out.
- You can pause the world, or hurry it to four times its speed.
- "New labyrinth" doesn't ask when there's no need. While it asks, no key uses a tool, and keeping the old one changes nothing. A new one starts running, with the same hurry, tool and zoom.
- If a click or a tap makes a button go away, then for half a second no press does anything where it was, unless it's back. The keys work as ever.
- A click outside Help closes it, and a second click there is an ordinary tap.
- If the GPU goes away, as it may when a laptop sleeps, the world waits. The picture comes back as it was, even during a pause.

### Answers and slates

- An answer floats over the page, and leaves the list where it was. It's at the picture's top left or bottom left, away from whoever gave it, and so is the prompt. An answer that doesn't fit there goes to the top right or over the panel, and may cover the tools or the zoom buttons.
- If none of those four places has room, its name and buttons stay in sight and the rest scrolls. It keeps to its room, inside the window, in any that's at least 320 by 454 or at least 568 by 304. Smaller windows aren't catered for.
- A signpost's slate shows each notice as a crossed-out pennant in its rumor's color, and hangs to one side if there's hay in its cell. A signpost is tapped by its slate, frame and all, or by whatever of its cell no other slate covers.
- Of slates that overlap, the last to be planted is uppermost. It hides what it covers, pennants and all, and takes the tap. Posts go under all the slates.
- Zoomed fully in, at least a third of every slate shows. If less than two fifths of one would, an overlapping slate that hangs aside goes to its other side, or else back on top of its post, and stays so at every zoom. The later ones give way first.
- Short of full zoom, slates may be enlarged, and one may hide another wholly.

## How far the checks go

The proofs don't say that the program never panics. Indexes, sums and the limits on types, such as a route's 26 steps, are checked at run time wherever the compiler hasn't proved them. To the proofs, a rumor's name is a color and a number, and its spelling is only tested.

- One test compares every story with a separate record of the past, while walls and hay are changed and minotaurs are carried at random. A plain model checks the rules of notices and warnings in random games.
- Three recorded runs, two with no signpost and one with, pin down where everyone stands, what he believes and when his next turn is. Other runs count the trips that a signpost saves, and check for a few seeds and minutes that the herd stays spread out and goes on eating and wasting trips.
- The page's tests use the tools by mouse, finger and keyboard, read back the panel and the answers, and look at the picture's pixels. They try each button that goes away, answers in six windows from the smallest up, and every cluster of three slates.
- Those tests use Chromium's software GPU. Nothing has been run on a real GPU or a real phone.

## The code

It's all in site/src, and a file's tests are beside it.

| Where | What's there |
|-|-|
| rules/ | The walls, hay, signposts and minds, in whole numbers, with the claims that always hold. Start with labyrinth.stet. |
| life/ | The minotaurs' habits, the farmer and the tallies, with the claims that are marked †. Start with herd.stet. |
| hand/ | What a tap, a drag or a key does, and what's under the pointer. |
| scene/ | The shaders, and where figures, marks and slates are drawn. |
| play.stet | The page's world, and the commands that change it. camera.stet has the view, and pace.stet has the clock. |
| frames.stet | The GPU's loop. shot.stet gathers what each frame draws. |
| app.stet | The page and its claims. stage.stet hears the pointer, commands.stet hears the keys, and strays.stet stops the second half of a double click. |
| card.stet | What an answer says. berth.stet decides where it goes, and floating.stet measures the page and puts it there. |
| testing/ | The helpers that the page's tests share. Tests that cross several files are named for their subject, as lost_gpu.tests is. |

The page uses Stet's look, icons, dialog, toasts, tooltips, shortcuts and gestures, and extra/zoomable's rules and buttons. It leaves four parts that might have fit. The `Zoomable` view enlarges markup and takes every drag, where this canvas has to be redrawn sharp and share drags with the tools. extra/data_table is for sorting and filtering, and the list of rumors is a legend whose rows are buttons. extra/panes would resize the panel, which has nothing to gain from more width. widgets/floating would keep an answer right beside the minotaur, where it would cover his route and walk about with him.
