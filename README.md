# The Smell of Chalk

Ada Penhallow taught at Gull Lane School for thirty-four years, and twelve stories are missing from
her memoir. Leave an orange, a wet coat or a box of chalk around her day, and watch recollection
spread through her garden of names, rooms and moments. Tend it for a few days, and the chalk alone
fills a classroom.

    stet build
    tmp/main ada.save

The game is kept in that file, and carries on from it. With no file, nothing is saved. A file of
more than 10,000,000 bytes isn't a saved game, and is refused. The game needs a UTF-8 terminal of at
least 80 by 24.

| Key | What it does |
|-|-|
| ↑ ↓, ← → | Choose a place in her day, and a thing from your basket |
| Space, x | Leave the thing there, or take it back |
| Enter | Begin the day, skip to dusk, read her page, go on to the morning |
| g | Walk the garden, for hints and numbers, and in the morning for what your plan would do. Enter there traces the chain that woke a memory |
| n | While planning, open the notebook: her week, and when each story could come. Enter opens a story's page or its place in the garden |
| h | In the notebook, ask for advice, which promises a day for the next story. Enter lays it out in place of your plan |
| m | Read the memoir. On any page, g looks back at that day's garden, to walk it and trace as you could then. g or Esc returns to the page |
| ?, q | Read the help, quit |

To start, press Enter to close the help, Space to leave the chalk in the kitchen, and Enter.

## How she remembers
- You may leave three things a day. Each place suits one sense, and a thing stirs half as much
  anywhere else. Each place also stirs one memory by itself.
- A memory surfaces when that hour's cues, plus its links to memories that are awake, reach what it
  needs. It stays awake until night, so the order of the day matters.
- A link whose two ends both surfaced gains 10 overnight, up to 50. Any other loses 2, down to 10.
- Most stories turn up a new keepsake.
- On an evening with no new story, she writes a line about the name or room that surfaced most
  strongly that day.

## What's proved
- **Leaving things.** A day has at most three keepsakes, each in one place, no two in the same place,
  and none that hasn't turned up. Leaving one is refused only if it would be a fourth, and moves
  nothing else but what was in that place. Your basket has just the keepsakes that have turned up.
- **Cues.** An hour's cues are just those of its place and of the thing left there, each once. A
  thing has its full pull where the place suits it, and exactly half anywhere else.
- **Surfacing.** A memory surfaces only when that hour's cues and the memories before it give it
  enough strength, and any memory that has enough surfaces within that hour. None surfaces twice in
  a day. Working out a day always ends, and never crashes.
- **Tracing.** Every memory that surfaced has a chain, which begins with things that she noticed and
  has no step missing or needless. Each step has the hour that its memory surfaced in, and just the
  cues and links that woke it, with their real numbers. A near miss has those of its best hour.
  The latest day, as it's worked out again after a restart, is the very one that she lived.
- **Looking back.** Any earlier day opens just as she lived it, and opening it changes nothing in
  your game. That the keys there change nothing is only tested.
- **The memoir.** An evening adds just the moments that surfaced that day and hadn't been told. No
  moment is in it twice, and other days keep the stories that they had.
- **What was on her mind.** She chooses the strongest name or room that surfaced on that page's day,
  and of equals the first. She never chooses a story, even a stronger one. Later days can't change
  her choice. If any name or room surfaced, a page with no new story ends with the line about it.
  The line's words, and that no other page has such a line, are only tested.
- **Nights.** Each day passes exactly one night, in which used links grow and the others fade, by the
  numbers above. No link is ever removed. Stronger links never wake fewer memories, or wake one later.
- **You can always finish.** From any game, at most twenty more days reach every story: wait for a
  Monday, and follow the walkthrough in src/reachability.stet.
- **The notebook.** Each story gets the first of these that's true: it's told, it waits for the story
  that turns up its keepsake, it could come today, it could come in the next six days, or it's out
  of reach for now. "Could come" names the first day on which some plan from today's basket would
  bring it, if you left nothing until then. So tending the links may bring a story sooner, even one
  that's out of reach. "As planned", on a morning's walk, is just what your plan then does.
- **Advice.** There's advice until the book is done, and working it out always ends and never
  crashes. You can lay out its plan, and no plan that you could lay out brings more stories today.
  If a story can come today, it promises today. Otherwise it promises a day at most twenty days off,
  and no later than any "could come". Take it every morning, and a new story comes by the promised
  day, which is never put off meanwhile. Opening the notebook, choosing or opening a story and
  asking for advice leave your game as it was, and taking advice changes only today's plan.
- **Saving.** The days' plans decide the garden and the memoir. The check before a save passes only
  if the file is missing, or holds this same game on the same day or an earlier one, so that no
  saved day or story would be lost. It doesn't protect the plan for a day that hasn't begun: if two
  copies are on the same morning, the last to save replaces the other's plan.
- **Large files.** Every read of a file, to open a game or before a save, has a limit of 10,000,000
  bytes. The words and the speed of the refusal are only tested.

The proofs take the tables of needs, pulls, places and links as given, and assume that memory doesn't
run out. They stop at the game's own values, short of the screen and the disk.

## What's checked as it runs
Opening a file lives its days again, which takes a fraction of a second for each year played.
It's refused unless its garden and memoir come out as they were saved, using only keepsakes that had
turned up. That check is proved to pass every game that could have been played, and no other.

## What's only tested
- The screen and the keys: that a key makes the move that it should, and that a trace's numbers and
  the replay of a day are drawn as they were worked out.
- That g opens the day of the page that you're on, that it's drawn as it was at dusk, and that no key
  there changes your game or its file.
- That the notebook, the advice and "As planned" are drawn as they were worked out, only in the
  morning, in 80 by 24 and with nothing given away, and that no other key there changes your game or
  its file.
- That today's plan and a restart make no difference to the advice, that it tends the links when no
  story can come, and that from a new game it finishes the book within sixteen days (it takes 13).
- That the notebook and its advice open within half a second after a year. They take under 0.1 s.
- That dusk's counts of the links that grow and fade match the next morning's garden.
- The words of each page, including that it prints just its own evening's stories, when it has a
  stock line, and that an evening with a new story has no line about what was on her mind.
- That a whole page reads the same that evening, weeks later, after a restart and from an old save.
- That a page turns within half a second after a year. It takes about 30 ms.
- That a save is checked against what the file really holds, reaches the disk and reads back, through
  failing disks and power cuts, and with two copies that play on one file. A file from the first
  release still opens, and a folder, a pipe, a device or a file of 2 GB is refused at once.
- That once a day has been played, q asks just when leaving would lose a change, however recent.
  It doesn't notice a file that was deleted or replaced after the last save.
- That a change which can be saved is in the file within half a second, on a disk that syncs in
  50 ms, and before Ctrl-Z suspends the game.
- That play goes on while another copy is stuck in a save.
