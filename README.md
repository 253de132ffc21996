# The Smell of Chalk

Ada Penhallow taught at Gull Lane School for thirty-four years, and twelve stories are missing from
her memoir. Leave an orange, a wet coat or a box of chalk around her day, and watch recollection
spread through her garden of names, rooms and moments. Tend it for a few days, and the chalk alone
fills a classroom.

    stet build
    tmp/main ada.save

The game is kept in that file, and carries on from it. With no file, nothing is saved. It needs a
UTF-8 terminal of at least 80 by 24.

| Key | What it does |
|-|-|
| ↑ ↓, ← → | Choose a place in her day, and a thing from your basket |
| Space, x | Leave the thing there, or take it back |
| Enter | Begin the day, skip to dusk, read her page, go on to the morning |
| g | Walk the garden, for hints and numbers. Enter there traces the chain that woke a memory |
| m, ?, q | Read the memoir, read the help, quit |

To start, press Enter to close the help, Space to leave the chalk in the kitchen, and Enter.

## How she remembers
- You may leave three things a day. Each place suits one sense, and a thing stirs half as much
  anywhere else. Each place also stirs one memory by itself.
- A memory surfaces when that hour's cues, plus its links to memories that are awake, reach what it
  needs. It stays awake until night, so the order of the day matters.
- A link whose two ends both surfaced gains 10 overnight, up to 50. Any other loses 2, down to 10.
- Most stories turn up a new keepsake.

## What's proved
- Given a day's cues, a memory surfaces only when they and the memories before it give it enough
  strength, and any memory that has enough surfaces within that hour. None surfaces twice in a day.
- Each step of a trace adds up to at least what its memory needs, and names only memories that had
  already surfaced.
- An evening adds to the memoir just the moments that surfaced that day and hadn't been told. No
  moment is in it twice, and other days keep the stories that they had.
- Overnight, used links grow and the others fade, by the numbers above. No link is ever removed.
- A day has at most three keepsakes, each in one place, and no two in the same place.

## What's only tested
- Turning what you left into cues, and joining a trace's steps into a chain that goes back to them.
- That every story can still be reached. One two-week walkthrough finishes the memoir after a year
  of neglect, and after generated play.
- The words of each page, the screen and the keys.
- Saving, including failing disks, power cuts, and two copies that play on one file. A file is
  checked as it's read, and refused if it tells a moment twice or lacks a link.
