# The Smell of Chalk

Ada Penhallow taught at Gull Lane School for thirty-four years, and twelve stories are missing from
her memoir. In this quiet game for the terminal, you help her to remember them. Leave an orange, a
wet coat or a box of chalk around her day, and watch recollection spread through her garden of
names, rooms and moments. Tend it for a few days, and the chalk alone fills a classroom.

## Building and starting
You need the Stet toolchain, and a UTF-8 terminal of at least 80 columns by 24 rows.

    stet build
    tmp/main ada.save

If ada.save doesn't exist, this starts a new game. The game is saved there as you play, and the same
command carries on from it.

## Your first day
1. The game opens on the help. Press **Enter** to close it. It's "Monday, day 1", the marker is on
   her morning in the kitchen, and the chalk is in your hand. Below the garden you read:

       Here it stirs Room Four 60, Register 40 and Slate 50.

2. Press **Space** to leave the chalk there, and **Enter** to begin the day. Watch her memories light
   up one by one. After about ten seconds it's dusk:

       She recalled 3 memories. Tonight 2 links grow and 12 fade.
       New for the memoir: Register.
       Nearly: Ivy (38 of 40), Mei (30 of 40) and Ruth (26 of 40).

3. Press **g** to walk the garden, **↓** twice to reach Register, and **Enter** to see how she came
   to it. Register needs 50, so the chalk wouldn't have been enough without Room Four:

       Room Four  60 of 40 ← chalk 60
       Register   64 of 50 ← chalk 40 + Room Four 24

4. Press **Esc** twice to return to dusk, and **Enter** to read her page. It tells "The First
   Register", and ends with:

       New in your basket: a class photograph.

5. Press **Enter** to go on to "Tuesday, day 2". If you're unsure what to leave next, press **n** for
   your notebook and **h** for advice. Press **q** when you want to stop.

## The keys
| Key | What it does |
|-|-|
| ↑ ↓, ← → | Choose a place in her day, and a thing from your basket. |
| Space, x | Leave the thing there, or take it back. |
| Enter | Begin the day, skip to dusk, read her page, or go on to the morning. |
| g | Walk the garden, for hints and numbers. In the morning, "As planned" says what your plan would do. Enter traces the chain that woke a memory. |
| n | Open the notebook, while you're planning. It shows her week, and when each story could come. Enter opens a story's page or its place in the garden. |
| h | Ask for advice, in the notebook. It promises a day for the next story, and Enter lays it out in place of your plan. |
| m | Read the memoir, and turn its pages with ← and →. On any page, g looks back at that day's garden, where you can walk and trace but change nothing, and g returns to the page. |
| Esc | Go back one screen. |
| ?, q | Read the help, or quit. |

## How she remembers
- You may leave three things a day, one to a place. Leaving a thing moves it from wherever it was,
  and replaces whatever was there.
- Each place suits one sense, and a thing stirs half as much anywhere else. Each place also stirs
  one memory by itself.
- A memory surfaces when that hour's cues, plus its links to memories that are awake, reach what it
  needs. It stays awake until night, so the order of the day matters.
- A link whose two ends both surfaced gains 10 overnight, up to 50. Any other loses 2, down to 10.
- Most stories turn up a new keepsake. On an evening with no new story, she writes a line about the
  name or room that surfaced most strongly that day.
- The notebook's "could come" names the first day on which some plan from today's basket would bring
  a story, if you left nothing until then. Tending the links may bring it sooner, even if it's "out
  of reach for now".

## Limits
- If you name no file, nothing is saved. Once a day has been played q asks first, but Ctrl-C or a
  closed terminal loses the game unasked.
- q doesn't notice a file that was deleted or replaced after the last save.
- If two copies of the game are on the same morning of one file, the last to save replaces the
  other's plan. No day or story is lost.
- A file of more than 10,000,000 bytes isn't a saved game, and is refused.
- Opening a file lives its days again, which takes a fraction of a second for each year played.

## What's proved
`stet prove --thorough` proves these of every game. The proofs take the tables of needs, pulls,
places and links as given, assume that memory doesn't run out, and stop short of the screen and the
disk.

- **Her days.** Leaving things, their cues, what surfaces and how the links change overnight all
  follow the rules above. No link is ever removed, and stronger links never wake fewer memories.
- **Tracing.** Every memory that surfaced has a chain that goes back to things she noticed, with the
  real numbers and no step missing or needless. An earlier day is worked out just as she lived it.
- **The memoir.** An evening adds just the moments that surfaced that day and hadn't been told. A
  page with no new story ends with the line about that day's strongest name or room, if one surfaced.
- **Finishing.** From any game, every story can be reached within twenty more days.
- **The notebook.** What it says of each story is true, and the day that "As planned" works out is
  the one that she then lives.
- **Advice.** There's advice until the book is done, and no plan brings more stories today. If you
  take it every morning, a new story comes by the promised day, which is at most twenty days off.
- **Saving.** The check before a save never passes a file with a day or a story that would be lost,
  and no read of a file goes past the size limit.

Each time a file is opened, the game checks that it could have been played, and refuses it if not.
That check is proved to pass every such game, and no other.

## What's only tested
`stet test --thorough --scripts` tests the rest.

- **The screen and the keys.** The tests check that each key makes the right move, that the numbers
  and pages are drawn as they were worked out, and that the notebook fits 80 by 24 and gives nothing
  away. Opening the notebook or a look back is proved to leave your game as it was, but what the keys
  there do to it and to its file is only tested.
- **The words.** Tests cover the wording of each page, that it reads the same weeks later or after a
  restart, and that dusk's counts of links match the next morning.
- **The pace of advice.** It tends the links when no story can come, and finishes a new game within
  sixteen days.
- **The disk.** Saves are tested through failing disks, power cuts and two copies on one file. So are
  q's question, saving within half a second and before Ctrl-Z, the refusal of folders, pipes and huge
  files, and opening a save from the first release.
- **Speed.** After a year of play, a page, the notebook and its advice each open within half a second.

If you're going to change the game, start with AGENTS.md, and find its other rules in NOTES.md.
