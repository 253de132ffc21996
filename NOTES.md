# Notes

## Rules that must always hold
1. A memory surfaces only when its cues and the linked memories that are already awake give it
   enough strength, and it always surfaces when they do.
2. I can trace any memory that surfaced on any day back to things she noticed, and the numbers that
   I'm shown are the ones that woke it that day.
3. An evening's page tells only moments that she recalled that day, and no moment is told twice in
   the whole memoir.
4. Links that are used together grow stronger, and neglected ones grow faint.
5. Nothing is ever erased: no memory, no link, and no story that she has written.
6. However badly or long I've played, every missing story can still be reached.
7. What dusk says will grow and fade is what has grown and faded by morning. A link that stays as
   it is counts as neither.
8. Looking back never changes my game or its file. I return to the same page, with the plan, the
   thing in hand, the place in the garden and any day being watched as they were.
9. The notebook tells the truth: "could come" is neither wrongly said nor missed, and "As planned"
   is just what that plan then does.
10. If I take the advice every morning, a new story has come by the promised day.
11. The notebook never changes my game or its file, except that taking advice changes today's plan.
12. The line about what was on her mind is about a memory that really surfaced on that page's day.
    It's the name or room with the greatest sum as it surfaced, and of equals the first, however
    often that one has come up before. It's never about a story, and never counts as one. It ends
    a page that has no new story, and reads "My mind kept going back to", the memory's full name and
    its thought, where a room's "The" becomes "the".
13. A page reads the same whenever I turn to it: that evening, weeks later or after a restart.
14. Once a day has been played, q never loses a change without asking first. It tries to save, and
    if that fails or there's no file, it asks and says why. A file that's deleted or replaced after
    the last save is taken as meant.
15. A file that isn't a saved game is refused in one line, with exit status 1, and left as it is.
    That includes a game which couldn't have been played. Whatever is over the size limit, or isn't
    an ordinary file or a link to one, is refused within half a second, and its size makes no
    difference to the memory used.
16. A change that can be saved reaches the file within half a second, even if I suspend the game.

## Other rules

### Her days
- If several memories have enough strength at once, the one with the most to spare surfaces first.
- There's no chance in the game: the same plans always give the same days.
- Her places follow a fixed week, and each morning starts with nothing left out.
- The game goes on after the last story, and there's no way to lose.
- A day is settled and saved as it begins, so quitting during its replay keeps it, and its page.

### The memoir
- A moment is written on the first evening after it surfaces. So that she still writes every evening,
  each page has a line or two about the day itself, which tell no moment.
- If she has no new story and no name or room surfaced, the page ends with a stock line. After the
  last story there's no stock line, and every page says "The book is done…" after its opening.
- A day's page is in the memoir from dusk, and only a day that has a page can be looked back at.
- Looking back shows that day's dusk: its name, the things left, the classroom, the stories told and
  the keepsakes found by then, and the links before that night. All that surfaced is lit, and the
  chain to the chosen memory glows. It says "That day" in place of "Today".

### The notebook
- Neither the notebook nor "As planned" gives a missing story's title or words, or names a keepsake
  that hasn't turned up.
- A story in the notebook has the first of these that's true: told, waits for the story that turns
  up its keepsake, could come today, could come on one of the next six days, out of reach for now.
- Going back from a page or a place in the garden that the notebook opened returns to the notebook.
- The notebook and its advice depend on the past days alone, so today's plan makes no difference.
- Advice tends the links if no story can come today. Its promised day is no later than the soonest
  "could come", and while it's taken, that day never moves later until a story has come. With all
  twelve told, it says that the book is done, and Enter there does nothing.
- The notebook and its advice open within half a second, however long the game.

### Saving
- If a save fails, play goes on with a warning. It fails if another copy takes more than a moment
  over its own save. A file that can't be written brings no warning until there's a change to save.
- Ctrl-C and Ctrl-Z never ask, even if the game can't be saved. After Ctrl-Z, the warning shows on fg.
- A copy of the game won't save over days that another copy has saved, or over any other file.
- A game that outgrew the size limit wouldn't be saved, since it couldn't be opened.
