# Notes

## Open questions
None.

## Rules that must always hold
1. A memory surfaces only when its cues and the linked memories that are already awake give it
   enough strength, and it always surfaces when they do.
2. I can trace any memory that surfaced on any day back to things she noticed, and the numbers that
   I'm shown are the ones that woke it that day.
3. An evening's page tells only moments that she recalled that day, and no moment is told twice in
   the whole memoir.
4. Links that are used together grow stronger, and neglected ones grow faint.
5. Nothing is ever erased: no memory, no link, and no story that she has written.
6. However badly or long I've played, every missing story can still be reached.
7. What dusk says will grow and fade is what has grown and faded by morning. A link that stays as
   it is counts as neither.
8. Looking back never changes my game or its file.
9. The notebook tells the truth: "could come" is neither wrongly said nor missed, and "As planned"
   is just what that plan then does.
10. If I take the advice every morning, a new story has come by the promised day.
11. The notebook never changes my game or its file, except that taking advice changes today's plan.
12. The line about what was on her mind is about a memory that really surfaced on that page's day.
13. A page reads the same whenever I turn to it: that evening, weeks later or after a restart.
14. Once a day has been played, q never loses a change without asking first.
15. A file that isn't a saved game is refused in one line and left as it is, however large it is.
16. A change that can be saved reaches the file within half a second, even if I suspend the game.

## Other rules
- A link counts as used if both of its ends surfaced that day, whichever woke the other.
- If several memories have enough strength at once, the one with the most to spare surfaces first.
- There's no chance in the game: the same plans always give the same days.
- Her places follow a fixed week, and each morning starts with nothing left out.
- The game goes on after the last story, and there's no way to lose.
- A day is settled when it begins, so quitting during its replay keeps it, and its page.
- A moment is written on the first evening after it surfaces. So that she still writes every evening,
  each page has a line or two about the day itself, which tell no moment.
- On an evening with no new story she writes "My mind kept going back to", a memory's full name and
  its thought. A room's "The" becomes "the". It's the name or room with the greatest sum as it
  surfaced, and of equals the first to surface. The same one may come up on many evenings. It's
  never a story.
- That line takes the place of the day's stock line, which stays if she has nothing to write about.
  Once the book is done, it follows "The book is done…". Pages from old saves have it too. It's no
  story, so it turns up no keepsake, and counts neither at the top nor in the notebook.
- Turning a page takes under half a second, even after a year.
- A day's page is in the memoir from dusk, and only a day that has a page can be looked back at.
- Looking back shows that day's dusk: its name, the things left, the classroom, the stories told and
  the keepsakes found by then, and the links before that night. All that surfaced is lit, and the
  chain to the chosen memory glows. It says "That day" in place of "Today".
- Nothing can be left, and no day begun, while looking back. g or Esc returns to the same page, and
  the plan, the thing in hand, the place in the garden and any day being watched are as they were.
- Looking back starts from the memoir (m). From the page that she has just written, Esc already
  leads to that day's garden.
- The notebook opens only while I'm planning, and "As planned" shows only on a morning's walk.
  Neither gives a missing story's title or words, or names a keepsake that hasn't turned up.
- A story in the notebook has the first of these that's true: told, waits for the story that turns
  up its keepsake, could come today, could come on one of the next six days, out of reach for now.
  A later day is judged as if nothing were left until then, with today's basket. Today's plan makes
  no difference.
- Going back from a page or a place in the garden that the notebook opened returns to the notebook.
- Advice depends on the past days alone. It brings as many stories today as any plan could, or else
  tends the links and promises a day: at most twenty days off, and no later than the soonest "could
  come". While it's taken, that day never moves later until a story has come.
- From a new game, advice alone finishes the book within sixteen days. With all twelve told, it says
  that the book is done, and Enter there does nothing.
- The notebook and its advice fit 80 by 24, and open within half a second however long the game.
- A game is saved only to a file that the player names. Without one, Ctrl-C or a closed terminal
  loses it unasked.
- A file that's deleted or replaced after the last save is taken as meant, and q doesn't ask.
- A day is saved as it begins, and any other change within half a second. If that fails, play goes
  on with a warning. It fails if another copy takes more than a moment over its own save.
- A copy of the game won't save over days that another copy has saved, or over any other file.
- Whatever isn't an ordinary file, or a link to one, is refused at once: one line says why, the exit
  status is 1, and nothing is written. A missing file starts a new game.
- A file that's over the size limit is refused within half a second, and its size makes no difference
  to the memory used. A game that outgrew the limit wouldn't be saved, since it couldn't be opened.
- A file that holds a game which couldn't have been played is refused, and left as it is.
- q tries to save first. Once a day has been played, it asks if that fails or there's no file, and
  says why. Ctrl-C doesn't ask.
- Ctrl-Z saves first. If that fails it still suspends without asking, and the warning shows after fg.
- A read-only file opens with no warning, which comes only once a change can't be saved.
