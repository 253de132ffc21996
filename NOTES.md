# Notes

## Open questions
- **Does "each once" mean once on a page, or once in the whole memoir?** The stricter reading is
  built: a moment is written on the first evening after it surfaces, and never again. So that she
  still writes every evening, each page has a line or two about the day itself, which tell no memory.

## Rules that must always hold
1. A memory surfaces only when its cues and the linked memories that are already awake give it
   enough strength, and it always surfaces when they do.
2. I can trace any memory that surfaced back to things she noticed, and the numbers that I'm shown
   are the ones that woke it.
3. An evening's page tells only moments that she recalled that day, and no moment is told twice.
4. Links that are used together grow stronger, and neglected ones grow faint.
5. Nothing is ever erased: no memory, no link, and no story that she has written.
6. However badly or long I've played, every missing story can still be reached.
