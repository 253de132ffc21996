# Reviews
The owner has settled all six points below. The huge file, Ctrl-Z and q are fixed, and the other
three stay as they are.

## 2027-01-08, after "A line about what was on her mind"
No bug found.

### What I tried
All of it was in the built program, on a terminal.
- The ticket's five cases of what she writes, and that reading and looking back leave a file the same.
- Sixteen games of 60 days, mixing random plans, idle days and advice, against a separate model of
  the rules. Pages (that evening and later), sums, chains, links, dusk's counts, "As planned" and
  looking back all matched, and so did the notebook on 55 mornings, against a search of the plans.
  Every promise was kept. Some days were ended in mid-replay by q, Ctrl-C, SIGHUP, SIGTERM or SIGKILL.
- A save cut at every length, and with a bit flipped in each byte: all were refused. Links, odd and
  long names, pipes, devices, two copies at once, and a file deleted, replaced or moved during play.
- About 14,000 random keys with resizes, a small window, Ctrl-Z, and a closed terminal.
- Long games. Turning one of the last pages took about 55 ms after a year, and 150 ms after five.

### For the owner to decide
1. **Passing over old stories comes up often** (the open question in NOTES.md). Leave the chalk in
   the kitchen on days 1 and 2. On day 2 Register surfaces with 74 and Tom with 72, and she writes
   about Tom. A story was the strongest on 178 of the 394 evenings that had this line. I think that
   it's the right reading of "each once", but it isn't the ticket's plain "the strongest".
2. **Two copies on the same morning overwrite each other's plan, with no warning.** Open one file
   twice, leave the chalk in the first copy, then the orange in the second, and quit both. The file
   has only the orange. No day or story is lost.
3. **The memoir turns only a page at a time, from its end,** and later pages are slower. Going back
   to day 1 took 7 s after a year and 140 s after five, with all the keys typed ahead. The notebook
   does open a story's page directly.
4. **A file is read whole before it's refused.** Naming a 2 GB file by mistake took 7 s to say that
   it isn't a saved game. It was left as it was.

Deleting the file, or putting an older save in its place, and then pressing q loses the later days
unasked. NOTES.md has that as settled.

## 2027-01-08, a second look, where the first didn't
No bug found. The four points above are still for the owner.

### What I tried
All of it was in the built program, on a terminal.
- Saves written by five earlier builds, from the first release on: fifteen games of 30 days. Each
  opened on the same morning. Every page read as it had in the old build but for the new line, no
  evening with a story changed, and reading left the file the same.
- A read-only or unreadable file, a folder that can't be written, listed or entered, and a save that
  runs out of room part-way. Each was refused, warned of or saved, and no file was damaged. Once there
  was room again, the day was saved with q's question still open. A private file stayed private.
- That a plan is saved within half a second from each morning screen, in a small window and under a
  held key, and at q, Ctrl-C, SIGINT, SIGHUP and SIGTERM.
- 24 runs of 70 keys, typed one by one and then all at once: the same screen and the same file.
- Scrolling at 80 by 24: a chain of 21 steps, and a page of three stories, turned to and from. A day
  of 26 memories watched to its end, with the memoir, looking back and the help opened part-way.
- The notebook and advice after a year's rest, with 7 to 11 stories told, on each weekday: 60 ms at most.
- Odd arguments, redirected or closed input and output, other values of TERM and LANG, NO_COLOR, and
  windows from 0 by 0 to 1,000 columns or rows.

### For the owner to decide
Both are about the half second before a plan is saved, and neither can lose a day or a story.
1. **Ctrl-Z doesn't save first.** Leave the chalk and press Ctrl-Z at once. The file lacks the chalk
   for as long as the game is suspended, though NOTES.md says "within half a second". It's saved on
   `fg`, or when the terminal closes, so only a kill or a power cut would lose it.
2. **A read-only save opens with no warning,** which comes only once a save has failed. Leave the
   chalk and press q at once, and q doesn't ask. The program says that it can't save, and exits with 1.
