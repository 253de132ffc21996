# Reviews

## 2027-01-08, after "A line about what was on her mind"
No bug found.

### What I tried
All of it was in the built program, on a terminal.
- The ticket's five cases of what she writes, and that reading and looking back leave a file the same.
- Sixteen games of 60 days, mixing random plans, idle days and advice, against a separate model of
  the rules. Pages (that evening and later), sums, chains, links, dusk's counts, "As planned" and
  looking back all matched, and so did the notebook on 55 mornings, against a search of the plans.
  Every promise was kept. Some days were ended in mid-replay by q, Ctrl-C, SIGHUP, SIGTERM or SIGKILL.
- A save cut at every length, and with a bit flipped in each byte: all were refused. Links, odd and
  long names, pipes, devices, two copies at once, and a file deleted, replaced or moved during play.
- About 14,000 random keys with resizes, a small window, Ctrl-Z, and a closed terminal.
- Long games. Turning one of the last pages took about 55 ms after a year, and 150 ms after five.

### For the owner to decide
1. **Passing over old stories comes up often** (the open question in NOTES.md). Leave the chalk in
   the kitchen on days 1 and 2. On day 2 Register surfaces with 74 and Tom with 72, and she writes
   about Tom. A story was the strongest on 178 of the 394 evenings that had this line. I think that
   it's the right reading of "each once", but it isn't the ticket's plain "the strongest".
2. **Two copies on the same morning overwrite each other's plan, with no warning.** Open one file
   twice, leave the chalk in the first copy, then the orange in the second, and quit both. The file
   has only the orange. No day or story is lost.
3. **The memoir turns only a page at a time, from its end,** and later pages are slower. Going back
   to day 1 took 7 s after a year and 140 s after five, with all the keys typed ahead. The notebook
   does open a story's page directly.
4. **A file is read whole before it's refused.** Naming a 2 GB file by mistake took 7 s to say that
   it isn't a saved game. It was left as it was.

Deleting the file, or putting an older save in its place, and then pressing q loses the later days
unasked. NOTES.md has that as settled.
