# Reviews

## 8 January 2027, of 83bf568

I read the code, and tried the released page in Chromium.

- About 4,900 drawn dossiers of three to seven clips, with temporary clips and many ties, against a
  separate search of every dating. No range, certain holder, "away from", contradiction, citation, town or
  lender was false. Seven times a certain holder was only called possible, which Limits allows.
- Odd names, 22 ways to type a date, the years 1000 and 2999, a file opened twice or cut short, a double
  click, keys behind a form, two tabs on one source, full and damaged storage, and a six-page printout.
  Nothing went wrong.
- Dossiers of 40 to 196 clips, with and without a mistake in an early source.

### Bugs

**1. One mistyped year in an early source freezes the page for minutes, and again at every reload.**

*Input.* Source 1 says that the painting was made in 1649. There are 28 owners (n = 0 to 27), each with
three loans (k = 0 to 2) and a place for each loan. None is temporary. Each loan has one source, which says
that it began in May and ended in July of 1650 + 12n + 4k, and fell within its owner and its place. That's
196 clips and 85 sources, and it opens in a second. Edit source 1 to say 1949, and save.

*Right answer.* The contradiction, within seconds. README.md gives four for 196 clips, and up to one for 84.
With the same source filed last, the same edit takes 1.8 s and shows one contradiction.

*What it did.* The page froze for 266 s, and then showed 75 contradictions. The typo is saved, so a reload
took another 259 s, with no way to reach the source or any other painting meanwhile. Smaller lots stall too:

| Dossier, with the making as source 1 | Typo | Save | Reload | Contradictions |
|-|-|-|-|-|
| `well_travelled` in large.tests, without its rumor: 84 clips, 37 sources | 1949 for 1649 | 7 s | 9 s | 30 |
| The same with loans ten years apart, and ten more records of each owner: 157 sources | 1949 for 1649 | 23 s | 24 s | 130 |
| `often_away`, with an inventory every year: 40 clips, 211 sources | 1999 for 1799 | 10 s | 10 s | 209 |

**2. A line can lose its "from the above" when only its own sources are on.** This one is minor.

*Input.* Five purchasers, with no dates. Source 1 says that Ann was directly followed by Ben, Cy by Di, and
Di by Ed. Source 2 says that Ann came before Cy. The draft has "Ben, purchased from the above at an unknown
date. [1]". Switch source 2 off.

*Right answer.* Ben still purchases from Ann. README.md says that with the uncited sources off, "the page
would still give its dates and any 'from the above'".

*What it did.* Ann and Ben move to "Other owners", as "Ann, purchased at an unknown date. [1]" and "Ben,
purchased at an unknown date. [1]". Nothing in the draft says that one sold to the other, though source 1
does. A dated sale goes the same way: with Ben's purchase from Ann in 1938, and only "Cy came before Di" and
"Di came before Ed" besides, the three undated owners are the history, and the 1938 handover isn't stated.

### For the owner to decide

Each was seen, and may be as you want it.

- **A victim of a seizure is printed as the lender.** Ernst Lindauer owns the painting from 1930 to 1950,
  the Gestapo seizes it from 1938 to 1945, and it's exhibited in 1941. The line is "Kunsthaus, Vienna,
  borrowed in May 1941; until July 1941; lent by Ernst Lindauer. [1, 3]". The ticket asks for the owner "even
  if another keeper sent it on", but in a catalogue this says that he still had control of it.
- **An exhibition whose town isn't known gets the home town.** A blank "Where it was" means that the painting
  stayed, so the page prints "Academy, Kent" and calls Kent certain. The form has no way to say "not known".
  The other way round, one undated temporary place took Kent out of that line, with no word of why.
- **A contradiction names one of several sources that agree.** If sources 1, 2 and 3 say that Ann began in
  1900, and 4 says 1910, only 3 and 4 are named or marked. It reads as one against one.
- **One unreadable dossier hides all the others.** The saved text can be downloaded, but "Open a dossier"
  refuses the browser's saved text even once it's mended, so the paintings have to be cut out of it by hand.
- **A killed browser loses recent edits without warning**, as Limits says. An edit made a second before was gone.
- **A chain of 84 owners that's dated only at its ends takes 31 s to draft**, as Limits says, and the page is
  frozen meanwhile.

## 8 January 2027, of 9677fbf

This is a second look at the same code, where the first didn't look. I tried the released page in Chromium.

- The timeline, on 1,550 dossiers that were drawn from a known history. On 25,000 days, the bars, the marked
  gaps and the printed gaps agreed with the playhead. For 2,600 limits, the sources that the inspector names
  gave the same limit by themselves. In 13, one of them could be spared, which README.md allows.
- About 10,000 drafts of dossiers of up to 60 or so clips, some with half the sources off or with a random
  link added. None panicked, or took a second. Nor did 84 clips in an open order take more than 1.4 s to load.
- 6,400 random clicks, drags and entries, in runs of 120. Each run was undone, redone and reloaded exactly.
- The list of sources in a clip's form, removing facts from the middle of a source, one source with 256 facts
  (5 s to open its form), a phone's width, printing in dark mode, and blocked storage. Nothing went wrong.
- A second tab at work while the first is asleep, has gone to another page, or is busy. The last loses work.

### Bugs

**1. A click in a busy tab erases what another tab saves meanwhile, even in other paintings.**

*Input.* Have two paintings, Slow and Other, each open in its own tab. Slow is the chain that Limits
describes: 84 owners, with a source for each direct handover, one that says the first began in 1650, and one
that records the last in 2000.

1. In Slow's tab, edit the painting's artist and save. Click "Provenance", which keeps the tab busy for about
   half a minute. Two seconds in, click Undo.
2. Switch to Other's tab. Add the source "Bill of sale", and then start a new painting, "Third". Both are
   shown, and both are in the browser's storage, 13 s after the click on "Provenance".
3. Wait for Slow's tab to finish.

*Right answer.* Slow's artist is as it was, and Other keeps its source, and Third is still there. The Undo was
for another painting, and came before either was entered. README.md says that work is saved in the browser,
and names only a killed browser as a way to lose it.

*What it did.* The source and the whole of Third were gone, from both tabs and after a reload. The second tab
jumped from Third to another painting. There was no warning, Undo was disabled, and the storage had no copy of
either. That happened in five runs of five, and nothing was lost in a run without the click on Undo.

A shorter stall will do, if the other tab saves during it. It happened in three runs of three with the first
review's 84 clips and 37 sources: save 1949 for 1649, and click Undo while the page is frozen.

### For the owner to decide

Each was seen, and may be as you want it.

- **Two loans in one year put the list out of order.** Salon and Academy each began and ended in 1895, Tate in
  1930 and Louvre in 1951, and none is temporary. "Loans and other custody" reads Salon, Tate, Louvre, Academy,
  with nothing to say why an 1895 loan is last. README.md promises an order only for temporary keepers.
- **A new clip's dates can go into a source that's switched off.** "According to" offers the example's
  Harcourt House inventory with no sign that it's off. The form saves, and the new clip's record limits nothing.
- **"Or one that isn't recorded" can be out of sight.** With five possible owners in 1941, three of them
  dealers with long names, the playhead's box shows only names on a laptop until it's scrolled.
- **Undo stops after 1,000 steps**, where README.md says that it goes back until a reload.
