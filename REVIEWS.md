# Reviews

## 8 January 2027, of 83bf568

I read the code, and tried the released page in Chromium.

- About 4,900 drawn dossiers of three to seven clips, with temporary clips and many ties, against a
  separate search of every dating. No range, certain holder, "away from", contradiction, citation, town or
  lender was false. Seven times a certain holder was only called possible, which Limits allows.
- Odd names, 22 ways to type a date, the years 1000 and 2999, a file opened twice or cut short, a double
  click, keys behind a form, two tabs on one source, full and damaged storage, and a six-page printout.
  Nothing went wrong.
- Dossiers of 40 to 196 clips, with and without a mistake in an early source.

### Bugs

**1. One mistyped year in an early source freezes the page for minutes, and again at every reload.**

*Input.* Source 1 says that the painting was made in 1649. There are 28 owners (n = 0 to 27), each with
three loans (k = 0 to 2) and a place for each loan. None is temporary. Each loan has one source, which says
that it began in May and ended in July of 1650 + 12n + 4k, and fell within its owner and its place. That's
196 clips and 85 sources, and it opens in a second. Edit source 1 to say 1949, and save.

*Right answer.* The contradiction, within seconds. README.md gives four for 196 clips, and up to one for 84.
With the same source filed last, the same edit takes 1.8 s and shows one contradiction.

*What it did.* The page froze for 266 s, and then showed 75 contradictions. The typo is saved, so a reload
took another 259 s, with no way to reach the source or any other painting meanwhile. Smaller lots stall too:

| Dossier, with the making as source 1 | Typo | Save | Reload | Contradictions |
|-|-|-|-|-|
| `well_travelled` in large.tests, without its rumor: 84 clips, 37 sources | 1949 for 1649 | 7 s | 9 s | 30 |
| The same with loans ten years apart, and ten more records of each owner: 157 sources | 1949 for 1649 | 23 s | 24 s | 130 |
| `often_away`, with an inventory every year: 40 clips, 211 sources | 1999 for 1799 | 10 s | 10 s | 209 |

**2. A line can lose its "from the above" when only its own sources are on.** This one is minor.

*Input.* Five purchasers, with no dates. Source 1 says that Ann was directly followed by Ben, Cy by Di, and
Di by Ed. Source 2 says that Ann came before Cy. The draft has "Ben, purchased from the above at an unknown
date. [1]". Switch source 2 off.

*Right answer.* Ben still purchases from Ann. README.md says that with the uncited sources off, "the page
would still give its dates and any 'from the above'".

*What it did.* Ann and Ben move to "Other owners", as "Ann, purchased at an unknown date. [1]" and "Ben,
purchased at an unknown date. [1]". Nothing in the draft says that one sold to the other, though source 1
does. A dated sale goes the same way: with Ben's purchase from Ann in 1938, and only "Cy came before Di" and
"Di came before Ed" besides, the three undated owners are the history, and the 1938 handover isn't stated.

### For the owner to decide

Each was seen, and may be as you want it.

- **A victim of a seizure is printed as the lender.** Ernst Lindauer owns the painting from 1930 to 1950,
  the Gestapo seizes it from 1938 to 1945, and it's exhibited in 1941. The line is "Kunsthaus, Vienna,
  borrowed in May 1941; until July 1941; lent by Ernst Lindauer. [1, 3]". The ticket asks for the owner "even
  if another keeper sent it on", but in a catalogue this says that he still had control of it.
- **An exhibition whose town isn't known gets the home town.** A blank "Where it was" means that the painting
  stayed, so the page prints "Academy, Kent" and calls Kent certain. The form has no way to say "not known".
  The other way round, one undated temporary place took Kent out of that line, with no word of why.
- **A contradiction names one of several sources that agree.** If sources 1, 2 and 3 say that Ann began in
  1900, and 4 says 1910, only 3 and 4 are named or marked. It reads as one against one.
- **One unreadable dossier hides all the others.** The saved text can be downloaded, but "Open a dossier"
  refuses the browser's saved text even once it's mended, so the paintings have to be cut out of it by hand.
- **A killed browser loses recent edits without warning**, as Limits says. An edit made a second before was gone.
- **A chain of 84 owners that's dated only at its ends takes 31 s to draft**, as Limits says, and the page is
  frozen meanwhile.
