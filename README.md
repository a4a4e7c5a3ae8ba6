# Painting Custody Timeline

This page helps a researcher work out who had a painting, and when, from evidence that gives only some of
the dates. You lay the painting's history on a timeline with three tracks, for its owners, its keepers and
its places.

- A **clip** is one unbroken spell with one owner, with one keeper or in one place. It has no dates of its
  own. Its edges start out open, and tighten as you attach evidence.
- A **source** is a document, such as a catalogue or a will, with the facts that you take from it. A fact
  dates a clip, or links it to another.
- A **provenance** is the history of ownership that a sale catalogue prints. The page drafts one from your
  sources, cites them, and states the gaps.

A painting's clips and sources make up its **dossier**. There's no server. Your work is saved in the browser,
and a dossier can be downloaded and opened elsewhere.

## Starting it

The page is written in Stet, whose pages are experimental, and it has been tried only in Chromium. With Node
22.15 or later, run this in the project's folder, and open http://127.0.0.1:8080.

    stet run --watch

The page opens with an invented example, which you can explore. To draft a provenance of your own:

1. Open **Paintings** and choose **New painting…**. Enter the title `Pears`, and save.
2. Press the **+** beside **Ownership**. Enter the name `Ann`, put `4 May 1895` under **Recorded** and
   `Catalogue` under **According to**, and save.
3. Press that **+** again, and enter the name `Bea`. Under **How they came to have it** choose Purchase, and
   under **Directly follows** choose Ann. Put `9 June 1921` under **Recorded** and `Will` under **According
   to**, and save.
4. Type `1910` as the playhead's date, above the timeline, and press Enter. The owner is possibly "Ann or
   Bea", since no source dates the sale.
5. Click **Provenance** to see the draft, which you can copy or print:

```
Provenance
[Gap: no earlier owner is established. Others may have owned it up to 4 May 1895.] [1]
Ann, acquired by 4 May 1895. [1, 2]
Bea, purchased from the above between 4 May 1895 and 9 June 1921; until at least 9 June 1921. [1, 2]
[No later owner is established. Others may have owned it from 9 June 1921 on. This overlaps 1933–1945.] [2]

Sources
[1] Catalogue
[2] Will
```

From here, **Add evidence** lets a source date a clip ("May 1912", "1910 to 1914", "before 1921"), link it to
another ("was directly followed by", "came before", "fell within"), or say that it "began with the making".
You can also lay a clip by dragging beside a track's title. Click a clip to see the sources behind each of its
limits, and switch a source off to see what rests on it.

## What's proved, and what's only tested

A *dating* gives an exact time to the making of the painting, and to each clip's start and end. It's
*allowed* if it fits every source in use, as [the page reads them](#how-evidence-is-read). Six rules are proved
for every dossier, and [a later section](#the-proofs-in-detail) says exactly how far.

- A holder is called certain only when every allowed dating agrees.
- Removing evidence never narrows a date range.
- A contradiction is shown just when no dating fits, and it names sources that can't all be right.
- A loan is never listed among the owners.
- Any day on which the painting may have had no recorded owner is within a printed gap.
- A loan's town and lender fit the evidence, and the sources picked for a line are enough to give its dates.

The proofs show that an answer is right, and not that it comes, or how soon. It's only tested that the page
says as much as it could, such as calling a holder certain whenever that's so. Reading dates, the sources
given for a limit, the buttons and forms, showing the answers, saving, Undo and files are only tested too.

## The rules in detail

The brief leaves these open, so they're choices. [meaning.stet](site/src/rules/meaning.stet) says exactly
what each kind of fact means.

### How evidence is read

- The page takes three things for granted: a clip is one unbroken spell, none begins before the painting was
  made, and there's one owner, one keeper and one place at a time. So joint owners share a clip, and someone
  who had the painting twice needs two, unless it was only away on a temporary clip.
- Order comes only from evidence.
- A clip on any track can begin with the making. It begins at that very moment, so a limit on either is a
  limit on both. The playhead suggests no unrecorded holder before such a clip.
- Any part of a day counts, so both the seller and the buyer are certain on the day of a sale.
- "Before 1921" and "after 1921" both include 1921, and "c. 1912" is five years either side. Years run from
  1000 to 2999, in the Gregorian calendar. A date with two readings, such as 3/4/1912, is refused.
- A loan *can* tighten an owner's dates, if a source says who lent the painting. It can also date the making,
  if the loan or an owner began with that. A painting that was on loan in 1925 had been made by then, so an
  owner who began with the making had it by 1925.

### Contradictions

- While sources contradict each other, no ranges, holders or provenance are shown. To show any, the page
  would have to pick a side.
- A contradiction names enough sources to show it, and not every source that takes a side. If three give one
  date and a fourth gives another, it names the fourth and one or two of the three.
- No fact is named more than twice, so a mistyped year isn't listed against everything that it clashes with.
- A separate mistake is shown too. Any contradiction that isn't shown rests on a fact that's already named,
  and may appear once that's settled.

### Temporary clips

Mark a keeper's or a place's clip as temporary if the painting came home from it, as from an exhibition. You
can mark it when it's laid or later, and unmark it again. The mark needs no source, and an owner's clip can't
have it. The other keepers and places are *homes*.

- A temporary clip may overlap any homes. Two temporary clips on one track can't overlap, and nor can two
  homes.
- The painting is *away* from every home on that track on the days between a temporary clip's first day and
  its last. On those two days, both count. Temporary clips that hand over directly make one tour, with no
  homecoming between them. An absence that nobody entered counts as time at home.
- A home holds the painting on the days of its spell when it isn't away. Its bar is drawn as possible where
  the painting may be away, and is broken where it surely is. If the spell surely includes such a day, the
  playhead says "away from" that home.
- A home that "is recorded" really had the painting. So no one temporary clip on its track can have begun
  before the record's first day and ended after its last. All other facts about a home speak of its whole
  spell, absences included.
- That rule takes one clip at a time, so a record doesn't rule out a tour that changes hands within its
  dates. If the evidence allows such a tour, the home is only possible, even on the day of its record.
- No gap is marked, and no unrecorded holder suggested, on days that either sort of clip surely covers. A
  gap's dates still take in the day on which a home may have ended or begun.
- The form for a new temporary keeper also asks where it was. A name there lays a temporary place, which
  began and ended together with the keeper, according to the same source. From then on they're two clips,
  each with its own mark.

### The provenance

- It states a gap wherever no direct transfer is documented, and flags any that overlaps 1933–1945.
- No gap is printed before an owner who begins with the making, whether a source says so or it follows from
  links. An artist can sell a painting and get it back, so there's otherwise a gap before the artist too,
  unless the making and the start of that ownership are dated to the same day.
- An artist who's known to come after any other clip of ownership "acquired" the painting. Any other artist
  "first owned" it.
- An owner who can't be placed is listed apart, under "Other owners", in the order laid and with no gaps.
  Those who hand over directly stand together there, where the first of them would, and read and cite as
  under "Provenance".
- Temporary loans are listed under "Exhibited". Other keepers are under "Loans and other custody", with the
  temporary ones last, and plain possession is left out.
- Keepers of either sort are printed in the order of the evidence, and where that's open, by the latest that
  each can have begun. Ties go in the order laid.
- A line cites the sources in use that mention its clip, and enough others that, with the rest switched off,
  the page would still give its dates and any "from the above". A gap cites the sources of its dates. None of
  the added sources can be spared, and where several would do, one dossier always gets the same ones.

### A loan's line

Every loan's line, under either heading, gives its town and its lender:

> Northgate Gallery, London, borrowed on 4 May 1895; until 27 July 1895; lent by Sir Edmund Harcourt. [2]

- The lender is the owner who had the painting on every day of the loan, even if another keeper sent it on.
  "Lent by" doesn't show that they agreed to the loan, since the evidence can't.
- So the lender is named only if each seizure, temporary or not, is known either to have begun after the loan
  ended, or to have begun before that ownership began and ended before the loan began. The same moment counts
  as before and as after. This withholds the lender even from an owner who got the painting back within one
  ownership, and an undated seizure can withhold every lender.
- The town is the place whose stay included all the loan's days, and where the painting was on every day that
  the borrower had it. So a long loan keeps its town though the borrower lends the painting on for a while.
  It loses it if the painting may have left town while it was still with the borrower.
- Either is named only if that's so in every allowed dating. No source has to link it to the loan, since
  dates will do. One undated temporary place can keep every home town out of the draft, until it's dated or
  linked to the keeper who had the painting there.
- If a temporary place and a home both fit, the temporary one is named. If two owners fit, or two places of
  the same sort, neither is. Two temporary places that fit leave no town, even if a home fits too.
- A part with nothing to name is left out. Names are as they were typed, and a lender such as "Agnew & Co."
  gets no second full stop.
- The line also cites enough sources to show that the loan's days fell within that ownership and that stay.
  It adds none to show that the painting stayed in town, or that nobody else fits, or to rule out a seizure.

### Saving, Undo and files

- A form saves only the fields that you changed in it. It refuses to save if another tab has changed one of
  those meanwhile, or the facts of its source.
- Undo goes back up to 1,000 steps. It forgets them when you reload or switch paintings, or another tab
  changes the same one.
- Each painting is saved by itself, so nothing that's done to one can lose work on another.
- A busy tab takes your clicks before it hears what other tabs have saved. If another changed the same
  painting first, that work stands, and the busy tab's change is refused once it has caught up. What was typed
  for that change is lost.
- A deletion is refused too if the painting has changed since the page showed it, or asked about it. After
  either refusal, every tab has a warning that names the painting, until you dismiss it.
- If some of the browser's saved work can't be read, the page opens without it, and a warning offers the saved
  text as a download, exactly as it was. Each such text has its own warning, which stays through edits and
  reloads and isn't printed. Dismissing it deletes the text, so the page asks first.
- A dossier is checked as it's read from a file or from the browser. It's refused if two clips or two sources
  share an id, if an owner is temporary, or if a fact names a missing clip or hands over across tracks. Its
  dates have to be as the page writes them, so "1907 to 1917" and not "c. 1912".
- Work that an earlier version of the page saved under one key still opens, and each painting moves out of it
  when it's next changed. That version can't see a painting that has moved, so reload any tab that still has it.

## Limits

**While an order is open, the page may say less than it could.** To work out a range, it settles the order of
clips two at a time. So a range can be wider than it has to be, and a holder can be called possible who's
really certain or ruled out.

- Say that two owners both acquired the painting in Paris, and both parted with it after 1920. Then it was in
  Paris until at least 1920, whichever came first, and the page doesn't see that.
- It's an open order too while a temporary clip could lie on either side of a home's record. Say that an
  undated exhibition began and ended together with its town, and the household is recorded on some day. Then
  the painting wasn't out of town on that day either, but its home town is only called possible.
- A loan can go without a town or a lender that fits in every order, or get one of two that fit. Of 300,000
  drawn loans, two had a different town than a search of every order gave them, and none a different lender.
- The page takes one at a time the handovers between temporary places within a single day, so it may withhold
  a home town for a tour that couldn't all have happened.

**The browser's storage can lose work.** A browser that's killed can lose the last minute's edits. Two saves
of one painting at the very same moment can't both be kept. The later is refused, and if they fall in the same
millisecond, one is lost with no warning. Which came first goes by the device's clock. A save also needs room
for a second copy of its painting, for a moment.

**Large dossiers are slower.** These are rough times.

| Job | 40 clips | 84 clips | 196 clips |
|-|-|-|-|
| Finding the sources of a clip's limits | | 0.1 s | 1 s |
| Naming a contradiction, wherever the mistake is filed | | 1 s | 4 s |
| Drafting, with 200, 36 and 84 sources | 0.2 s | 0.2 s | 1 s |
| Drafting one chain of owners that's dated only at its ends | 1.5 s | 30 s | |

The provenance is redrafted at each edit while it's showing, and is slowest when every line rests on most of
the sources, as in that chain. With 40 clips of which half are temporary, the slowest draft that was tried took
two thirds of a second, and the playhead keeps up with every frame. Each further mistake adds a search of its
own. That search does try whole orders, and goes back only over the choices that give trouble, so evidence that
was contrived to tangle many open orders together could make it slow.

## The proofs in detail

The proofs are about the functions in site/src/rules, with temporary clips or without. They take on trust a
few helpers, which are only tested: counting days (and so which days are 1933–1945), putting dates into words,
the word for each kind of clip, and the marks that cite sources. Under each heading, the first paragraph is
proved, along with [the six rules](#whats-proved-and-whats-only-tested).

### Certain holders

The rule covers a solid bar as well as the playhead. A holder who has the painting that day in any allowed dating is
listed, as certain or possible. "Away from", a broken bar and the date ranges are true in every allowed
dating. The playhead rules out an unrecorded holder only if no allowed dating has room for one.

It's only tested that a holder is called certain, ruled out or "away from" whenever that's so, within the
[limits](#limits), by a search of every order of six clips. So is where the timeline marks gaps, and that the
bars agree with the playhead.

### Removing evidence

The rule covers switching off or deleting a source, deleting a clip, and only removing facts in a source's
form. None of those can make a contradiction appear.

It's only tested that no more facts go than you asked for.

### Naming contradictions

The named facts come from sources in use and can't all be true, and just their sources are listed. The bound
on how often a fact is named holds, and the facts that aren't named can all be true together.

It's only tested that each fact is needed for its contradiction, and that contradictions with the same sources
are shown as one.

### Loans and owners

The rule covers both the playhead and the provenance. Every owner and every loan has a line, under the right
heading. An owner can't be directly followed by a loan, and an edit can't move a clip to another track. More
evidence leaves a certain owner certain, unless it's a contradiction.

It's only tested that loans with no link to another track change no owner's dates, except by dating the
making, and that if no clip began with the making, they change no word about the owners. So is the order in
which keepers are printed.

### Gaps and handovers

A gap warns of 1933–1945 just if it overlaps those years. Under "Provenance", each owner is known to come
before the next, and either a gap or "from the above" stands between them. Under "Other owners", a line says
"from the above" just if the owner above is known to hand over to it. Those words are true in every allowed
dating. An owner is listed apart only if the page can't tell whether it came before or after one who is under
"Provenance". The copied text has every line, in order.

It's only tested that no gap is printed where the playhead has none, and that switching a source off doesn't
shrink a gap, leaving aside its first and last days. So are the names in a gap's line, that an owner who
begins with the making comes first with no gap before, and that owners who hand over directly always stand
together, with no "until" for the giver.

### Cited sources

The sources picked for a line or a gap are enough by themselves to give the date ranges that it's written
from, and any "from the above".

It's only tested that the printed line has those dates and those sources, in ascending order, and that each
number is the right one under "Sources". So is the rule that a line cites only sources in use, all that
mention its clip, and no added one that could be spared.

### Towns and lenders

Only a loan is given a town or a lender. In every allowed dating, the lender owned the painting on every day
of the loan, and it was neither under seizure during the loan nor seized from them before it. The stay in the
town included those days, and the painting was there whenever the borrower had it. The cited sources alone
show that the loan's days fell within both. A temporary place is preferred to a home, and if the page finds
two of the same sort that fit, it picks neither. The town follows the borrower's name, and the lender ends the
sentence.

It's only tested that a town or a lender is named whenever it should be, and that the page finds every other
that fits, within the [limits](#limits), on nine clips, or six with seizures. So is the rule that a line with
no lender doesn't say "lent by".

## The code

    stet test               # runs the tests
    stet test --scripts     # also runs test/typo.mjs, which times contradictions in the built page
    stet prove              # proves the claims
    stet release            # writes the site to site/dist

slow/busy_tab.mjs tries a tab that's really busy, in Chromium. It takes minutes, so run it by hand, after
`stet build`.

site/src/rules has plain functions, with no vars or views.

- `limits` turns facts into limits between points in time, `network` passes them along, and `ordering` checks
  that some dating fits. `chronology`, `absences`, `holders` and `chain` read the answers. `removal` has the
  proof that ranges never narrow.
- `disagreement` asks whether facts disagree, with quick help from `glance`. `blame` uses it to name
  contradictions, and `grounds` to find the sources of a limit.
- `provenance` chooses a draft's sections and their order, `entries` writes each line, and `plain_text` prints
  them. `line` says what a line has to mean. `citations` finds its sources, `loans` a loan's town and lender,
  and `out_of_town` whether the painting may have left town meanwhile.
- `shading` and `marked_gaps` say what the timeline draws, and `sketch` orders its rows during a contradiction.
- `version` decides which save of a painting stands, and `shelf` has the paintings that have no version yet.

site/src/state has what the page remembers. There `archive` reads and writes the browser's storage, and `desk`
has the open painting and its Undo. site/src/views and site/src/forms draw the page.

Tests stand beside the code that they check. They build dossiers with rules/helpers.tests, draw random ones with
rules/worlds.tests, and drive the page with views/browsing.tests. The files whose names end in search.tests
are slow searches. Like the spec functions, they're kept apart from the code that they check, even where the two
look alike.

The page uses Stet's look, icons, dialog, toasts, tabs, menus, tooltips, shortcuts, combobox, range slider, file
button, undo, and the dragging helper of extra/sortable. It leaves these out:

- extra/sortable's lists, since evidence decides the order of clips, and a hand doesn't.
- extra/zoomable, which scales a whole picture. Here only time stretches, and the ruler is redrawn.
- extra/panes, since the two halves have to become one scrolling column on a phone and on paper.
- storage.records, in which the later of two saves wins, even if it comes from a tab that's behind.
- extra/data_table, since a source is a quotation and some sentences, with no columns to compare.
