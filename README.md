# Painting Custody Timeline

A timeline of a painting's owners, keepers and whereabouts. A clip has no dates of its own. Its edges
start out open, and tighten as you attach evidence. The page opens with an invented example.

It's written in Stet, whose pages are experimental, and it has been tried only in Chromium. There's no
server: your work is saved in the browser, and a dossier can be downloaded and opened elsewhere.

    stet run --watch    # serves the page, with Node 22.15 or later
    stet test           # runs the tests
    stet prove          # proves the claims
    stet release        # writes the site to site/dist

## Using it

1. **Lay clips** with a track's +, or by dragging beside its title. Mark an exhibition or any other trip
   as [temporary](#temporary-clips), and the painting comes home from it.
2. **Add evidence.** A source can date a clip ("May 1912", "1910 to 1914", "before 1921"), or link it
   to another ("was directly followed by", "came before", "fell within"), or say that it "began with
   the making".
3. **Move the playhead** to see who certainly or possibly had the painting.
4. **Click a clip** to see the sources behind each of its limits. Switch a source off to see what
   rests on it.
5. **Copy or print the provenance.** It states a gap wherever no direct transfer is documented, and
   flags any that overlaps 1933–1945. A line cites the sources in use that mention its clip, and enough
   others that, with the rest switched off, the page would still give its dates and any "from the above".
   A gap cites the sources of its dates, and a loan's line gives [its town and its lender](#a-loans-line).
   None of the added sources can be spared, and where several would do, one dossier always gets the same
   ones.

A form saves only the fields that you changed in it. It refuses to save if another tab has changed one
of those meanwhile, or the facts of its source. Undo goes back up to 1,000 steps. It forgets them when you
reload or switch paintings, or another tab changes the same one.

Each painting is saved by itself, so nothing that's done to one can lose work on another. A busy tab takes
your clicks before it hears what other tabs have saved. If another changed the same painting first, that
work stands, and the busy tab's change is refused once it has caught up. What was typed for that change is
lost. A deletion is refused too if the painting has changed since the page showed it, or asked about it.
Every tab then has a warning that names the painting, until you dismiss it.

If some of the browser's saved work can't be read, the page opens without it, and a warning offers the
saved text as a download, exactly as it was. Each such text has its own warning, which stays through edits
and reloads and isn't printed. Dismissing it deletes the text, so the page asks first.

## How it reads the evidence

The brief leaves these open, so they're choices. [meaning.stet](site/src/rules/meaning.stet) says
exactly what each kind of fact means.

- It takes three things for granted: a clip is one unbroken spell, none begins before the painting was
  made, and there's one owner, one keeper and one place at a time. So joint owners share a clip, and
  someone who had the painting twice needs two, unless it was only away on a temporary clip.
- Order comes only from evidence. An owner who can't be placed is listed apart in the provenance, under
  "Other owners", in the order laid and with no gaps. Those who hand over directly stand together there, where
  the first of them would, and read and cite as under "Provenance".
- Keepers are printed in the order of the evidence, and where that's open, by the latest that each can have
  begun. Ties go in the order laid. Temporary keepers come after the others, and are ordered in the same way.
- A clip on any track can begin with the making. It begins at that very moment, so a limit on either
  is a limit on both. No gap is printed before an owner who begins then, whether a source says so or it
  follows from links, and the playhead suggests no unrecorded holder before such a clip.
- An artist can sell a painting and get it back. So there's otherwise a gap before the artist too, unless
  the making and the start of that ownership are dated to the same day.
- An artist who's known to come after any other clip of ownership "acquired" the painting. Any other
  artist "first owned" it.
- Any part of a day counts, so both the seller and the buyer are certain on the day of a sale.
- "Before 1921" and "after 1921" both include 1921, and "c. 1912" is five years either side. Years run
  from 1000 to 2999, in the Gregorian calendar. A date with two readings, such as 3/4/1912, is refused.
- While sources contradict each other, no ranges, holders or provenance are shown. To show any, the
  page would have to pick a side.

### Temporary clips

A keeper's or a place's clip can be marked temporary, when it's laid or later, and unmarked again. An
owner's can't. The mark needs no source. The other keepers and places are *homes*.

- A temporary clip may overlap any homes. Two temporary clips on one track can't overlap, and nor can two
  homes.
- The painting is *away* from every home on that track on the days between a temporary clip's first day
  and its last. On those two days, both count. Temporary clips that hand over directly make one tour, with
  no homecoming between them.
- A home holds the painting on the days of its spell when it isn't away. Its bar is drawn as possible where
  the painting may be away, and is broken where it surely is. If the spell surely includes such a day, the
  playhead says "away from" that home.
- A home that "is recorded" really had the painting. So no one temporary clip on its track can have begun
  before the record's first day and ended after its last. All other facts about a home speak of its whole
  spell, absences included.
- That rule takes one clip at a time, so a record doesn't rule out a tour that changes hands within its
  dates. If the evidence allows such a tour, the home is only possible, even on the day of its record.
- No gap is marked, and no unrecorded holder suggested, on days that either sort of clip surely covers. As
  ever, a gap's dates take in the day on which a home may have ended or begun.
- The form for a new temporary keeper also asks where it was. A name there lays a temporary place, which
  began and ended together with the keeper, according to the same source. From then on they're two clips,
  each with its own mark.
- The provenance lists temporary loans under "Exhibited", and other temporary keepers at the end of "Loans
  and other custody", leaving out plain possession.

### A loan's line

Every loan's line, under "Exhibited" or "Loans and other custody", gives its town and its lender:

> Northgate Gallery, London, borrowed on 4 May 1895; until 27 July 1895; lent by Sir Edmund Harcourt. [2]

- The lender is the owner who had the painting on every day of the loan, even if another keeper sent it on.
- The evidence can't show who agreed to a loan. So the lender is named only if each seizure, temporary or not,
  is known either to have begun after the loan ended, or to have begun before that ownership began and ended
  before the loan began. The same moment counts as before and as after. This withholds the lender even from an
  owner who got the painting back within one ownership, and an undated seizure can withhold every lender.
- The town is the place whose stay included all the loan's days, and where the painting was on every day
  that the borrower had it. So a long loan keeps its town though the borrower sends the painting on a trip.
  It loses it if the painting may have left town while it was still with the borrower.
- Either is named only if that's so in every dating that the evidence allows. No source has to link it to
  the loan, since dates will do. One undated temporary place can keep every home town out of the draft,
  until it's dated or linked to the keeper who had the painting there.
- If a temporary place and a home both fit, the temporary one is named. If two owners fit, or two places of
  the same sort, neither is. Two temporary places that fit leave no town, even if a home fits too.
- A part with nothing to name is left out. Names are as they were typed, and a lender such as "Agnew & Co."
  gets no second full stop.
- The line also cites enough sources to show that the loan's days fell within that ownership and that stay.
  It adds none to show that the painting stayed in town, or that nobody else fits, or to rule out a seizure.

## The rules, and how far they're proved

A *dating* gives an exact time to the making, and to each clip's start and end. It's *allowed* if it fits
every source in use, as [the page reads them](#how-it-reads-the-evidence). A dating has only the clips that
were laid, so a trip that nobody entered counts as time at home.

| Rule | Proved | Only tested |
|-|-|-|
| **A holder is certain only when every allowed dating agrees.** | A holder who's called certain, at the playhead or by a solid bar, has the painting that day in every allowed dating. One who has it in any is listed, as certain or possible. "Away from" and a broken bar are true in every allowed dating, and so are the date ranges. The playhead rules out an unrecorded holder only if no allowed dating has room for one. | That a holder is called certain, ruled out or "away from" whenever that's so (on six clips, and see Limits). That the bars agree with the playhead, and where the timeline marks gaps. |
| **Removing evidence never narrows a date range.** | If you switch off or delete a source, delete a clip, or only remove facts in a source's form, every range that's left is at least as wide, and no contradiction appears. | That no more facts go than you asked for. |
| **Contradictions name the sources involved.** | There's a contradiction just when no dating fits the evidence. The facts that it names come from sources in use, and can't all be true. It lists just the sources of those facts. No fact is named more than twice, and the facts that aren't named can all be true together. | That each fact is needed for the contradiction, and that contradictions with the same sources are shown as one. |
| **A loan never changes the owner.** | Neither the playhead nor the provenance lists a loan among the owners. Every owner and every loan has a line, under the right heading. An owner can't be directly followed by a loan, and an edit can't move a clip to another track. More evidence leaves a certain owner certain, unless it's a contradiction. | That loans with no link to another track change no owner's dates, except by dating the making. If no clip began with the making, that they change no word about the owners. The order in which keepers are printed. |
| **The provenance states its gaps.** | Any day on which the painting may have existed with no recorded owner is within a printed gap. A gap warns of 1933–1945 just if it overlaps those years. Under "Provenance", each owner is known to come before the next, and either a gap or "from the above" stands between them. Under "Other owners", a line says "from the above" just if the owner above is known to hand over to it. "From the above" is true in every allowed dating. An owner is listed apart only if the page can't tell whether it came before or after one who is under "Provenance". The copied text has every line, in order. | That no gap is printed where the playhead has none, and that switching a source off doesn't shrink a gap, leaving aside its first and last days. That an owner who begins with the making comes first, with no gap before. That owners who hand over directly always stand together, with no "until" for the giver. The names in a gap's line. |
| **The sources that a line cites support its dates.** | The sources that are picked for a line are enough by themselves to give the date ranges that it's written from, and any "from the above". So are a gap's. | That the printed line has those dates and those sources, in ascending order, and that each number is the right one under "Sources". That a line cites only sources in use, and all that mention its clip. That none of the added ones can be spared. |
| **A loan's town and lender fit the evidence, and its sources support them.** | Only a loan is given a town or a lender. In every allowed dating, the lender owned the painting on every day of the loan, and it was neither under seizure during the loan nor seized from them before it. The stay in the town included those days, and the painting was there whenever the borrower had it. The cited sources alone show that the loan's days fell within both. A temporary place is preferred to a home, and if the page finds two of the same sort that fit, it picks neither. The town follows the borrower's name, and the lender ends the sentence. | That a town or a lender is named whenever it should be, and that the page finds every other that fits (on nine clips, or six with seizures, and see Limits). That a line with no lender doesn't say "lent by". |

The proofs are about the functions in site/src/rules, with temporary clips or without. They show that an
answer is right, and not that it comes, or how soon. They take on trust a few helpers, which are only
tested: counting days (and so which days are 1933–1945), putting dates into words, the word for each kind of
clip, and the marks that cite sources. All the rest is only tested too: reading dates, the sources given for
a limit, the buttons and forms, showing the answers on the page, saving, Undo and files.

A contradiction names enough sources to show it, and not every source that takes a side. If three give one
date and a fourth gives another, it names the fourth and one or two of the three. No fact is named more than
twice, so a mistyped year isn't listed against everything that it clashes with. A separate mistake is shown
too. Any contradiction that isn't shown rests on a fact that's already named, and may appear once that's settled.

"Lent by" means only that the lender was the owner at the time, and that no seizure on the timeline stood in
the way. It doesn't show that they agreed to the loan.

A loan *can* tighten an owner's dates, if a source says who lent the painting. It can also date the
making, if the loan or an owner began with that. A painting that was on loan in 1925 had been made by
then, so an owner who began with the making had it by 1925.

A dossier that's read from a file or from the browser is checked at run time. It's refused if two clips
or two sources share an id, if an owner is temporary, or if a fact names a missing clip or hands over
across tracks. Its dates have to be as the page writes them, so "1907 to 1917" and not "c. 1912".

### Limits

To work out a range, the page settles the order of clips two at a time. So while an order is open, a
range can be wider than it has to be, and a holder can be called possible who's really certain or ruled
out. Say that two owners both acquired the painting in Paris, and both parted with it after 1920. Then
it was in Paris until at least 1920, whichever came first, and the page doesn't see that. A test
compares the page with a search of every order, on dossiers of six clips.

It's an open order too while a temporary clip could lie on either side of a home's record. Say that an
undated exhibition began and ended together with its town, and the household is recorded on some day.
Then the painting wasn't out of town on that day either, but its home town is only called possible.

For the same reason, a loan can go without a town or a lender that fits in every order, or get one of two
that fit. That's rare. Of 300,000 drawn loans, two had a different town than a search of every order gave
them, and none a different lender. The page also takes one at a time the handovers between temporary places
within a single day, so it may withhold a home town for a tour that couldn't all have happened.

To find a contradiction, it does try whole orders, and goes back only over the choices that give
trouble. Evidence that was contrived to tangle many open orders together could make that slow.

A browser that's killed can lose the last minute's edits.

Two saves of one painting at the very same moment can't both be kept. The later is refused, and if they fall
in the same millisecond, one is lost with no warning. Which came first goes by the device's clock. A save
needs room in the browser for a second copy of its painting, for a moment.

Work that an earlier version of the page saved under one key still opens, and each painting moves out of it
when it's next changed. That version can't see a painting that has moved, so reload any tab that still has it.

With 84 clips, finding the sources of a clip's limits takes a tenth of a second, and naming a
contradiction up to a second, wherever the mistake is filed. With 196 clips, they take about one second and
four. Each further mistake adds a search of its own. test/typo.mjs times this in the built page.

While the provenance is showing, it's redrafted at each edit. That takes up to a fifth of a second for 40
clips and 200 sources, about as long for 84 clips and 36 sources, and a little over a second for 196
and 84. It's slowest when every line rests on most of the sources, as in one chain of owners that's dated
only at its two ends. Then 40 owners take one to one and a half seconds, and 84 take half a minute.

With 40 clips, half of them temporary, and up to 200 sources, a redraft usually takes a tenth or a fifth of
a second, and the playhead keeps up with every frame. The slowest such lots that were tried took two thirds
of a second. One had 20 exhibitions in a chain that was dated only at its ends. Another had 17 undated loans,
ten undated trips, and ten more trips that all began on one day.

## The code

- site/src/rules has no vars or views. `limits` turns facts into limits between points in time,
  `network` passes them along, and `ordering` checks that some dating fits. `chronology`, `absences`,
  `holders`, `blame`, `chain` and `provenance` read the answers, and `citations` finds a line's sources.
  `loans` finds a loan's town and lender, and `outings` whether the painting may have left town meanwhile.
  `shading` and `marked_gaps` say what the timeline draws. `removal` has the proof that ranges never narrow.
  `glance` has quick tests that spare `blame` most of its networks, and `version` decides which save of a
  painting stands.
- site/src/state has what the page remembers, and site/src/views and site/src/forms draw it.
- slow/busy_tab.mjs tries a tab that's really busy, in Chromium. It takes minutes, so run it by hand, after
  `stet build`.

It uses Stet's look, icons, dialog, toasts, tabs, menus, tooltips, shortcuts, combobox, range slider,
file button, undo, and the dragging helper of extra/sortable. It leaves these out:

- extra/sortable's lists, since evidence decides the order of clips, and a hand doesn't.
- extra/zoomable, which scales a whole picture. Here only time stretches, and the ruler is redrawn.
- extra/panes, since the two halves have to become one scrolling column on a phone and on paper.
- storage.records, in which the later of two saves wins, even if it comes from a tab that's behind.
- extra/data_table, since a source is a quotation and some sentences, with no columns to compare.
