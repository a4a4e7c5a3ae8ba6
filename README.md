# Painting Custody Timeline

A timeline of a painting's owners, keepers and whereabouts. A clip has no dates of its own. Its edges
start out open, and tighten as you attach evidence. The page opens with an invented example.

It's written in Stet, whose pages are experimental, and it has been tried only in Chromium. There's no
server: your work is saved in the browser, and a dossier can be downloaded and opened elsewhere.

    stet run --watch    # serves the page, with Node 22.15 or later
    stet test           # runs the tests
    stet prove          # proves the claims
    stet release        # writes the site to site/dist

## Using it

1. **Lay clips** with a track's +, or by dragging beside its title.
2. **Add evidence.** A source can date a clip ("May 1912", "1910 to 1914", "before 1921"), or link it
   to another ("was directly followed by", "came before", "fell within").
3. **Move the playhead** to see who certainly or possibly had the painting.
4. **Click a clip** to see the sources behind each of its limits. Switch a source off to see what
   rests on it.
5. **Copy or print the provenance.** It states a gap wherever no direct transfer is documented, and
   flags any that overlaps 1933–1945.

## How it reads the evidence

The brief leaves these open, so they're choices. [meaning.stet](site/src/rules/meaning.stet) says
exactly what each kind of fact means.

- It takes three things for granted: a clip is one unbroken spell, none begins before the painting was
  made, and there's one owner, one keeper and one place at a time. So joint owners share a clip, and
  a painting that comes home from a loan needs a second clip for its keeper.
- Order comes only from evidence. An owner who can't be placed is listed apart in the provenance.
- An artist can sell a painting and get it back. So there's a gap before the artist too, unless the
  making and the start of that ownership are dated to the same day.
- Any part of a day counts, so both the seller and the buyer are certain on the day of a sale.
- "Before 1921" and "after 1921" both include 1921, and "c. 1912" is five years either side. Years run
  from 1000 to 2999, in the Gregorian calendar. A date with two readings, such as 3/4/1912, is refused.
- While sources contradict each other, no ranges, holders or provenance are shown. To show any, the
  page would have to pick a side.

## The rules, and how far they're proved

The proofs are about the functions in site/src/rules. They cover every call that returns, and don't
show that it will.

| Rule | Proved | Only tested |
|-|-|-|
| **A holder is certain only when every allowed dating agrees.** | A clip that's called certain on a day holds it in every dating that the evidence allows. One that holds it in any such dating is listed, as certain or possible. Every such dating lies within the ranges. | That the page isn't more cautious than it has to be, and when it adds "or one that isn't recorded". |
| **Removing evidence never narrows a date range.** | With the same clips and fewer facts, every range is at least as wide, and no contradiction appears. Switching off or deleting a source only takes facts away. | Removing a fact in the form, and deleting a clip. |
| **Contradictions name the sources involved.** | The facts that are named come from sources in use, and no dating makes them all true. | That none of them could be left out, that contradictions are noticed at all, and the merging of those that have the same sources. |
| **A loan never changes the owner.** | The playhead never lists a loan among the owners. No dossier can have an owner directly followed by a loan, and an edit can't move a clip to another track. More evidence leaves a certain owner certain, unless it's reported as a contradiction. | That loans with no link to another track have no effect on the owners, and that the provenance lists borrowers apart. |

A loan *can* tighten an owner's dates, if a source says who lent the painting.

For two neighboring owners, it's also proved that a gap is left out only if every dating has a direct
handover, and that a gap covers all the time that could lie between them. Putting the owners in order
and listing their gaps is only tested. So is all the rest: finding a clip by its id, reading dates and
counting days, the wording of the provenance, the sources given for a limit, the drawing, the forms,
saving, Undo and files.

### Limits

The page settles the order of clips two at a time, and doesn't try every order of a whole track. So
while an order is open, a range can be wider than it has to be, a holder can be called possible who's
really certain or ruled out, and a contradiction could go unnoticed. A test compares the page with a
search of every order, on dossiers of six clips.

With 84 clips, finding the sources of a clip's limits takes most of a second.

## The code

- site/src/rules has no vars or views. `limits` turns facts into limits between points in time,
  `network` passes them along, and `chronology`, `holders`, `blame`, `chain` and `provenance` read the
  answers.
- site/src/state has what the page remembers, and site/src/views and site/src/forms draw it.

It uses Stet's look, icons, dialog, toasts, tabs, menus, tooltips, shortcuts, combobox, range slider,
file button, undo, and the dragging helper of extra/sortable. It leaves these out:

- extra/sortable's lists, since evidence decides the order of clips, and a hand doesn't.
- extra/zoomable, which scales a whole picture. Here only time stretches, and the ruler is redrawn.
- extra/panes, since the two halves have to become one scrolling column on a phone and on paper.
- extra/data_table, since a source is a quotation and some sentences, with no columns to compare.
