import ./worlds { SmallFact, world }

test "clips that no statement mentions have no part in a contradiction" (facts: List<SmallFact>) {
  dossier = world(facts)
  (clips, statements) = (dossier.clips, dossier.statements())
  expect network_finds_clash(mentioned(clips, statements), statements)
    == network_finds_clash(clips, statements)
}

test "each effort finds all that a lesser one does, and the greatest just what has no dating" (
  facts: List<SmallFact>,
) {
  dossier = world(facts)
  for count in 0..=dossier.statements().size {
    (clips, statements) = (dossier.clips, dossier.statements()[..count].list())
    found = Effort.all.map(effort => is_found(clips, statements, effort))
    expect found == found.sorted()
    expect found
      == Effort.all.map(effort => is_found(clips, statements, effort, tries_dating: false))
    expect found.last() == (work_out(clips, statements) is none)
  }
}
