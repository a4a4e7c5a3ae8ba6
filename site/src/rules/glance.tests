import ./chronology { work_out }
import ./worlds { SmallFact, Tale, world }

fn check(clips: [Clip], statements: [Statement]) {
  has_dating = work_out(clips, statements) is not none
  expect not if has_dating {
    finds_clash(clips, statements)
  } else {
    finds_dating(clips, statements)
  }
}

test "neither quick test is wrong when it says yes" (facts: List<SmallFact>) {
  dossier = world(facts)
  for count in 0..=dossier.statements().size { check(dossier.clips, dossier.statements()[..count]) }
}

test "nor is it with temporary clips, and records at home" (tale: Tale, last: SmallFact) {
  dossier = tale.dossier()
  check(dossier.clips, dossier.statements() + [Statement { source: 0, fact: last.fact() }])
}
