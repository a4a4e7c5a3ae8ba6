// A source as it stands in a form, with a row for each fact.
import ./clip { Name }
import ./dossier { Dossier, Refusal }
import ./evidence { Source }
import ./fact_entry { FactEntry, are_untouched, read_all }
import ./revision { reconciled }

pub data SourceEntry { title: Text = "", note: Text = "", rows: List<FactEntry> }

pub fn SourceEntry.of(source: Source) -> SourceEntry {
  claim are_untouched(result.rows, source.facts)

  rows = source.facts.map(fact => FactEntry.of(fact))
  SourceEntry { title: source.title, note: source.note, rows }
}

pub fn SourceEntry.remove_row(edit self, at: Size) {
  claim every source: Source {
    if are_untouched(old @rows, source.facts) { are_untouched(@rows, source.facts) }
  }

  _ = @rows.remove(at)
}

// `original` is the source as it was when the form opened. Another tab may have changed it since.
pub fn SourceEntry.save(self, edit dossier: Dossier, original: Source?, title: Name) {
  // Removing rows, and changing no other, only takes evidence away.
  claim if original is some(source) and are_untouched(@rows, source.facts) {
    dossier.says_no_more_than(old dossier)
  }

  opened = original else {
    _ = dossier.add_source(title, @note.trim(), read_all(@rows, dossier.clips))
    return
  }

  on_file = dossier.source(opened.id) else fail Refusal.missing_source
  if on_file.facts != opened.facts { fail Refusal.changed_elsewhere }
  dossier.replace_source(Source {
    ..on_file,
    title: reconciled(opened.title, title, on_file.title),
    note: reconciled(opened.note, @note.trim(), on_file.note),
    facts: read_all(@rows, dossier.clips, on_file: on_file.facts),
  })
}
