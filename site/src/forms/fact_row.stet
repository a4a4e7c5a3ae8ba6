// One fact in a source's form, built as a sentence.
import icons
import ../rules/clip { Track }
import ../rules/evidence { DateVerb, LinkVerb }
import ../rules/fact_entry { FactEntry, making_verb }
import ../rules/wording
import ../state/desk
import ../views/parts { IconButton }
import ./form_parts { DateField }

pub view FactRow(edit entry: FactEntry, number: Int, shows_mistake: Bool, on.remove) {
  <li class="fact-row">
    <select aria-label="Subject of fact {number}" value={edit @entry.subject}>
      <option value="">"Choose…"</option>
      <option value="painting">"The painting"</option>
      <ClipOptions/>
    </select>
    if @entry.subject == :painting {
      <span class="fixed-words">"was made"</span>
    } else {
      <select aria-label="Verb of fact {number}" value={edit @entry.verb}>
        <optgroup label="With a date">
          for verb in DateVerb.all { <option value={verb.name}>{verb.words}</option> }
        </optgroup>
        <optgroup label="With another clip">
          for verb in LinkVerb.all { <option value={verb.name}>{verb.words}</option> }
        </optgroup>
        <optgroup label="With the painting">
          <option value={making_verb}>"began with the making"</option>
        </optgroup>
      </select>
    }
    if @entry.subject != :painting and @entry.verb == making_verb {
      <span class="fixed-words">"of the painting"</span>
    } else if @entry.link_verb() is none {
      <DateField
        aria-label="Date of fact {number}"
        placeholder="May 1912, before 1921…"
        typed={edit @entry.dates}
      />
    } else {
      <select aria-label="Other clip of fact {number}" value={edit @entry.other}>
        <option value="">"Choose…"</option>
        <ClipOptions/>
      </select>
    }
    <IconButton label="Remove fact {number}" icon={icons.x} on.click={on.remove()}/>
    if shows_mistake and @entry.mistake(desk.dossier.clips) is some(message) {
      <p class="mistake" role="alert">{message}</p>
    }
  </li>
}

view ClipOptions() {
  for track in Track.all {
    <optgroup label={track.title}>
      for clip in desk.dossier.clips.filter(it => it.track() == track) {
        <option value={clip.id}>{wording.subject(desk.dossier, clip.id)}</option>
      }
    </optgroup>
  }
}
