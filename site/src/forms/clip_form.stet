// Lays a new clip on a track, or edits one.
import text_search
import widgets/combobox { Combobox }
import ../rules/clip { Clip, Kind, Track }
import ../rules/clip_entry { ClipEntry, read_name }
import ../rules/revision
import ../rules/wording
import ../state/desk
import ../state/panel
import ./form_parts { DateField, FormDialog, attempt }

pub view NewClipForm(blank: ClipEntry) {
  var entry = blank
  var problem: Text? = none
  live track = blank.kind.track
  live matches =
    desk.dossier.sources.filter(source => text_search.contains(source.title, @entry.source))

  fn save() {
    @problem = attempt(it => @entry.lay(edit it))
    laid = desk.dossier.clips.last_where(clip => clip.track() == @track)
    if @problem is none and laid is some(clip) { panel.select(clip.id) }
  }

  <FormDialog
    title="Add {@track.role.lower_ascii()}"
    has_changes={@entry != blank}
    problem={@problem}
    on.save={save()}
  >
    <NameAndKind name={edit @entry.name} kind={edit @entry.kind}/>
    <TemporaryMark track={@track} is_set={edit @entry.is_temporary}/>
    if @entry.asks_venue() {
      <label>
        "Where it was"
        <input aria-label="Where it was" aria-describedby="venue-hint" value={edit @entry.venue}/>
        <small id="venue-hint">"Leave this blank if the painting stayed in the same place."</small>
      </label>
    }
    <h3>"What's known so far, if anything"</h3>
    <div class="side-by-side">
      <label>
        "Began" <DateField aria-label="Began" placeholder="after 1895" typed={edit @entry.began}/>
      </label>
      <label>
        "Recorded"
        <DateField aria-label="Recorded" placeholder="9 June 1921" typed={edit @entry.seen}/>
      </label>
      <label>
        "Ended" <DateField aria-label="Ended" placeholder="1925 to 1930" typed={edit @entry.ended}/>
      </label>
    </div>
    <label>
      <input type="checkbox" checked={edit @entry.began_with_making}/>
      "Began with the making of the painting"
    </label>
    <div class="side-by-side">
      <ClipChoice label="Directly follows" track={@track} chosen={edit @entry.previous}/>
      if @track == :custody {
        <ClipChoice label="Owned all the while by" track={:ownership} chosen={edit @entry.owner}/>
      }
    </div>
    <label>
      "According to"
      <Combobox
        placeholder="A new source, or one on file"
        text={@entry.source}
        options={@matches}
        on.input={(@entry.source, @entry.picked) = (value, none)}
        on.pick={(@entry.source, @entry.picked) = (value.title, value.id)}
      >
        view row(source) { {wording.numbered_title(desk.dossier, source)} }
      </Combobox>
    </label>
  </FormDialog>
}

pub view EditClipForm(original: Clip) {
  var name: Text = original.name
  var kind = original.kind
  var is_temporary = original.is_temporary
  var problem: Text? = none

  fn save() {
    @problem = attempt(it => revision.save_clip(edit it, original, Clip {
      ..original,
      name: read_name(@name),
      kind: @kind,
      is_temporary: @is_temporary,
    }))
  }

  <FormDialog
    title="Edit {original.track().role.lower_ascii()}"
    has_changes={
      @name != original.name or @kind != original.kind or @is_temporary != original.is_temporary
    }
    problem={@problem}
    on.save={save()}
  >
    <NameAndKind name={edit @name} kind={edit @kind}/>
    <TemporaryMark track={original.track()} is_set={edit @is_temporary}/>
  </FormDialog>
}

view NameAndKind(edit name: Text, edit kind: Kind) {
  live choices = @kind.track.kinds()

  <div class="side-by-side">
    <label>"Name" <input autofocus value={edit @name}/></label>
    if @choices.size > 1 {
      <label>
        "How they came to have it"
        <select value={edit @kind}>
          for choice in @choices { <option value={choice.name}>{choice.label}</option> }
        </select>
      </label>
    }
  </div>
}

view TemporaryMark(track: Track, edit is_set: Bool) {
  if track != :ownership {
    <label>
      <input type="checkbox" checked={edit @is_set}/>
      "Temporary, such as an exhibition"
    </label>
  }
}

view ClipChoice(label: Str, track: Track, edit chosen: Int?) {
  <label>
    {label}
    <select value={edit @chosen}>
      <option value="">"Not known"</option>
      for clip in desk.dossier.clips.filter(it => it.track() == track) {
        <option value={clip.id}>{wording.clip_choice(desk.dossier, clip)}</option>
      }
    </select>
  </label>
}
