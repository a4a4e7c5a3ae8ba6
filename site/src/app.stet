import widgets/dialog
import widgets/shortcuts
import widgets/toasts
import widgets/tooltips
import ./forms/clip_form { EditClipForm, NewClipForm }
import ./forms/painting_form { PaintingForm }
import ./forms/source_form { SourceForm }
import ./state/commands
import ./state/editor
import ./views/help { Help }
import ./views/masthead { Masthead }
import ./views/readout { Readout }
import ./views/side_panel { SidePanel }
import ./views/timeline { Timeline }

view Page() {
  var keys = shortcuts.Listener()

  <div
    class="app"
    on.keydown={if @keys.press(event, commands.all) is some(chosen) { commands.run(chosen) }}
  >
    <Masthead/>
    <main><Readout/><Timeline/></main>
    <SidePanel/>
    if editor.form is some(form) { <OpenForm form={form}/> }
    if commands.shows_help { <Help/> }
    <dialog.ConfirmDialog/>
    <toasts.ToastList/>
    <tooltips.Tooltips/>
  </div>
}

view OpenForm(form: editor.Form) {
  match form {
    :source(original) => <SourceForm key={original?.id} original={original}/>
    :new_clip(blank) => <NewClipForm key={blank} blank={blank}/>
    :painting(original) => <PaintingForm key={original} original={original}/>
    :clip(original) => <EditClipForm key={original.id} original={original}/>
  }
}
