import widgets/dialog
import widgets/toasts
import widgets/tooltips
import ./forms/clip_form { EditClipForm, NewClipForm }
import ./forms/painting_form { PaintingForm }
import ./forms/source_form { SourceForm }
import ./state/editor
import ./views/masthead { Masthead }
import ./views/readout { Readout }
import ./views/side_panel { SidePanel }
import ./views/timeline { Timeline }

view Page() {
  <div class="app">
    <Masthead/>
    <main><Readout/><Timeline/></main>
    <SidePanel/>
    if editor.form is some(form) { <OpenForm form={form}/> }
    <dialog.ConfirmDialog/>
    <toasts.ToastList/>
    <tooltips.Tooltips/>
  </div>
}

view OpenForm(form: editor.Form) {
  match form {
    :source(original) => <SourceForm key={original?.id} original={original}/>
    :new_clip(blank) => <NewClipForm key={blank} blank={blank}/>
    :painting(original) => <PaintingForm key={original} original={original}/>
    :clip(original) => <EditClipForm key={original.id} original={original}/>
  }
}
