import widgets/toasts
import widgets/tooltips
import ./state/desk
import ./views/readout { Readout }
import ./views/side_panel { SidePanel }
import ./views/timeline { Timeline }

view Page() {
  <div class="app">
    <header class="masthead">
      <hgroup>
        <h1>{desk.dossier.painting.title}</h1>
        <p>{desk.dossier.painting.artist}</p>
      </hgroup>
    </header>
    <main><Readout/><Timeline/></main>
    <SidePanel/>
    <toasts.ToastList/>
    <tooltips.Tooltips/>
  </div>
}
