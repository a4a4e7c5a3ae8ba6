import widgets/toasts
import widgets/tooltips
import ./state/desk
import ./views/contradictions { Contradictions }
import ./views/readout { Readout }
import ./views/sources { Sources }
import ./views/timeline { Timeline }

view Page() {
  <div class="app">
    <header class="masthead">
      <hgroup>
        <h1>{desk.dossier.painting.title}</h1>
        <p>{desk.dossier.painting.artist}</p>
      </hgroup>
    </header>
    <main><Readout/><Timeline/></main>
    <aside aria-label="Research"><Contradictions/><Sources/></aside>
    <toasts.ToastList/>
    <tooltips.Tooltips/>
  </div>
}
