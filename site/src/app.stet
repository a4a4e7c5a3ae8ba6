import widgets/toasts
import widgets/tooltips
import ./views/masthead { Masthead }
import ./views/readout { Readout }
import ./views/side_panel { SidePanel }
import ./views/timeline { Timeline }

view Page() {
  <div class="app">
    <Masthead/>
    <main><Readout/><Timeline/></main>
    <SidePanel/>
    <toasts.ToastList/>
    <tooltips.Tooltips/>
  </div>
}
