import widgets/dialog
import widgets/shortcuts
import ../state/commands

pub view Help() {
  <dialog.Dialog class="help" aria-label="How it works" on.close={commands.close_help()}>
    <header class="row">
      <h2>"How it works"</h2>
      <button class="small end" on.click={commands.close_help()}>"Close"</button>
    </header>
    <ol>
      <li>
        <b>"Lay clips. "</b>
        "Each is one unbroken spell with an owner, with a keeper or in a place. Press a track's +, or drag beside its title. A loan goes on the custody track, and never changes the owner."
      </li>
      <li>
        <b>"Mark a trip as temporary. "</b>
        "A temporary keeper or place, such as an exhibition, may overlap the painting's homes. The painting is away from them between its first day and its last, and then comes home. Trips that hand over directly make one tour."
      </li>
      <li>
        <b>"Attach evidence. "</b>
        "A source can date a clip, or link it to another. Those limits pass along the chain, and the hatched edges tighten."
      </li>
      <li>
        <b>"Move the playhead. "</b>
        "Drag across the timeline, or type a date. A holder is certain only if every dating that the evidence allows agrees."
      </li>
      <li>
        <b>"Ask why. "</b>
        "Click a clip to see the sources behind each of its limits. Switch a source off to see what rests on it."
      </li>
      <li>
        <b>"Copy the provenance. "</b>"It states a gap wherever no direct transfer is documented."
      </li>
    </ol>
    <shortcuts.Sheet commands={commands.all}/>
  </dialog.Dialog>
}
