// Names the sources that disagree, and offers to set one of them aside.
import icons { Icon }
import ../rules/evidence { Statement, source_ids }
import ../rules/wording
import ../state/desk
import ../state/editor
import ./parts { IconButton }
import ./sources { Citation }

pub view Contradictions() {
  for i, named in desk.contradictions key i { <Contradiction named={named}/> }
}

view Contradiction(named: List<Statement>) {
  live sources = source_ids(named).filter_map(id => desk.dossier.source(id))

  <section class="contradiction" role="alert">
    <h2>
      <Icon name={icons.triangle_alert}/>
      match @sources.size {
        1 => "This source contradicts itself"
        2 => "These sources can't both be right"
        else => "These {@sources.size} sources can't all be right"
      }
    </h2>
    <p>
      "No dating fits all of this, with one owner, one keeper and one place at a time. Correct a source, or set one aside."
    </p>
    <p>
      "If the painting went away and came home, as from an exhibition, edit the keeper or place that it visited and mark it as temporary. That may overlap a home, but not another temporary clip, or the whole of a record at home. Any other return needs a clip of its own."
    </p>
    <ul>
      for source in @sources {
        <li>
          <header>
            <h3><Citation source={source}/></h3>
            <IconButton
              label="Correct {source.title}"
              icon={icons.pencil}
              on.click={editor.open(:source(source))}
            />
            <button
              class="small"
              aria-label="Set aside {source.title}"
              on.click={desk.set_aside(source.id, true)}
            >
              "Set aside"
            </button>
          </header>
          <ul class="facts">
            for i, statement in named.filter(it => it.source == source.id) key i {
              <li>{wording.sentence(desk.dossier, statement.fact)}</li>
            }
          </ul>
        </li>
      }
    </ul>
  </section>
}
