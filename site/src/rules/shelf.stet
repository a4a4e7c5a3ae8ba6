// The shelf has the paintings that have no saved version yet. That's the example, or what an
// earlier page saved, which kept every painting here.
import json { Json }
import ./dossier { Dossier }

pub data Folder { key id: Int, dossier: Dossier }

pub data Shelf { folders: List<Folder>, last_opened: Int, next_id: Int }

pub Shelf is Json

pub fn Shelf.new(dossiers: [Dossier]) -> Shelf {
  folders = List.filled_by(dossiers.size, at => Folder { id: at + 1, dossier: dossiers[at] })
  Shelf { folders, last_opened: 1, next_id: dossiers.size + 1 }
}

// Skipping an id changes even a shelf that lacks the painting, so that it's saved over any text
// that couldn't be read.
pub fn Shelf.release(edit self, id: Int) {
  @folders.retain(folder => folder.id != id)
  @next_id += 1
}
