// The shelf has the paintings that have no saved version yet. That's the example, or what an
// earlier page saved, which kept every painting here. The rest of the page sees them as versions.
import json { Json }
import ./dossier { Dossier }
import ./version { Version }

data Folder { id: Int, dossier: Dossier }

pub type Shelf { folders: List<Folder>, pub readonly last_opened: Int, revision: Int }

// An earlier page took its ids from this number, so it starts above them all, and only rises.
pub Shelf is Json { revision as "next_id" }

pub fn Shelf.new(dossiers: [Dossier]) -> Shelf {
  folders = List.filled_by(dossiers.size, at => Folder { id: at + 1, dossier: dossiers[at] })
  Shelf { folders, last_opened: 1, revision: dossiers.size + 1 }
}

pub fn Shelf.versions(self) -> List<Version> {
  @folders.map(folder => Version { painting_id: folder.id, dossier: folder.dossier })
}

pub fn Shelf.has(self, painting_id: Int) -> Bool { @folders.any(it => it.id == painting_id) }

pub fn Shelf.remove(edit self, painting_id: Int) { @folders.retain(it => it.id != painting_id) }

// The browser's slot writes only a value that has changed, even over text that it couldn't read.
pub fn Shelf.mark_as_changed(edit self) { @revision += 1 }
