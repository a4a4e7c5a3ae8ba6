// A shelf has all of a researcher's dossiers, and is what the browser saves.
import json { Json }
import ./dossier { Dossier, Painting }

pub data Folder { key id: Int, dossier: Dossier }

pub type Shelf { pub readonly folders: List<Folder>, pub last_opened: Int, next_id: Int }
  claim not @folders.is_empty()

pub Shelf is Json

pub fn Shelf.new(take dossier: Dossier) -> Shelf {
  Shelf { folders: [Folder { id: 1, dossier }], last_opened: 1, next_id: 2 }
}

// Another tab may have deleted the folder.
pub fn Shelf.folder_or_first(self, id: Int) -> Folder {
  @folders[@folders.find_where(folder => folder.id == id) else 0]
}

pub fn Shelf.put_back(edit self, take folder: Folder) {
  at = @folders.find_where(other => other.id == folder.id) else return
  @folders[at] = folder
}

pub fn Shelf.add(edit self, take dossier: Dossier) -> Int {
  id = @next_id
  @next_id += 1
  @folders.push(Folder { id, dossier })
  id
}

pub fn Shelf.remove(edit self, id: Int) {
  at = @folders.find_where(folder => folder.id == id) else return
  if @folders.size == 1 { _ = @add(Dossier(Painting { title: "Untitled painting" })) }
  _ = @folders.remove(at)
}
