// A clip is one unbroken spell with one owner, with one keeper or in one place. It has no dates of
// its own, since those all come from evidence.
import json { Json }

pub table Track | title: Str  | role: Str {
  ownership     | "Ownership" | "Owner"
  custody       | "Custody"   | "Keeper"
  place         | "Place"     | "Place"
}

// A clip's kind decides its track, so there's no way to write down a loan that confers ownership.
pub table Kind | track: Track | label: Str {
  acquisition  | :ownership   | "Means unknown"
  purchase     | :ownership   | "Purchase"
  inheritance  | :ownership   | "Inheritance"
  gift         | :ownership   | "Gift"
  restitution  | :ownership   | "Restitution"
  artist       | :ownership   | "The artist"
  possession   | :custody     | "Possession"
  loan         | :custody     | "Loan"
  consignment  | :custody     | "Consignment"
  storage      | :custody     | "Storage"
  seizure      | :custody     | "Seizure"
  location     | :place       | "Location"
}

pub fn Track.kinds(self) -> List<Kind> { Kind.all.filter(kind => kind.track == self) }

pub type Name = Text where not it.is_blank(), "must not be blank"

// A home's spell goes on while the painting is away on a temporary clip, such as an exhibition. An
// owner's clip is never temporary, so it counts as a home.
pub type Sort = home | temporary

pub data Clip { key id: Int, name: Name, kind: Kind, is_temporary: Bool = false }
  where not (is_temporary and kind.track == :ownership)

pub Clip is Json

pub fn Clip.track(self) -> Track { @kind.track }

pub fn Clip.sort(self) -> Sort {
  claim (result == :temporary) == @is_temporary

  if @is_temporary { :temporary } else { :home }
}

pub fn Clip.is_temporary_on(self, track: Track) -> Bool { @is_temporary and @track() == track }

// Two such clips can't overlap.
pub fn Clip.excludes(self, other: Clip) -> Bool {
  @track() == other.track() and @is_temporary == other.is_temporary
}

// Names the spell itself, for use in a sentence.
pub fn Clip.noun(self) -> Text {
  match @kind {
    :possession => "custody with {@name}"
    :loan => "the loan to {@name}"
    :consignment => "the consignment to {@name}"
    :storage => "storage with {@name}"
    :seizure => "the seizure by {@name}"
    :location => "the stay in {@name}"
    :acquisition | :purchase | :inheritance | :gift | :restitution | :artist =>
      "ownership by {@name}"
  }
}
