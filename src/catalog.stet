// Every photograph that was ever listed. A photograph may have been exported several times, and
// each export is a picture with a checksum of its own.
import json { Json }
import ./listing { Checksum, Entry }

// A position in the catalog's photographs.
pub type PhotoId = Size

pub data Photo { title: Text = "" }

pub type Catalog { pub readonly photos: List<Photo>, pub readonly pictures: Map<Checksum, PhotoId> }
  // A picture that has been recognized as one photograph is never taken for another.
  claim every method {
    every checksum, photo in (old self).pictures { @pictures.get(checksum) == photo }
  }

pub Catalog is Json

pub fn Catalog.empty() -> Catalog { Catalog { photos: [], pictures: Map() } }

// Adds a photograph for an entry whose picture isn't known yet.
pub fn Catalog.add(edit self, entry: Entry) {
  if @pictures.has(entry.checksum) { return }
  @pictures[entry.checksum] = @photos.size
  @photos.push(Photo { title: entry.title })
}
