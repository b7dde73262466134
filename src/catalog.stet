// Every photograph that was ever listed. A photograph may have been exported several times, and
// each export is a picture with a checksum of its own.
import json { Json }
import ./address { Address }
import ./capture { Capture }
import ./listing { Checksum }
import ./picture { Name, Picture }

// A position in the catalog's photographs.
pub type PhotoId = Size

pub data Photo {
  capture: Capture? = none,
  earlier_captures: List<Capture> = [],  // Those that later details contradicted.
  names: List<Name> = [],                // All that it has ever had.
  last_names: List<Name> = [],           // Its files' names when it last had a page.
  galleries: List<Address> = [],         // All that it has ever been in.
  is_withdrawn: Bool = false,
}

pub fn Photo.earlier_seconds(self) -> List<Text> { @earlier_captures.map(was => was.second) }

pub spec fn Photo.has_had_second(self, second: Text) -> Bool {
  opaque
  @capture?.second == second or any was in @earlier_captures { was.second == second }
}

pub fn Photo.seconds(self) -> List<Text> {
  claim every second: Text { result.has(second) == @has_had_second(second) }

  if @capture is some(details) { @earlier_seconds() + [details.second] } else { @earlier_seconds() }
}

// Whether it has ever had capture details that agree with these.
pub spec fn Photo.ever_agreed(self, wanted: Capture) -> Bool {
  opaque

  claim if capture.agrees(@capture, wanted) { result }

  capture.agrees(@capture, wanted) or any was in @earlier_captures { was.agrees_with(wanted) }
}

// Whether it has all of an earlier record's capture details, which may have been filled in since.
pub spec fn Photo.remembers(self, earlier: Photo) -> Bool {
  (every was in earlier.earlier_captures { @earlier_captures.has(was) })
    and if earlier.capture is some(was) {
      (@capture is some(now) and now.includes(was))
        or any kept in @earlier_captures { kept.includes(was) }
    }
}

// Whether it's what a new photograph's first picture makes it.
pub spec fn Photo.describes(self, picture: Picture) -> Bool {
  @capture == picture.capture and @earlier_captures.is_empty() and has_names_of(picture, @names)
}

spec fn has_names_of(picture: Picture, names: [Name]) -> Bool {
  (every name in picture.names { names.has(name) })
    and every name in picture.former_names { names.has(name) }
}

pub type Catalog { pub readonly photos: List<Photo>, pub readonly pictures: Map<Checksum, PhotoId> }
  claim every _, id in @pictures { id < @photos.size }

  // A picture that has been recognized as one photograph is never taken for another.
  claim every method {
    every checksum, photo in (old self).pictures { @pictures.get(checksum) == photo }
  }

pub Catalog is Json

// Whether one of a listing's pictures is recorded as this photograph.
pub spec fn Catalog.is_listed(self, id: PhotoId, listed: [Picture]) -> Bool {
  any picture in listed { @pictures.get(picture.checksum) == id }
}

pub spec fn Catalog.remembers_details(self, earlier: Catalog) -> Bool {
  earlier.photos.size <= @photos.size
    and every id, photo in earlier.photos { @photos[id].remembers(photo) }
}

// Whether it differs from an earlier catalog only by what some of these pictures added to it.
pub spec fn Catalog.adds_to(self, earlier: Catalog, listed: [Picture]) -> Bool {
  (every checksum, id in earlier.pictures { @pictures.get(checksum) == id })
    and @remembers_details(earlier)
    and every id, photo in @photos { earlier.photos.get(id) == photo or @is_listed(id, listed) }
}

// Whether no photograph has come to agree with any more capture details.
spec fn Catalog.agrees_as(self, earlier: Catalog) -> Bool {
  every id, photo in @photos {
    every details: Capture {
      if photo.ever_agreed(details) {
        earlier.photos.get(id) is some(was) and was.ever_agreed(details)
      }
    }
  }
}

pub fn Catalog.unknown_among(self, listed: [Picture]) -> List<Picture> {
  listed.filter(picture => not @pictures.has(picture.checksum))
}

pub fn Catalog.empty() -> Catalog { Catalog { photos: [], pictures: Map() } }

// Notes a picture's details. One that isn't known yet becomes an export of `same_as`, or else a new
// photograph.
pub fn Catalog.record(edit self, picture: Picture, same_as: PhotoId? = none) {
  claim @pictures.get(picture.checksum)
    == ((old @pictures).get(picture.checksum) else same_as else (old @photos).size)
  claim every other: Checksum {
    other == picture.checksum or @pictures.get(other) == (old @pictures).get(other)
  }

  claim @remembers_details(old self)
  claim every other, photo in @photos {
    (old @photos).get(other) == photo or @pictures.get(picture.checksum) == other
  }

  claim @pictures.get(picture.checksum) is some(recorded)
    and @photos.size == max((old @photos).size, recorded + 1)
    and @photos[recorded].capture
      == capture.updated((old @photos).get(recorded)?.capture, picture.capture)
    and has_names_of(picture, @photos[recorded].names)

  claim @pictures.get(picture.checksum) is some(recorded)
    and every was in @photos[recorded].earlier_captures {
      (old @photos).get(recorded) is some(photo)
        and (photo.capture == was or photo.earlier_captures.has(was))
    }

  id = @pictures.get(picture.checksum) else same_as else @photos.size
  if id == @photos.size { @photos.push(Photo {}) }
  @pictures[picture.checksum] = id

  edit photo = @photos[id]

  // Details that are only filled in aren't kept, or they'd agree with every frame of a burst.
  if photo.capture is some(was) and picture.capture is some(now) and not was.agrees_with(now) {
    photo.earlier_captures.push_unique(was)
  }

  photo.capture = capture.updated(photo.capture, picture.capture)
  for name in picture.names + picture.former_names { photo.names.push_unique(name) }
  for gallery in picture.galleries { photo.galleries.push_unique(gallery) }
}

// A photograph with no recorded picture in this listing keeps the last names that it has.
pub fn Catalog.note_last_names(edit self, listed: [Picture]) {
  claim identical(@pictures, old @pictures)
  claim @photos.size == (old @photos).size
  claim every id, photo in @photos {
    photo == Photo { ..(old @photos)[id], last_names: photo.last_names }
      and (photo == (old @photos)[id] or @is_listed(id, listed))
  }

  claim @agrees_as(old self)

  var shown = Map<PhotoId, List<Name>>()
  for picture in listed {
    invariant every id, _ in shown { @is_listed(id, listed) }

    id = @pictures.get(picture.checksum) else continue
    for name in picture.names { shown.get_or_insert(id, []).push_unique(name) }
  }

  for id, edit photo in @photos {
    if shown.get(id) is some(names) { photo.last_names = names }
  }
}

// Returns the photographs that weren't withdrawn already.
pub fn Catalog.withdraw_all_but(edit self, kept: Set<PhotoId>) -> List<PhotoId> {
  claim identical(@pictures, old @pictures)
  claim @photos.size == (old @photos).size
  claim every id, photo in @photos {
    photo == Photo { ..(old @photos)[id], is_withdrawn: not kept.has(id) }
  }

  claim @agrees_as(old self)

  var newly_withdrawn = List<PhotoId>()
  for id, edit photo in @photos {
    if not photo.is_withdrawn and not kept.has(id) { newly_withdrawn.push(id) }
    photo.is_withdrawn = not kept.has(id)
  }

  newly_withdrawn
}
