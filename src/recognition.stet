// Works out which photograph each picture in a listing is.
import ./capture { CaptureIndex }
import ./catalog { Catalog, Photo, PhotoId }
import ./picture { Name, Picture }

// The catalog's photographs, arranged for looking up.
type Archive {
  captures: CaptureIndex,
  by_name: Map<Name, List<PhotoId>>,
  listed: Set<PhotoId>,  // Those that have been recognized in this listing.
}

fn Archive.new(known: Catalog, pictures: [Picture]) -> Archive {
  var by_name = Map<Name, List<PhotoId>>()
  for id, photo in known.photos {
    for name in photo.names { by_name.get_or_insert(name, []).push(id) }
  }

  Archive {
    captures: CaptureIndex.new(known.photos.map(photo => photo.capture)),
    by_name,
    listed: Set.of(pictures.filter_map(picture => known.pictures.get(picture.checksum))),
  }
}

// Records each picture in the catalog.
pub fn recognize(edit known: Catalog, pictures: [Picture]) {
  for picture in pictures {
    if known.pictures.has(picture.checksum) { known.record(picture) }
  }

  record_sure_matches(edit known, pictures)
  for picture in unknown(known, pictures) { known.record(picture) }
}

fn unknown(known: Catalog, pictures: [Picture]) -> List<Picture> {
  pictures.filter(picture => not known.pictures.has(picture.checksum))
}

fn record_sure_matches(edit known: Catalog, pictures: [Picture]) {
  archive = Archive.new(known, pictures)
  strangers = unknown(known, pictures)
  rivals = CaptureIndex.new(strangers.map(picture => picture.capture))

  // All are decided before any is recorded, so the order of the listing doesn't matter.
  matches = strangers.map(picture => sure_match(picture, known.photos, archive, rivals))
  for at, picture in strangers {
    if matches[at] is some(id) { known.record(picture, same_as: id) }
  }
}

// A new checksum is an earlier photograph only if the capture details pair them off with no rival
// on either side, and a name confirms it. Names can't tell the frames of a burst apart, since an
// export may number them afresh.
fn sure_match(
  picture: Picture,
  photos: [Photo],
  archive: Archive,
  rivals: CaptureIndex,
) -> PhotoId? {
  id = try archive.captures.only_match(try picture.capture)
  photo = photos[id]
  if archive.listed.has(id) or rivals.only_match(try photo.capture) is none { return none }
  if shares_any(picture.former_names, photo.names) { return id }

  names_another = picture.former_names.any(name => archive.by_name.has(name))
  if shares_any(picture.names, photo.names) and not names_another { id } else { none }
}

fn shares_any(these: [Text], those: [Text]) -> Bool { these.any(text => those.has(text)) }
