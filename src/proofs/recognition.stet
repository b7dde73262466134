// What each stage of recognition leaves for the next.
part of recognition

spec fn Archive.can_find(self, id: PhotoId, photo: Photo) -> Bool {
  id < @captures.captures.size
    and @captures.captures[id] == photo.capture
    and is_under_names(id, photo.names, @by_name)
}

spec fn is_under_names(id: PhotoId, names: [Name], by_name: Map<Name, List<PhotoId>>) -> Bool {
  every name in names { by_name.get(name) is some(ids) and ids.has(id) }
}

spec fn is_as_answered(
  picture: Picture,
  was: Catalog,
  now: Catalog,
  answers: Map<Checksum, Answer>,
) -> Bool {
  recorded = now.pictures.get(picture.checksum)
  if was.pictures.get(picture.checksum) is some(earlier) { return recorded == earlier }
  match answers.get(picture.checksum) {
    some(:same_as(chosen)) => recorded == chosen
    some(:new) => recorded is some(id) and id >= was.photos.size
    some(:awaited) | none => recorded is none
  }
}

// A photograph only comes to match a picture's capture details by a new picture that does.
spec fn has_no_other_details(now: Catalog, was: Catalog, pictures: [Picture]) -> Bool {
  every id, photo in now.photos {
    every picture in pictures {
      if picture.capture is some(details) and capture.agrees(photo.capture, details) {
        capture.agrees(was.photos.get(id)?.capture, details) or any other in pictures {
          not was.pictures.has(other.checksum)
            and now.pictures.get(other.checksum) == id
            and capture.agrees(other.capture, details)
        }
      }
    }
  }
}

spec fn is_sure(picture: Picture, id: PhotoId, known: Catalog, pictures: [Picture]) -> Bool {
  known.photos.get(id) is some(photo)
    and clues.share_details(picture, photo)
    and clues.share_name(picture, photo)
    and not known.is_listed(id, pictures)
    and matches_no_other(picture, id, known.photos)
    and every other in pictures {
      known.pictures.has(other.checksum) or not is_rival(other, picture, photo)
    }
}

spec fn are_new_apart(now: Catalog, was: Catalog, pictures: [Picture]) -> Bool {
  every picture in pictures {
    if not was.pictures.has(picture.checksum) and now.pictures.get(picture.checksum) is some(id) {
      id >= was.photos.size
        and stands_alone(picture, id, now, pictures)
        and is_plainly_new(picture, was.photos, was, pictures)
    }
  }
}
