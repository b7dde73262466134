// What the archive's lookups rely on, and what they find.
part of archive

spec fn Archive.can_find(self, id: PhotoId, photo: Photo) -> Bool {
  id < @captures.captures.size
    and @captures.captures[id] == photo.capture
    and is_filed(id, photo.names, @by_name)
    and (@listed.has(id) or every second: Text {
      if photo.has_had_second(second) {
        @unlisted_by_second.get(second) is some(ids) and ids.has(id)
      }
    })
}

pub spec fn Archive.has_earlier_seconds(self, photos: [Photo]) -> Bool {
  every id, photo in photos { is_filed(id, photo.earlier_seconds(), @by_earlier_second) }
}

spec fn is_filed(id: PhotoId, keys: [Text], index: Index) -> Bool {
  every key in keys { index.get(key) is some(ids) and ids.has(id) }
}

spec fn Archive.has_indexed(self, id: PhotoId) -> Bool {
  id < @captures.captures.size
    or (any _, ids in @by_name { ids.has(id) })
    or any _, ids in @unlisted_by_second { ids.has(id) }
}

pub spec fn is_candidate(picture: Picture, photo: Photo, is_listed: Bool) -> Bool {
  opaque

  claim if result { clues.resembles(picture, photo) }
  claim if result and is_listed { clues.share_name(picture, photo) }
  claim if not is_listed and clues.calls_for_question(picture, photo) { result }
  claim if clues.share_details(picture, photo) and clues.share_name(picture, photo) { result }

  found = Clues.between(picture, photo)
  standing: Standing = if is_listed {
    :listed
  } else if photo.is_withdrawn {
    :withdrawn
  } else {
    :missing
  }

  clues.is_candidate(standing, found.capture, found.name, found.shares_gallery)
}

pub spec fn has_candidate(picture: Picture, known: Catalog, pictures: [Picture]) -> Bool {
  opaque
  any id, photo in known.photos { is_candidate(picture, photo, known.is_listed(id, pictures)) }
}

pub spec fn have_candidates(known: Catalog, pictures: [Picture]) -> Bool {
  every picture in pictures {
    known.pictures.has(picture.checksum) or has_candidate(picture, known, pictures)
  }
}
