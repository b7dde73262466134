// Looks up the earlier photographs that a picture with a new checksum may be.
part proofs/archive

import ./capture { Capture, CaptureIndex }
import ./catalog { Catalog, Photo, PhotoId }
import ./clues { Clues, Rank, Standing }
import ./picture { Name, Picture }

pub data Candidate { photo: PhotoId, clues: Clues, standing: Standing }

pub fn Candidate.rank(self) -> Rank { @clues.rank(@standing) }

// Whether the likeliest come first.
pub spec fn are_ranked(candidates: [Candidate]) -> Bool {
  every at, later in candidates {
    every before in 0..at { candidates[before].rank() <= later.rank() }
  }
}

// The photographs that are filed under each key.
type Index = Map<Text, List<PhotoId>>

// The catalog's photographs, arranged for looking up.
pub type Archive {
  pub readonly captures: CaptureIndex,
  by_name: Index,
  by_earlier_second: Index,
  pub readonly listed: Set<PhotoId>,  // Those that have been recognized in this listing.
  unlisted_by_second: Index,
}

pub fn Archive.new(known: Catalog, pictures: [Picture]) -> Archive {
  claim result.captures.captures == known.photos.map(photo => photo.capture)
  claim every id, photo in known.photos { result.can_find(id, photo) }
  claim result.has_earlier_seconds(known.photos)
  claim every id: PhotoId {
    if result.has_indexed(id) { id < known.photos.size }
  }

  claim every id: PhotoId { result.listed.has(id) == known.is_listed(id, pictures) }
  claim every second, ids in result.unlisted_by_second {
    ids.first() is some(id)
      and not result.listed.has(id)
      and known.photos.get(id) is some(photo)
      and photo.has_had_second(second)
  }

  listed = Set.of(pictures.filter_map(picture => known.pictures.get(picture.checksum)))
  Archive {
    captures: CaptureIndex.new(known.photos.map(photo => photo.capture)),
    by_name: index_by(known.photos.map(photo => photo.names)),
    by_earlier_second: index_by(known.photos.map(photo => photo.earlier_seconds())),
    listed,
    unlisted_by_second: index_by(List.filled_by(known.photos.size, id => {
      if listed.has(id) { [] } else { known.photos[id].seconds() }
    })),
  }
}

// Takes each photograph's keys.
fn index_by(keys: [List<Text>]) -> Index {
  claim every id, own in keys { is_filed(id, own, result) }
  claim every key, ids in result {
    not ids.is_empty() and every id in ids { id < keys.size and keys[id].has(key) }
  }

  var index = Index()
  for id, own in keys {
    invariant every done in 0..id { is_filed(done, keys[done], index) }

    for at, key in own {
      invariant every done in 0..id { is_filed(done, keys[done], index) }
      invariant is_filed(id, own[..at], index)

      index.get_or_insert(key, []).push(id)
    }
  }

  index
}

pub fn Archive.standing(self, id: PhotoId, photo: Photo) -> Standing {
  if @listed.has(id) { :listed } else if photo.is_withdrawn { :withdrawn } else { :missing }
}

// Whether a photograph other than this one used to have details that agree with these.
pub fn Archive.another_once_had(self, details: Capture, id: PhotoId, photos: [Photo]) -> Bool {
  proved require @has_earlier_seconds(photos)
  claim result or every other, photo in photos {
    other == id or every was in photo.earlier_captures { not was.agrees_with(details) }
  }

  others = @by_earlier_second.get(details.second) else return false
  others.any(
    other => other != id and photos[other].earlier_captures.any(was => was.agrees_with(details))
  )
}

pub fn Archive.has_name(self, name: Name) -> Bool { @by_name.has(name) }

pub fn Archive.ranked_candidates(self, picture: Picture, photos: [Photo]) -> List<Candidate> {
  claim every found in result {
    photos.get(found.photo) is some(photo)
      and is_candidate(picture, photo, @listed.has(found.photo))
      and @has_indexed(found.photo)
  }

  claim every id, photo in photos {
    if @can_find(id, photo) and is_candidate(picture, photo, @listed.has(id)) {
      any found in result { found.photo == id }
    }
  }

  claim are_ranked(result)

  var found = @related_to(picture).filter_map(id => @as_candidate(picture, id, photos[id]))
  prove every id, photo in photos {
    if @can_find(id, photo) and is_candidate(picture, photo, @listed.has(id)) {
      any candidate in found { candidate.photo == id }
    }
  }

  found.sort_by(candidate => candidate.rank())
  found
}

// Stops at the first, since thousands of photographs may share a second or a name.
pub fn Archive.has_candidate_for(self, picture: Picture, photos: [Photo]) -> Bool {
  claim if result {
    any id, photo in photos {
      @has_indexed(id) and is_candidate(picture, photo, @listed.has(id))
    }
  } else {
    every id, photo in photos {
      not (@can_find(id, photo) and is_candidate(picture, photo, @listed.has(id)))
    }
  }

  @any_is_candidate(@unlisted_in_second_of(picture), picture, photos)
    or @any_is_candidate(@with_details_of(picture), picture, photos)
    or picture.names.any(name => @any_is_candidate(@named(name), picture, photos))
    or picture.former_names.any(name => @any_is_candidate(@named(name), picture, photos))
}

fn Archive.any_is_candidate(self, ids: [PhotoId], picture: Picture, photos: [Photo]) -> Bool {
  ids.any(id => @as_candidate(picture, id, photos[id]) is not none)
}

fn Archive.as_candidate(self, picture: Picture, id: PhotoId, photo: Photo) -> Candidate? {
  found = Clues.between(picture, photo)
  standing = @standing(id, photo)
  if not clues.is_candidate(standing, found.capture, found.name, found.shares_gallery) {
    return none
  }

  Candidate { photo: id, clues: found, standing }
}

// The photographs that are worth comparing with a picture. Tied candidates keep this order.
fn Archive.related_to(self, picture: Picture) -> Set<PhotoId> {
  claim every id in result { @has_indexed(id) }
  claim if picture.capture is some(taken) and @unlisted_by_second.get(taken.second) is some(ids) {
    every id in ids { result.has(id) }
  }

  claim every name in picture.names + picture.former_names {
    if @by_name.get(name) is some(ids) {
      every id in ids { result.has(id) }
    }
  }

  var related = Set<PhotoId>()
  related.extend(@with_details_of(picture))
  related.extend(@unlisted_in_second_of(picture))
  names = picture.names + picture.former_names
  for at, name in names {
    invariant every done in names[..at] {
      if @by_name.get(done) is some(ids) {
        every id in ids { related.has(id) }
      }
    }

    related.extend(@named(name))
  }

  related
}

fn Archive.with_details_of(self, picture: Picture) -> List<PhotoId> {
  @captures.matches(picture.capture else return [])
}

fn Archive.unlisted_in_second_of(self, picture: Picture) -> [PhotoId] {
  details = picture.capture else return []
  @unlisted_by_second.get(details.second) else []
}

fn Archive.named(self, name: Name) -> [PhotoId] { @by_name.get(name) else [] }
