// One exported file, with all that the listing says about it.
import unicode
import ./address { Address }
import ./capture { Capture }
import ./listing { Checksum, Entry }

// A file's name without its folder, extension or case, so that IMG_7.CR2 is the same as img_7.jpg.
pub type Name = Text

pub data Picture {
  checksum: Checksum,
  label: Text,  // How to describe it to the photographer.
  capture: Capture? = none,
  names: List<Name> = [],
  former_names: List<Name> = [],
  galleries: List<Address> = [],
}

pub spec fn are_distinct(pictures: [Picture]) -> Bool {
  every at, picture in pictures {
    every other in 0..at { pictures[other].checksum != picture.checksum }
  }
}

// Returns one picture for each checksum in the listing.
pub fn gather(entries: [Entry]) -> List<Picture> {
  claim every entry in entries {
    any picture in result { picture.checksum == entry.checksum }
  }

  claim every picture in result {
    any entry in entries { picture.checksum == entry.checksum }
  }

  claim are_distinct(result)

  var pictures = Map<Checksum, Picture>()
  for at, entry in entries {
    invariant every checksum, gathered in pictures { gathered.checksum == checksum }
    invariant every done in entries[..at] { pictures.has(done.checksum) }
    invariant every checksum, _ in pictures {
      any done in entries { done.checksum == checksum }
    }

    edit picture = pictures.get_or_insert(entry.checksum, Picture {
      checksum: entry.checksum,
      label: "{entry.file} in {entry.gallery} (line {entry.line})",
    })

    picture.capture = capture.updated(picture.capture, entry.capture)
    picture.names.push_unique(name_of(entry.file))
    if not entry.former_name.is_empty() {
      picture.former_names.push_unique(name_of(entry.former_name))
    }

    picture.galleries.push_unique(entry.gallery_address)
  }

  pictures.values()
}

pub fn Picture.shares_name(self, other: Picture) -> Bool {
  (@names + @former_names).any(name => other.names.has(name) or other.former_names.has(name))
}

fn name_of(file: Str) -> Name { unicode.name_key(address.file_stem(file)) }
