// One exported file, with all that the listing says about it.
import unicode
import ./address { Address }
import ./capture { Capture }
import ./listing { Checksum, Entry }

// A file's name without its folder, extension or case, so that IMG_7.CR2 is the same as img_7.jpg.
pub type Name = Text

pub data Picture {
  checksum: Checksum,
  label: Text,  // How to describe it to the photographer.
  capture: Capture? = none,
  names: List<Name> = [],
  former_names: List<Name> = [],
  galleries: List<Address> = [],
}

pub spec fn are_distinct(pictures: [Picture]) -> Bool {
  every at, picture in pictures {
    every other in 0..at { pictures[other].checksum != picture.checksum }
  }
}

// Whether it has all of its rows' clues, and no name or capture details that they don't give.
spec fn Picture.is_made_of(self, entries: [Entry]) -> Bool {
  (every entry in entries {
    if entry.checksum == @checksum { @covers(entry) }
  })
    and (every name in @names {
      any entry in entries { entry.checksum == @checksum and name_of(entry.file) == name }
    })
    and (every name in @former_names {
      any entry in entries {
        entry.checksum == @checksum
          and not entry.former_name.is_empty()
          and name_of(entry.former_name) == name
      }
    })
    and if @capture is some(details) {
      any entry in entries {
        entry.checksum == @checksum and capture.agrees(entry.capture, details)
      }
    }
}

spec fn Picture.covers(self, entry: Entry) -> Bool {
  @names.has(name_of(entry.file))
    and (entry.former_name.is_empty() or @former_names.has(name_of(entry.former_name)))
    and @galleries.has(entry.gallery_address)
    and (entry.capture is none or @capture is not none)
}

// Returns one picture for each checksum in the listing.
pub fn gather(entries: [Entry]) -> List<Picture> {
  claim every entry in entries {
    any picture in result { picture.checksum == entry.checksum }
  }

  claim every picture in result {
    any entry in entries { picture.checksum == entry.checksum }
  }

  claim are_distinct(result)
  claim every picture in result { picture.is_made_of(entries) }

  var pictures = Map<Checksum, Picture>()
  for at, entry in entries {
    invariant every checksum, gathered in pictures { gathered.checksum == checksum }
    invariant every _, gathered in pictures { gathered.is_made_of(entries[..at]) }
    invariant every done in entries[..at] { pictures.has(done.checksum) }
    invariant every checksum, _ in pictures {
      any done in entries { done.checksum == checksum }
    }

    edit picture = pictures.get_or_insert(entry.checksum, Picture {
      checksum: entry.checksum,
      label: "{entry.file} in {entry.gallery} (line {entry.line})",
    })

    picture.capture = capture.updated(picture.capture, entry.capture)
    picture.names.push_unique(name_of(entry.file))
    if not entry.former_name.is_empty() {
      picture.former_names.push_unique(name_of(entry.former_name))
    }

    picture.galleries.push_unique(entry.gallery_address)
  }

  pictures.values()
}

pub fn Picture.shares_name(self, other: Picture) -> Bool {
  (@names + @former_names).any(name => other.names.has(name) or other.former_names.has(name))
}

fn name_of(file: Str) -> Name { unicode.name_key(address.file_stem(file)) }
