// One exported file, with all that the listing says about it.
import unicode
import ./address { Address }
import ./capture { Capture }
import ./listing { Checksum, Entry }

// A file's name without its folder, extension or case, so that IMG_7.CR2 is the same as img_7.jpg.
pub type Name = Text

pub data Picture {
  checksum: Checksum,
  label: Text,  // How to describe it to the photographer.
  capture: Capture? = none,
  names: List<Name> = [],
  former_names: List<Name> = [],
  galleries: List<Address> = [],
}

// Returns one picture for each checksum in the listing.
pub fn gather(entries: [Entry]) -> List<Picture> {
  var pictures = Map<Checksum, Picture>()
  for entry in entries {
    edit picture = pictures.get_or_insert(entry.checksum, Picture {
      checksum: entry.checksum,
      label: "{entry.file} in {entry.gallery} (line {entry.line})",
    })

    picture.capture = capture.updated(picture.capture, entry.capture)
    picture.names.push_unique(name_of(entry.file))
    if not entry.former_name.is_empty() {
      picture.former_names.push_unique(name_of(entry.former_name))
    }

    picture.galleries.push_unique(entry.gallery_address)
  }

  pictures.values()
}

pub fn Picture.shares_name(self, other: Picture) -> Bool {
  (@names + @former_names).any(name => other.names.has(name) or other.former_names.has(name))
}

fn name_of(file: Str) -> Name { unicode.name_key(address.file_stem(file)) }
