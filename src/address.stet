// Readable addresses, made from the names that the photographer gave her galleries and pictures.
import unicode

// A path on the site: /iceland/ for a gallery, and /iceland/harbour-at-dawn/ for a photograph. One
// that's imported from an earlier site may have any form, such as /Photos/42.html or /?p=7.
pub type Address = Text

// A static site makes a folder of each name in an address, and most disks allow 255 bytes for one.
const max_slug_bytes = 120

// A character has up to four bytes in UTF-8, and each is escaped as three.
const max_escaped_char_bytes = 12

// A gallery's address has two slashes.
pub fn is_gallery(address: Str) -> Bool { slash_count(address) == 2 }

// Whether a photograph may have it: it ends in one slash, and can't be taken for a gallery's.
pub fn is_photo(address: Str) -> Bool { not is_gallery(address) and has_one_last_slash(address) }

pub fn has_one_last_slash(address: Str) -> Bool {
  address.bytes.last() == '/' and address.get(address.size - 2) != '/'
}

pub fn is_address(text: Str) -> Bool {
  text.starts_with("/") and text.ends_with("/") and slash_count(text) is 2 | 3
}

pub fn slash_count(address: Str) -> Int { address.bytes.count(byte => byte == '/') }

pub fn of_gallery(name: Str) -> Address {
  claim is_gallery(result), has_one_last_slash(result)

  "/{slug(name) else "gallery"}/"
}

// The address that a picture gets unless another photograph has had it.
pub fn of_picture(gallery: Str, title: Str, file: Str) -> Address {
  claim slash_count(result) == slash_count(gallery) + 1, has_one_last_slash(result)

  "{gallery}{slug(title) else slug(file_stem(file)) else "photo"}/"
}

// Returns the address of the gallery that a photograph's address is in.
pub fn gallery_of(photo: Str) -> Address { "{photo.trim_suffix("/").cut_last('/').0}/" }

// Addresses that differ only by last slashes share this form, which is the one that publish gives.
pub fn with_last_slash(address: Str) -> Address {
  claim has_one_last_slash(result)
  claim if has_one_last_slash(address) { result == address }

  "{address.trim_end_chars("/")}/"
}

pub proof fn a_last_slash_makes_no_difference(address: Text, longer: Text) {
  require longer.bytes == address.bytes + ['/']
  claim with_last_slash(longer) == with_last_slash(address)
}

pub fn with_number(plain: Str, number: Int) -> Address {
  claim slash_count(result) >= slash_count(plain), has_one_last_slash(result)

  "{plain.trim_suffix("/")}-{number}/"
}

// Undoes `with_number`. Returns none if the address doesn't end in a number.
pub fn without_number(numbered: Str) -> Address? {
  (plain, some(number)) = numbered.trim_suffix("/").cut_last('-') else return none
  if number.to_u64() is none { none } else { "{plain}/" }
}

// Reads a link to an earlier site. Returns none if it has no address that can be imported.
pub fn of_link(link: Str) -> Address? {
  decoded = decode_non_ascii(link)
  if decoded.has('#') or decoded.has_controls() or decoded.chars.any(char => char.is_space()) {
    return none
  }

  path = without_host(decoded)
  if path.starts_with("/") and path != "/" { path } else { none }
}

fn without_host(link: Str) -> Str {
  (scheme, some(rest)) = link.cut_text("://") else return link
  if scheme.lower_ascii() is not "http" | "https" { return link }
  rest[(rest.bytes.find_in(ascii_set("/?")) else rest.size)..]
}

// Other escapes are kept, since %2F or %3F doesn't mean the same as its character.
fn decode_non_ascii(link: Str) -> Text {
  var decoded = "", rest = link
  while rest.find('%') is some(at) {
    escapes = rest[at..].first_bytes(max_escaped_char_bytes)
    if escapes.percent_decode_lenient().decode_char(0) is some((char, size)) and size > 1 {
      decoded.add("{rest[..at]}{char}")
      rest = rest[at + 3 * size..]
    } else {
      decoded.add(rest[..at + 1])
      rest = rest[at + 1..]
    }
  }

  decoded + rest
}

// Returns a file's name without its folder and its extension.
pub fn file_stem(file: Str) -> Str {
  name = file.split_in(ascii_set("/\\")).last() else file
  (stem, some(extension)) = name.cut_last('.') else return name
  is_extension = 2 <= extension.size <= 4
    and extension.bytes.all(byte => byte.is_letter() or byte.is_digit())
    and extension.bytes.any(byte => byte.is_letter())
  if is_extension and not stem.is_empty() { stem } else { name }
}

// Returns the words of a name in lower case and joined by hyphens, or none if it has no words.
// Latin letters lose their accents. Other scripts are kept, since their marks are part of a word.
fn slug(name: Str) -> Text? {
  claim if result is some(text) { not text.is_empty() and not text.bytes.has('/') }

  var spelled = "", takes_marks = false
  for char in unicode.nfkd(unicode.fold_full(unicode.nfkd(name))).chars {
    if unicode.is_default_ignorable(char) or char is '\'' | '’' { continue }
    if unicode.category(char) is :nonspacing_mark | :spacing_mark {
      if takes_marks { spelled.push_char(char) }
    } else if unicode.is_letter(char) or unicode.is_digit(char) {
      if ascii_spelling(char) is some(letters) {
        spelled.add(letters)
      } else {
        spelled.push_char(char)
      }

      takes_marks = unicode.is_letter(char) and unicode.script(char) is not :latin
    } else {
      spelled.push('/')
      takes_marks = false
    }
  }

  // The words are parted at slashes, so that none can hold one.
  words = unicode.nfc(spelled).split('/').filter(word => not word.is_empty()).join("-")
  short = shortened(words)
  if short.is_empty() { none } else { short }
}

// Cuts a long slug between two words if it can.
fn shortened(words: Str) -> Str {
  if words.size <= max_slug_bytes { return words }
  words.first_bytes(max_slug_bytes).cut_last('-').0
}

// The Latin letters that Unicode doesn't split into a plain letter and an accent.
table ascii_spelling(letter: Char) -> Str? {
  'æ'        => "ae"
  'œ'        => "oe"
  'ø'        => "o"
  'ð' or 'đ' => "d"
  'þ'        => "th"
  'ł'        => "l"
  'ı'        => "i"
  else       => none
}
