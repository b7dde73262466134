// All that's remembered from one publication to the next, and the step that adds a publication.
part ledger_rules, imports/owners, imports/serving, imports/serving_rules, proofs/imports

import ./address { Address }
import ./address_book { AddressBook, Page }
import ./catalog { Catalog, PhotoId }
import ./galleries
import ./gallery_record { Gallery }
import ./imports/import_book { Imports, Target }
import ./last_questions { LastQuestions }
import ./likeliest
import ./listing { Checksum, Entry }
import ./picture { Picture, gather }
import ./picture_questions
import ./recognition
import ./redirects { Rule }
import ./sheet
import ./successors
import ./whereabouts { Whereabouts, has_page }

pub data Ledger {
  catalog: Catalog,
  addresses: AddressBook,
  galleries: Map<Address, Gallery>,
  answers: Map<Checksum, recognition.Answer>,
  imports: Imports = Imports.empty(),
  last_questions: LastQuestions = :nothing_uncertain,
}

// What the site should serve.
pub data Publication {
  pages: Map<Address, Page>,
  photo_rules: Map<Address, Rule>,
  gallery_rules: Map<Address, Rule>,
  import_rules: Map<Address, Rule>,  // For the imported addresses that no publication has given.
  photo_addresses: Map<PhotoId, Address>,  // An address to call each photograph by.
  doubted: Set<PhotoId>,
  held: Set<PhotoId>,
  newly_withdrawn: List<PhotoId>,
  picture_questions: List<picture_questions.Question>,
  gallery_questions: List<successors.Question>,
}

// Returns every address that has a rule, whichever kind of owner it has.
pub fn Publication.rules(self) -> List<(Str, read Rule)> {
  var all = List<(Str, read Rule)>()
  for used, rule in @gallery_rules { all.push((used, rule)) }
  for used, rule in @photo_rules { all.push((used, rule)) }
  for used, rule in @import_rules { all.push((used, rule)) }
  all
}

pub fn Publication.question_count(self) -> Int { @picture_questions.size + @gallery_questions.size }

pub fn Ledger.empty() -> Ledger {
  Ledger {
    catalog: Catalog.empty(),
    addresses: AddressBook.empty(),
    galleries: Map(),
    answers: Map(),
  }
}

// Whether the parts refer to the same photographs, as they may not after an edit by hand or a
// merge. A stray id would go to the next new photograph, and bring another's addresses with it.
pub fn Ledger.is_consistent(self) -> Bool {
  all = Set.of(List.filled_by(@catalog.photos.size, id => PhotoId(id)))
  Set.of(@catalog.pictures.values()) == all
    and Set.of(@addresses.owners.values()) == all
    and @addresses.last_shown.all(
      (used, file) => @catalog.pictures.get(file) is some(id) and @addresses.owners.get(used) == id
    )
    and @galleries.all((_, gallery) => gallery.members.all(member => all.has(member.photo)))
    and @galleries.all((_, gallery) => gallery.departed.all(member => all.has(member.photo)))
    and @answers.all((_, answer) => if answer is :same_as(id) { all.has(id) } else { true })
    and @imports.targets.all((_, target) => if target is :photo(id) { all.has(id) } else { true })
    and @last_questions.asked()?.all((_, pictures) => pictures.all((_, id) => all.has(id))) != false
}

// Whether any picture has an open question, or an answer that hasn't been used.
pub fn Ledger.has_uncertain_pictures(self) -> Bool {
  @answers.any((_, answer) => answer is not :lapsed)
}

// Whether galleries and photographs each have their own kind of address, so that they can't share
// one, even with or without its last slash.
pub fn Ledger.has_proper_addresses(self) -> Bool {
  @addresses.has_photo_addresses() and every used, _ in @galleries {
    address.is_gallery(used) and address.has_one_last_slash(used)
  }
}

// Whether a publication has given it to a photograph or a gallery.
pub fn Ledger.has_address(self, used: Address) -> Bool {
  @addresses.owners.has(used) or @galleries.has(used)
}

pub fn Ledger.publish(edit self, entries: [Entry]) -> Publication {
  // An address stays with its photograph, and only ever shows a picture of that photograph.
  claim @remembers(old self), @has_on_record(result)

  // These are spelled out in ledger_rules.stet.
  claim @gives_pages(old self, result, entries)
  claim @serves_photo_links(result)
  claim @guesses_no_picture(old self, gather(entries))
  claim @asks_about_the_rest(result, entries, gather(entries))
  claim @holds_or_withdraws(old self, result)
  claim @serves_gallery_links(
    old self,
    result,
    Whereabouts.new(result.pages, listed_galleries(entries), result.held, result.doubted),
  )
  claim @serves_imported_links(old self, result, entries)

  doubts = recognition.recognize(edit @catalog, edit @answers, gather(entries))
  prove if doubts.questions.first() is some(question) {
    @answers.get(question.picture.checksum) == :awaited and @has_uncertain_pictures()
  }

  @last_questions = if @has_uncertain_pictures() {
    :ranked(last_questions.by_gallery(doubts.questions, entries), doubts.clear)
  } else {
    :nothing_uncertain
  }

  recognized = recognized_pages(@catalog, entries)
  pages = @addresses.assign(recognized, @imports.resolved_targets(@catalog))
  prove every id: PhotoId {
    redirects.is_shown(id, pages) == any page in recognized { page.photo == id }
  }

  newly_withdrawn =
    @catalog.withdraw_all_but(Set.of(recognized.map(page => page.photo)).union(doubts.held))

  site = Whereabouts.new(pages, listed_galleries(entries), doubts.held, doubts.doubted)
  vanished = galleries.update(edit @galleries, pages, site)
  prove every _, page in pages { entries.has(page.entry) }
  prove if (old self).has_proper_addresses() and listing.have_gallery_addresses(entries) {
    @has_proper_addresses()
  } by {
    prove @addresses.has_photo_addresses()
    prove every used, _ in @galleries {
      address.is_gallery(used) and address.has_one_last_slash(used)
    }
  }

  photo_rules = redirects.for_photos(
    @addresses.owners, @addresses.last_shown, pages, doubts.held, vanished.rules,
  )
  import_rules = @import_rules(pages, doubts.held, vanished.rules, entries)
  publication = Publication {
    pages,
    photo_rules,
    gallery_rules: vanished.rules,
    import_rules,
    photo_addresses: @addresses.by_photo(pages),
    doubted: doubts.doubted,
    held: doubts.held,
    newly_withdrawn,
    picture_questions: doubts.questions,
    gallery_questions: vanished.questions,
  }

  proof every_import_is_answered(self, publication, entries)
  prove if (old self).can_publish(entries) {
    @keeps_import_owners(old self) and publication.reaches_only_owners(old self, @catalog)
  } by {
    prove @has_proper_addresses()
    imports_keep_their_owners(self, old self, entries)
    imports_reach_their_owners(self, old self, publication, entries)
  }

  publication
}

// An uncertain picture isn't in the catalog, so it gets no page until it's settled.
fn recognized_pages(known: Catalog, entries: [Entry]) -> List<Page> {
  claim every page in result {
    entries.has(page.entry) and known.pictures.get(page.entry.checksum) == page.photo
  }

  claim every entry in entries {
    if known.pictures.has(entry.checksum) {
      any page in result { page.entry == entry }
    }
  }

  claim every id: PhotoId {
    known.is_listed(id, gather(entries)) == any page in result { page.photo == id }
  }

  entries.filter_map(entry => Page { photo: try known.pictures.get(entry.checksum), entry })
}

fn listed_galleries(entries: [Entry]) -> Set<Address> {
  claim every used: Address {
    result.has(used) == any entry in entries { entry.gallery_address == used }
  }

  Set.of(entries.map(entry => entry.gallery_address))
}
