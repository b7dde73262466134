// All that's remembered from one publication to the next, and the step that adds a publication.
part imports/owners, imports/serving, imports/serving_rules, proofs/imports

import ./address { Address }
import ./address_book { AddressBook, Page }
import ./catalog { Catalog, PhotoId }
import ./galleries
import ./gallery_record { Gallery }
import ./imports/import_book { Imports, Target }
import ./last_questions { LastQuestions }
import ./likeliest
import ./listing { Checksum, Entry }
import ./picture { gather }
import ./picture_questions
import ./recognition
import ./redirects { Rule }
import ./sheet
import ./successors
import ./whereabouts { Whereabouts, has_page }

pub data Ledger {
  catalog: Catalog,
  addresses: AddressBook,
  galleries: Map<Address, Gallery>,
  answers: Map<Checksum, recognition.Answer>,
  imports: Imports = Imports.empty(),
  last_questions: LastQuestions = :nothing_uncertain,
}

// What the site should serve.
pub data Publication {
  pages: Map<Address, Page>,
  photo_rules: Map<Address, Rule>,
  gallery_rules: Map<Address, Rule>,
  import_rules: Map<Address, Rule>,  // For the imported addresses that no publication has given.
  photo_addresses: Map<PhotoId, Address>,  // An address to call each photograph by.
  doubted: Set<PhotoId>,
  held: Set<PhotoId>,
  newly_withdrawn: List<PhotoId>,
  picture_questions: List<picture_questions.Question>,
  gallery_questions: List<successors.Question>,
}

// Returns every address that has a rule, whichever kind of owner it has.
pub fn Publication.rules(self) -> List<(Str, read Rule)> {
  var all = List<(Str, read Rule)>()
  for used, rule in @gallery_rules { all.push((used, rule)) }
  for used, rule in @photo_rules { all.push((used, rule)) }
  for used, rule in @import_rules { all.push((used, rule)) }
  all
}

pub fn Publication.question_count(self) -> Int { @picture_questions.size + @gallery_questions.size }

pub fn Ledger.empty() -> Ledger {
  Ledger {
    catalog: Catalog.empty(),
    addresses: AddressBook.empty(),
    galleries: Map(),
    answers: Map(),
  }
}

// Whether the parts refer to the same photographs, as they may not after an edit by hand or a
// merge. A stray id would go to the next new photograph, and bring another's addresses with it.
pub fn Ledger.is_consistent(self) -> Bool {
  all = Set.of(List.filled_by(@catalog.photos.size, id => PhotoId(id)))
  Set.of(@catalog.pictures.values()) == all
    and Set.of(@addresses.owners.values()) == all
    and @addresses.last_shown.all(
      (used, file) => @catalog.pictures.get(file) is some(id) and @addresses.owners.get(used) == id
    )
    and @galleries.all((_, gallery) => gallery.members.all(member => all.has(member.photo)))
    and @galleries.all((_, gallery) => gallery.departed.all(member => all.has(member.photo)))
    and @answers.all((_, answer) => if answer is :same_as(id) { all.has(id) } else { true })
    and @imports.targets.all((_, target) => if target is :photo(id) { all.has(id) } else { true })
    and @last_questions.asked()?.all((_, pictures) => pictures.all((_, id) => all.has(id))) != false
}

// Whether any picture has an open question, or an answer that hasn't been used.
pub fn Ledger.has_uncertain_pictures(self) -> Bool {
  @answers.any((_, answer) => answer is not :lapsed)
}

// Whether galleries and photographs each have their own kind of address, so that they can't share
// one, even with or without its last slash.
pub fn Ledger.has_proper_addresses(self) -> Bool {
  @addresses.has_photo_addresses() and every used, _ in @galleries {
    address.is_gallery(used) and address.has_one_last_slash(used)
  }
}

// Whether a publication has given it to a photograph or a gallery.
pub fn Ledger.has_address(self, used: Address) -> Bool {
  @addresses.owners.has(used) or @galleries.has(used)
}

// Whether it has all of an earlier ledger's addresses and pictures, for the same photographs, their
// capture details, every picture that was asked about, and every photograph that each gallery has
// shown, and its imports.
pub spec fn Ledger.remembers(self, earlier: Ledger) -> Bool {
  (every used, photo in earlier.addresses.owners { @addresses.owners.get(used) == photo })
    and (every checksum, photo in earlier.catalog.pictures {
      @catalog.pictures.get(checksum) == photo
    })
    and @catalog.remembers_details(earlier.catalog)
    and (every checksum, _ in earlier.answers {
      @answers.has(checksum) or @catalog.pictures.has(checksum)
    })
    and (every used, was in earlier.galleries {
      @galleries.get(used) is some(now) and now.remembers(was)
    })
    and @remembers_imports(earlier)
}

pub spec fn Ledger.has_on_record(self, publication: Publication) -> Bool {
  every live, page in publication.pages {
    @addresses.owners.get(live) == page.photo
      and @catalog.pictures.get(page.entry.checksum) == page.photo
      and @galleries.get(page.entry.gallery_address) is some(gallery)
      and gallery.has_shown(page.photo)
  }
}

pub fn Ledger.publish(edit self, entries: [Entry]) -> Publication {
  // An address stays with its photograph, and only ever shows a picture of that photograph.
  claim @remembers(old self), @has_on_record(result)

  // Each address remembers the file that it last showed, and no other export takes it while that
  // file is listed with the same gallery and title.
  claim @addresses.has_noted(result.pages, old @addresses)
  claim (old @addresses).is_respected_by(result.pages)

  // While that file has a page, the address redirects to no other.
  claim every used, rule in result.photo_rules {
    @addresses.owners.get(used) is some(photo)
      and redirects.follows_file(rule, photo, @addresses.last_shown.get(used), result.pages)
  }

  // Galleries and photographs keep to their own kinds of address.
  claim if (old self).has_proper_addresses() and listing.have_gallery_addresses(entries) {
    @has_proper_addresses()
  }

  // Every row of the listing has a page, unless its picture isn't in the catalog yet.
  claim every entry in entries {
    if @catalog.pictures.has(entry.checksum) {
      any _, page in result.pages { page.entry == entry }
    }
  }

  // Nothing has a page unless it's listed, so a withdrawn photograph has none.
  claim every _, page in result.pages { entries.has(page.entry) }

  // Any other row has a question that's waiting for its answer, and no other picture has one.
  claim every entry in entries {
    picture_questions.is_asked(entry.checksum, result.picture_questions)
      != @catalog.pictures.has(entry.checksum)
  }

  claim every question in result.picture_questions {
    @answers.get(question.picture.checksum) == :awaited
      and gather(entries).has(question.picture)
      and picture_questions.has_grounds(question, @catalog.photos)
  }

  // The questions are remembered under just the galleries that list their pictures. `likeliest` may
  // not pick between tied candidates, or give one photograph to two pictures.
  claim match @last_questions {
    :ranked(asked, clear) => last_questions.are_by_gallery(asked, result.picture_questions, entries)
      and likeliest.are_clear(clear, result.picture_questions)
    :nothing_uncertain => result.picture_questions.is_empty() and not @has_uncertain_pictures()
    :unranked(_) | :unrecorded | :only_clear(_) => false
  }

  // No answer is made up, and none is dropped before it's used.
  claim recognition.keeps_answers(@answers, old @answers, @catalog)

  // No picture is taken for an earlier photograph, or for a new one, by a guess.
  claim every picture in gather(entries) {
    if @catalog.pictures.get(picture.checksum) is some(id) {
      recognition.is_no_guess(picture, id, old @catalog, @catalog, old @answers, gather(entries))
    } else {
      recognition.is_stranger(picture, old @catalog, old @answers)
    }
  }

  // A photograph without a page is held for just as long as an uncertain picture resembles it.
  claim every id: PhotoId {
    result.held.has(id)
      == ((old @catalog).photos.get(id) is some(photo)
        and not redirects.is_shown(id, result.pages)
        and picture_questions.is_in_question(photo, result.picture_questions))
  }

  // Those are in doubt, and so is any other photograph that a question offers.
  claim every id in result.held { result.doubted.has(id) }
  claim picture_questions.are_rightly_doubted(
    result.doubted, result.picture_questions, @catalog.photos,
  )

  claim every id, photo in @catalog.photos {
    photo.is_withdrawn == not (redirects.is_shown(id, result.pages) or result.held.has(id))
  }

  // No address is forgotten.
  claim every used, _ in @addresses.owners {
    result.pages.has(used) or result.photo_rules.has(used)
  }

  claim every used, _ in @galleries {
    has_page(used, result.pages) or result.gallery_rules.has(used)
  }

  // No live page has a rule, and a redirect reaches a live page. A photograph's reaches its own.
  claim every used, rule in result.photo_rules {
    not result.pages.has(used)
      and @addresses.owners.get(used) is some(photo)
      and redirects.suits_photo(rule, photo, result.pages, result.held)
  }

  claim every used, rule in result.gallery_rules {
    not has_page(used, result.pages)
      and if rule is :moved(target) { has_page(target, result.pages) }
  }

  // A gallery's record tells its last pictures from those that left, and says where else each was.
  claim gallery_record.are_recorded(
    @galleries,
    old @galleries,
    result.pages,
    result.whereabouts(entries),
  )

  // A vanished gallery's rule comes from an answer or from where its pictures are, never a guess.
  claim successors.are_decided(
    result.gallery_rules,
    @galleries,
    old @galleries,
    result.whereabouts(entries),
  )
  claim successors.are_asked_about(
    result.gallery_questions,
    result.gallery_rules,
    old @galleries,
    result.whereabouts(entries),
  )

  // No gallery is marked gone unasked while any of its photographs is shown.
  claim every used, rule in result.gallery_rules {
    if rule is :gone {
      (old @galleries).get(used) is some(gallery)
        and successors.may_be_gone(gallery, result.pages, result.held)
    }
  }

  // An imported address has a rule of its own just until a publication gives it.
  claim identical(@imports, old @imports)
  claim @are_import_rules(
    result.import_rules, result.pages, result.held, result.gallery_rules, entries,
  )

  // Every imported address is live, gone, on hold, or one step from a live page.
  claim result.answers_at_all(@imports.addresses)

  // It keeps its owner, and never shows or leads to a photograph that it wasn't imported for.
  claim if (old self).can_publish(entries) {
    @keeps_import_owners(old self) and result.reaches_only_owners(old self, @catalog)
  }

  doubts = recognition.recognize(edit @catalog, edit @answers, gather(entries))

  @last_questions = if @has_uncertain_pictures() {
    :ranked(last_questions.by_gallery(doubts.questions, entries), doubts.clear)
  } else {
    :nothing_uncertain
  }

  // An uncertain picture isn't in the catalog, so it gets no page until it's settled.
  recognized =
    entries.filter_map(entry => Page { photo: try @catalog.pictures.get(entry.checksum), entry })
  pages = @addresses.assign(recognized, @imports.resolved_targets(@catalog))
  newly_withdrawn =
    @catalog.withdraw_all_but(Set.of(recognized.map(page => page.photo)).union(doubts.held))

  site = Whereabouts.new(pages, listed_galleries(entries), doubts.held, doubts.doubted)
  vanished = galleries.update(edit @galleries, pages, site)
  prove every _, page in pages { entries.has(page.entry) }
  prove if (old self).has_proper_addresses() and listing.have_gallery_addresses(entries) {
    @has_proper_addresses()
  } by {
    prove @addresses.has_photo_addresses()
    prove every used, _ in @galleries {
      address.is_gallery(used) and address.has_one_last_slash(used)
    }
  }

  photo_rules = redirects.for_photos(
    @addresses.owners, @addresses.last_shown, pages, doubts.held, vanished.rules,
  )
  import_rules = @import_rules(pages, doubts.held, vanished.rules, entries)
  publication = Publication {
    pages,
    photo_rules,
    gallery_rules: vanished.rules,
    import_rules,
    photo_addresses: @addresses.by_photo(pages),
    doubted: doubts.doubted,
    held: doubts.held,
    newly_withdrawn,
    picture_questions: doubts.questions,
    gallery_questions: vanished.questions,
  }

  proof every_import_is_answered(self, publication, entries)
  prove if (old self).can_publish(entries) {
    @keeps_import_owners(old self) and publication.reaches_only_owners(old self, @catalog)
  } by {
    prove @has_proper_addresses()
    imports_keep_their_owners(self, old self, entries)
    imports_reach_their_owners(self, old self, publication, entries)
  }

  publication
}

fn listed_galleries(entries: [Entry]) -> Set<Address> {
  claim every used: Address {
    result.has(used) == any entry in entries { entry.gallery_address == used }
  }

  Set.of(entries.map(entry => entry.gallery_address))
}

spec fn Publication.whereabouts(self, entries: [Entry]) -> Whereabouts {
  Whereabouts.new(@pages, listed_galleries(entries), @held, @doubted)
}
