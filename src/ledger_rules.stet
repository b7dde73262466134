// What a publication promises, a subject at a time. In each, `self` is the ledger that it leaves,
// and `earlier` is the one that it found.
part of ledger

// Whether it has all of an earlier ledger's addresses and pictures, for the same photographs, their
// capture details, every picture that was asked about, and every photograph that each gallery has
// shown, and its imports.
pub spec fn Ledger.remembers(self, earlier: Ledger) -> Bool {
  (every used, photo in earlier.addresses.owners { @addresses.owners.get(used) == photo })
    and (every checksum, photo in earlier.catalog.pictures {
      @catalog.pictures.get(checksum) == photo
    })
    and @catalog.remembers_details(earlier.catalog)
    and (every checksum, _ in earlier.answers {
      @answers.has(checksum) or @catalog.pictures.has(checksum)
    })
    and (every used, was in earlier.galleries {
      @galleries.get(used) is some(now) and now.remembers(was)
    })
    and @remembers_imports(earlier)
}

pub spec fn Ledger.has_on_record(self, publication: Publication) -> Bool {
  every live, page in publication.pages {
    @addresses.owners.get(live) == page.photo
      and @catalog.pictures.get(page.entry.checksum) == page.photo
      and @galleries.get(page.entry.gallery_address) is some(gallery)
      and gallery.has_shown(page.photo)
  }
}

spec fn Ledger.gives_pages(
  self,
  earlier: Ledger,
  publication: Publication,
  entries: [Entry],
) -> Bool {
  pages = publication.pages

  // Every row of the listing has a page, unless its picture isn't in the catalog yet.
  (every entry in entries {
    if @catalog.pictures.has(entry.checksum) {
      any _, page in pages { page.entry == entry }
    }
  })
    // Nothing has a page unless it's listed, so a withdrawn photograph has none.
    and (every _, page in pages { entries.has(page.entry) })
    // Each address remembers the file that it last showed, and no other export takes it while that
    // file is listed with the same gallery and title.
    and @addresses.has_noted(pages, earlier.addresses)
    and earlier.addresses.is_respected_by(pages)
    // Galleries and photographs keep to their own kinds of address.
    and if earlier.has_proper_addresses() and listing.have_gallery_addresses(entries) {
      @has_proper_addresses()
    }
}

spec fn Ledger.serves_photo_links(self, publication: Publication) -> Bool {
  pages = publication.pages

  // No address is forgotten.
  (every used, _ in @addresses.owners { pages.has(used) or publication.photo_rules.has(used) })
    // No live page has a rule, and a redirect reaches a live page of its own photograph. While the
    // file that the address last showed has a page, it reaches no other.
    and every used, rule in publication.photo_rules {
      not pages.has(used)
        and @addresses.owners.get(used) is some(photo)
        and redirects.suits_photo(rule, photo, pages, publication.held)
        and redirects.follows_file(rule, photo, @addresses.last_shown.get(used), pages)
    }
}

spec fn Ledger.guesses_no_picture(self, earlier: Ledger, pictures: [Picture]) -> Bool {
  // No answer is made up, and none is dropped before it's used.
  recognition.keeps_answers(@answers, earlier.answers, @catalog)
    // No picture is taken for an earlier photograph, or for a new one, by a guess.
    and every picture in pictures {
      if @catalog.pictures.get(picture.checksum) is some(id) {
        recognition.is_no_guess(picture, id, earlier.catalog, @catalog, earlier.answers, pictures)
      } else {
        recognition.is_stranger(picture, earlier.catalog, earlier.answers)
      }
    }
}

spec fn Ledger.asks_about_the_rest(
  self,
  publication: Publication,
  entries: [Entry],
  pictures: [Picture],
) -> Bool {
  questions = publication.picture_questions

  // Any row with no page has a question that's waiting for its answer, and no other picture has
  // one.
  (every entry in entries {
    picture_questions.is_asked(entry.checksum, questions) != @catalog.pictures.has(entry.checksum)
  })
    and (every question in questions {
      @answers.get(question.picture.checksum) == :awaited
        and pictures.has(question.picture)
        and picture_questions.has_grounds(question, @catalog.photos)
    })
    // The questions are remembered under just the galleries that list their pictures. `likeliest`
    // may not pick between tied candidates, or give one photograph to two pictures.
    and match @last_questions {
      :ranked(asked, clear) => last_questions.are_by_gallery(asked, questions, entries)
        and likeliest.are_clear(clear, questions)
      :nothing_uncertain => questions.is_empty() and not @has_uncertain_pictures()
      :unranked(_) | :unrecorded | :only_clear(_) => false
    }
}

spec fn Ledger.holds_or_withdraws(self, earlier: Ledger, publication: Publication) -> Bool {
  Publication { pages, held, doubted, picture_questions: questions, .. } = publication

  // A photograph without a page is held for just as long as an uncertain picture resembles it.
  (every id: PhotoId {
    held.has(id)
      == (earlier.catalog.photos.get(id) is some(photo)
        and not redirects.is_shown(id, pages)
        and picture_questions.is_in_question(photo, questions))
  })
    // Those are in doubt, and so is any other photograph that a question offers.
    and (every id in held { doubted.has(id) })
    and picture_questions.are_rightly_doubted(doubted, questions, @catalog.photos)
    // Any other without a page is withdrawn.
    and every id, photo in @catalog.photos {
      photo.is_withdrawn == not (redirects.is_shown(id, pages) or held.has(id))
    }
}

spec fn Ledger.serves_gallery_links(
  self,
  earlier: Ledger,
  publication: Publication,
  site: Whereabouts,
) -> Bool {
  Publication { pages, held, gallery_rules: rules, gallery_questions: questions, .. } = publication

  // No address is forgotten.
  (every used, _ in @galleries { has_page(used, pages) or rules.has(used) })
    // No live gallery has a rule, and a redirect reaches a live one.
    and (every used, rule in rules {
      not has_page(used, pages) and if rule is :moved(target) { has_page(target, pages) }
    })
    // A record tells its last pictures from those that left, and says where else each was.
    and gallery_record.are_recorded(@galleries, earlier.galleries, pages, site)
    // A vanished gallery's rule comes from an answer or from where its pictures are, never a guess.
    and successors.are_decided(rules, @galleries, earlier.galleries, site)
    and successors.are_asked_about(questions, rules, earlier.galleries, site)
    // No gallery is marked gone unasked while any of its photographs is shown.
    and every used, rule in rules {
      if rule is :gone {
        earlier.galleries.get(used) is some(gallery)
          and successors.may_be_gone(gallery, pages, held)
      }
    }
}

spec fn Ledger.serves_imported_links(
  self,
  earlier: Ledger,
  publication: Publication,
  entries: [Entry],
) -> Bool {
  Publication { pages, held, gallery_rules, import_rules, .. } = publication

  // An imported address has a rule of its own just until a publication gives it.
  identical(@imports, earlier.imports)
    and @are_import_rules(import_rules, pages, held, gallery_rules, entries)
    // Every imported address is live, gone, on hold, or one step from a live page.
    and publication.answers_at_all(@imports.addresses)
    // It keeps its owner, and never shows or leads to a photograph that it wasn't imported for.
    and if earlier.can_publish(entries) {
      @keeps_import_owners(earlier) and publication.reaches_only_owners(earlier, @catalog)
    }
}
