part of entries

spec fn are_links(links: [Pairing], pour: Pour, proposals: Proposals) -> Bool {
  pour.matches.all(it => links.has(it.pairing))
    and proposals.clear.all(it => links.has(it.pairing))
    and proposals.tied.all(it => links.has(it.pairing))
    and every link in links {
      pour.matches.any(it => it.pairing == link)
        or proposals.clear.any(it => it.pairing == link)
        or proposals.tied.any(it => it.pairing == link)
    }
}

spec fn is_finding_for(finding: Finding, pieces: Group, pour: Pour, proposals: Proposals) -> Bool {
  is_undecided = not pour.matches.any(it => pieces.castings.has(it.pairing.casting))
    and not proposals.clear.any(it => pieces.castings.has(it.pairing.casting))
  match finding {
    :confirmed(made) => pour.matches.has(made) and pieces.castings.has(made.pairing.casting)
    :proposed(pairing) =>
      proposals.clear.any(it => it.pairing == pairing) and pieces.castings.has(pairing.casting)
    :tied(options) => is_undecided
      and not options.is_empty()
      and options.all(
        option => pieces.castings.has(option.casting)
          and proposals.tied.any(it => it.pairing == option)
      )
      and proposals.tied.all(
        it => options.has(it.pairing) or not pieces.castings.has(it.pairing.casting)
      )
    :left_over =>
      is_undecided and not proposals.tied.any(it => pieces.castings.has(it.pairing.casting))
  }
}

proof fn group_is_faithful(entry: Entry, links: [Pairing], pour: Pour, proposals: Proposals) {
  require proposals.are_for(pour) and are_links(links, pour, proposals)
  require entry.pieces.is_from(pour) and entry.pieces.is_linked_by(links)
  require links.all(it => entry.pieces.keeps_whole(it))
  require is_finding_for(entry.finding, entry.pieces, pour, proposals)
  claim entry.is_faithful(pour, proposals)

  match entry.finding {
    :confirmed(made) => lone_link_is_a_group(entry.pieces, links, made.pairing)
    :proposed(pairing) => lone_link_is_a_group(entry.pieces, links, pairing)
    :tied(options) => each_piece_is_linked(entry.pieces, links)
    :left_over => unlinked_piece_is_alone(entry.pieces, links)
  }
}

proof fn lone_link_is_a_group(pieces: Group, links: [Pairing], link: Pairing) {
  require pieces.is_linked_by(links)
    and pieces.keeps_whole(link)
    and pieces.castings.has(link.casting)
  require links.all(it => it == link or not it.shares_piece(link))
  claim are_pieces_of(pieces, [link])

  side = Group { waxes: [link.wax, link.second else link.wax], castings: [link.casting] }
  prove links.all(it => side.keeps_whole(it))
  prove side.keeps_together(pieces)
}

proof fn unlinked_piece_is_alone(pieces: Group, links: [Pairing]) {
  require pieces.is_linked_by(links) and pieces.waxes.size + pieces.castings.size > 0
  require not links.any(it => touches(pieces, it))
  claim is_one_piece(pieces)

  side = if pieces.waxes.first() is some(wax) {
    Group { waxes: [wax], castings: [] }
  } else {
    Group { waxes: [], castings: [pieces.castings[0]] }
  }

  prove links.all(it => side.keeps_whole(it))
  prove side.keeps_together(pieces)
}

proof fn nothing_is_hidden(shown: [Entry], pour: Pour, proposals: Proposals) {
  require proposals.are_for(pour)
  require shown.all(
    entry => is_finding_for(entry.finding, entry.pieces, pour, proposals)
      and entry.is_faithful(pour, proposals)
  )
  require every casting in 0..pour.castings.size {
    shown.any(entry => entry.pieces.castings.has(casting))
  }

  claim shows_all(shown, pour, proposals)

  prove every made in pour.matches { shown.any(entry => entry.finding == :confirmed(made)) } by {
    prove shown.any(entry => entry.pieces.castings.has(made.pairing.casting))
  }

  prove every offer in proposals.clear {
    shown.any(entry => entry.finding == :proposed(offer.pairing))
  } by {
    prove shown.any(entry => entry.pieces.castings.has(offer.pairing.casting))
  }

  prove every offer in proposals.tied {
    shown.any(entry => entry.finding is :tied(options) and options.has(offer.pairing))
  } by {
    prove shown.any(entry => entry.pieces.castings.has(offer.pairing.casting))
  }
}
