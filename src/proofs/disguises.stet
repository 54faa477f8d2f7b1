part of disguises

proof fn pieces_are_uncovered(disguise: Disguise, originals: [Piece], numbering: Numbering) {
  require disguise.hides_all(originals, numbering)
  claim every i, hidden in disguise.hidden(originals, numbering) {
    disguise.uncover(hidden, numbering) == originals[i]
  }

  prove every piece in originals {
    disguise.uncover(disguise.hide(piece, numbering) else piece, numbering) == piece
  } by {
    originals_are_found(disguise, piece, numbering)
  }
}

proof fn hidden_path_is_a_path(disguise: Disguise, path: [Piece], numbering: Numbering) {
  require is_path(path), disguise.hides_all(path, numbering)

  spec hidden = disguise.hidden(path, numbering)
  claim is_path(hidden)
  claim has_only_aliases(hidden)

  prove every piece in hidden {
    if piece is :name(name) { aliases.is_alias(name) }
  }
}

proof fn hiding_keeps_prefixes(disguise: Disguise, a: [Piece], b: [Piece], numbering: Numbering) {
  require disguise.hides_all(a, numbering), disguise.hides_all(b, numbering)
  claim disguise.hidden(a, numbering).is_prefix_of(disguise.hidden(b, numbering))
    == a.is_prefix_of(b)

  pieces_are_uncovered(disguise, a, numbering)
}

proof fn same_sorts_make_a_list(list: [Piece], hidden: [Piece]) {
  require is_list(list), hidden.size == list.size
  require every i, piece in list { is_same_sort(piece, hidden[i]) }
  claim is_list(hidden)

  prove every i, piece in list { is_gap(piece) == is_gap(hidden[i]) }

  spec gap = list.find_where(piece => is_gap(piece)) else list.size
  prove (hidden.find_where(piece => is_gap(piece)) else list.size) == gap
  if gap < list.size { same_sorts_make_a_list(list[gap + 1..], hidden[gap + 1..]) }
}
