part of disguises

// An internal host or email address is sent as one name, as it would be if it weren't taken apart.
spec fn is_like(whole: Piece, hidden: Piece) -> Bool {
  if whole is :name(_) {
    hidden is :name(sent) and internals.is_stand_in(sent)
  } else {
    is_same_sort(whole, hidden)
  }
}

proof fn sorts_are_kept(
  disguise: Disguise,
  wholes: [Piece],
  splits: [Piece],
  numbering: Numbering,
) {
  require are_split_as(wholes, splits), disguise.hides_all(splits, numbering)
  claim every i, hidden in disguise.hidden(splits, numbering) {
    is_like(wholes[i], hidden) and is_same_sort(splits[i], hidden)
  }
}

proof fn hidden_path_is_a_path(
  disguise: Disguise,
  path: [Piece],
  split: [Piece],
  numbering: Numbering,
) {
  require is_path(path), are_split_as(path, split), disguise.hides_all(split, numbering)

  spec hidden = disguise.hidden(split, numbering)
  claim is_path(hidden)
  claim has_only_stand_ins(hidden)

  prove every piece in hidden {
    if piece is :name(name) { internals.is_stand_in(name) and pieces.is_part(piece) }
  } by {
    if piece is :name(name) and internals.is_stand_in(name) { pieces.dash_makes_a_name(name) }
  }
}

proof fn list_has_no_internal(list: [Piece]) {
  require is_list(list)
  claim every piece in list { piece is not :internal(_) }

  if list.find_where(piece => is_gap(piece)) is some(gap) { list_has_no_internal(list[gap + 1..]) }
}

proof fn splitting_keeps_prefixes(
  domains: Domains,
  outer: [Piece],
  inner: [Piece],
  a: [Piece],
  b: [Piece],
) {
  require are_split_as(outer, a), are_split_as(inner, b)
  require every i, piece in outer { a[i] == domains.split_name(piece) }
  require every i, piece in inner { b[i] == domains.split_name(piece) }
  claim if outer.is_prefix_of(inner) { a.is_prefix_of(b) }
  claim if a.is_prefix_of(b) {
    spelling(inner).lower_ascii().starts_with(spelling(outer).lower_ascii())
  }

  claim if a.is_prefix_of(b) and (every piece in a { piece is not :internal(_) }) {
    outer.is_prefix_of(inner)
  }

  splitting_keeps_spelling(outer, a)
  splitting_keeps_spelling(inner, b)
}

proof fn labels_become_aliases(
  disguise: Disguise,
  host: Text,
  sent: Text,
  numbering: Numbering,
  domains: Domains,
) {
  require domains.is_split_host(host)
  require disguise.stand_in(domains.split_names([:name(host)]), numbering) returns found
    and found == sent

  spec labels = host.bytes.lower_ascii().parts('.')
  claim domains.split_name(:name(host)) is :internal(inner)
    and disguise.hide_internal(inner, numbering) is some(hidden)
    and disguise.are_aliases(inner.host, hidden.host, numbering)
    and inner.host.map(label => label.bytes) == labels
    and hidden.host.map(label => label.bytes) == sent.parts('.')

  if domains.split_name(:name(host)) is :internal(inner)
      and disguise.hide_internal(inner, numbering) is some(hidden) {
    internals.dotted_aliases_have(hidden.host)
    prove sent == hidden.spelling()
  }
}

proof fn labels_match_as_they_did(
  disguise: Disguise,
  a: Text,
  b: Text,
  sent_a: Text,
  sent_b: Text,
  numbering: Numbering,
  domains: Domains,
) {
  require domains.is_split_host(a), domains.is_split_host(b)
  require disguise.stand_in(domains.split_names([:name(a)]), numbering) returns found_a
    and found_a == sent_a
  require disguise.stand_in(domains.split_names([:name(b)]), numbering) returns found_b
    and found_b == sent_b

  spec x = a.bytes.lower_ascii().parts('.')
  spec y = b.bytes.lower_ascii().parts('.')
  claim sent_a.parts('.').size == x.size and sent_b.parts('.').size == y.size
  claim every i in 1..min(x.size, y.size) + 1 {
    (x[x.size - i] == y[y.size - i])
      == (sent_a.parts('.')[x.size - i] == sent_b.parts('.')[y.size - i])
  }

  labels_become_aliases(disguise, a, sent_a, numbering, domains)
  labels_become_aliases(disguise, b, sent_b, numbering, domains)
  prove sent_a.parts('.').size == x.size and sent_b.parts('.').size == y.size
  if domains.split_name(:name(a)) is :internal(first)
      and domains.split_name(:name(b)) is :internal(second)
      and disguise.hide_internal(first, numbering) is some(hidden_first)
      and disguise.hide_internal(second, numbering) is some(hidden_second) {
    prove every i in 0..x.size {
      x[i] == first.host[i].bytes and sent_a.parts('.')[i] == hidden_first.host[i].bytes
    }

    prove every i in 0..y.size {
      y[i] == second.host[i].bytes and sent_b.parts('.')[i] == hidden_second.host[i].bytes
    }

    prove every i in 1..min(x.size, y.size) + 1 {
      (first.host[x.size - i] == second.host[y.size - i])
        == (hidden_first.host[x.size - i] == hidden_second.host[y.size - i])
    }

    prove every i in 1..min(x.size, y.size) + 1 {
      (x[x.size - i] == y[y.size - i])
        == (sent_a.parts('.')[x.size - i] == sent_b.parts('.')[y.size - i])
    }
  }
}

proof fn internal_stand_in_is_kept(
  disguise: Disguise,
  inner: Internal,
  before: Numbering,
  after: Numbering,
) {
  require after.keeps_entries_of(before)
  claim if disguise.hide_internal(inner, before) is some(hidden) {
    disguise.hide_internal(inner, after) == hidden
  }

  prove every name: Text {
    if before.has(name) {
      after.has(name) and disguise.alias(name, after) == disguise.alias(name, before)
    }
  } by {
    numbering.numbers_are_kept(before, after, name)
  }
}

proof fn hiding_keeps_prefixes(disguise: Disguise, a: [Piece], b: [Piece], numbering: Numbering) {
  require disguise.hides_all(a, numbering), disguise.hides_all(b, numbering)
  claim disguise.hidden(a, numbering).is_prefix_of(disguise.hidden(b, numbering))
    == a.is_prefix_of(b)

  prove every i in 0..min(a.size, b.size) {
    if disguise.hidden(a, numbering)[i] == disguise.hidden(b, numbering)[i] { a[i] == b[i] }
  } by {
    pieces_are_hidden_apart(disguise, a[i], b[i], numbering)
  }
}

proof fn pieces_are_hidden_apart(disguise: Disguise, a: Piece, b: Piece, numbering: Numbering) {
  require disguise.hide(a, numbering) is not none, disguise.hide(b, numbering) is not none
  claim if disguise.hide(a, numbering) == disguise.hide(b, numbering) { a == b }

  if a is :address(address) | :endpoint(Endpoint { address, .. }) {
    addresses.original_is_found(disguise.cipher(), address)
  }

  if a is :internal(x)
      and b is :internal(y)
      and disguise.hide_internal(x, numbering) is some(sent_x)
      and disguise.hide_internal(y, numbering) is some(sent_y)
      and disguise.hide(a, numbering) is some(:name(text))
      and sent_y.spelling() == text {
    internals.stand_ins_are_spelled_apart(sent_x, sent_y, text)
  }
}

proof fn same_sorts_make_a_list(list: [Piece], hidden: [Piece]) {
  require is_list(list), hidden.size == list.size
  require every i, piece in list { is_like(piece, hidden[i]) }
  claim is_list(hidden)

  spec gap = list.find_where(piece => is_gap(piece)) else list.size
  prove (hidden.find_where(piece => is_gap(piece)) else list.size) == gap
  if gap < list.size { same_sorts_make_a_list(list[gap + 1..], hidden[gap + 1..]) }
}

proof fn hidden_is_found(
  disguise: Disguise,
  splits: [Piece],
  sent: Str,
  numbering: Numbering,
  domains: Domains,
) {
  require disguise.hides_all(splits, numbering)
  require if domains.is_empty() {
    every piece in splits { piece is not :internal(_) }
  }

  require (split_addresses(sent) else split_path(sent)) == disguise.hidden(splits, numbering)
  claim disguise.original(sent, numbering, domains) is some(found) and found == spelling(splits)
}
