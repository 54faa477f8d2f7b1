part of address_lists

// ## Items

proof fn item_has_no_marks(item: [Piece]) {
  require is_item(item), has_only_stand_ins(item)
  claim spelling(item).size > 0 and has_no_marks(spelling(item))

  prove every piece in item { has_no_marks(text_of(piece)) } by { pieces.host_has(piece) }
}

proof fn item_reads_back(item: [Piece], text: Str) {
  require is_item(item), has_only_stand_ins(item), spelling(item) == text
  claim split_item(text) is some(found) and found == item

  match item {
    [:plain(_), :address(address), :plain(_)] => brackets_read_back(address, text)
    [:address(address), :plain(_), :name(zone)] => zone_reads_back("", address, zone, "", text)
    [:address(address), :plain(_), :name(zone), :plain(ending)] =>
      zone_reads_back("", address, zone, ending, text)
    [:plain(_), :address(address), :plain(_), :name(zone), :plain(ending)] =>
      zone_reads_back("[", address, zone, ending, text)
    else => pieces.addresses_read_back(item, text)
  }
}

proof fn brackets_read_back(address: Addr, text: Str) {
  require text.bytes == "[" + addr.text_of(address) + "]"
  claim split_item(text) is some(found) and found == [:plain("["), :address(address), :plain("]")]

  spec host = addr.text_of(address)
  pieces.host_has(:address(address))
  prove split_address(text) is none
  prove text[1..].find_in(ends_zone) == host.size
  prove not host.has('%')
}

proof fn zone_reads_back(open: Text, address: Addr, zone: Text, ending: Text, text: Str) {
  require open == "" or open == "[", is_stand_in(zone), may_end(address, open == "[", ending)
  require text.bytes == open.bytes + addr.text_of(address) + "%" + zone.bytes + ending.bytes

  claim split_item(text) is some(found)
    and found
      == (if open == "" { [] } else { [Piece.plain(open)] })
        + [Piece.address(address), :plain("%"), :name(zone)]
        + if ending == "" { [] } else { [:plain(ending)] }

  spec host = addr.text_of(address)
  pieces.host_has(:address(address))
  pieces.address_text_has(text)
  stand_in_is_a_name(zone)
  prove split_address(text) is none
  prove text.starts_with("[") == (open == "[")

  spec inside = text.bytes[open.size..]
  spec end = host.size + 1 + zone.size
  prove inside[end..] == ending
  prove (inside.find_in(ends_zone) else inside.size) == end
  prove inside[..end].cut('%').0 == host
  prove inside[..end].cut('%').1 is some(after) and after == zone
}

proof fn stand_in_is_a_name(sent: Text) {
  require is_stand_in(sent)
  claim split_path(sent) is [:name(_)]

  pieces.paths_split_one_way([:name(sent)], split_path(sent))
}

// ## Lists

proof fn list_grows(before: [Piece], item: [Piece]) {
  require is_item(item)
  require if before.last() is some(last) { is_gap(last) and is_list(before[..before.size - 1]) }
  claim is_list(before + item)

  if before.find_where(piece => is_gap(piece)) is some(gap) { list_grows(before[gap + 1..], item) }
}

spec fn first_item(list: [Piece]) -> [Piece] {
  list[..list.find_where(piece => is_gap(piece)) else list.size]
}

// The list's first item is the text up to `end`. Any gap after it is the run of marks from there.
spec fn begins_with_item(list: [Piece], text: Str, end: Int) -> Bool {
  item = first_item(list)
  next = text.skip(end, list_marks)
  is_item(item)
    and has_only_stand_ins(item)
    and spelling(item) == text.bytes[..end]
    and if item.size == list.size {
      end == text.size
    } else {
      end < text.size
        and is_gap(list[item.size])
        and text_of(list[item.size]) == text.bytes[end..next]
        and is_sent_as(list[item.size + 1..], text.bytes[next..])
    }
}

proof fn list_begins(list: [Piece], text: Str, end: Int) {
  require is_sent_as(list, text), end == (text.find_in(list_marks) else text.size)
  claim begins_with_item(list, text, end)

  spec gap = list.find_where(piece => is_gap(piece)) else list.size
  item_has_no_marks(list[..gap])
  if gap < list.size {
    spec first = spelling(list[..gap])
    spec marks = text_of(list[gap])
    spec rest = list[gap + 1..]
    prove text.bytes == first + marks + spelling(rest)
    prove text.bytes[..first.size] == first
    prove list_marks.has(text.bytes[first.size])
    list_has_no_mark_first(rest)
    prove text.skip(end, list_marks) == end + marks.size
  }
}

proof fn list_has_no_mark_first(list: [Piece]) {
  require is_list(list), has_only_stand_ins(list)
  claim spelling(list).size > 0 and not list_marks.has(spelling(list)[0])

  spec gap = list.find_where(piece => is_gap(piece)) else list.size
  item_has_no_marks(list[..gap])
}
