// The team's internal domains. One stays listed for good, since stand-ins depend on it.
part mentions

import addr
import sha256
import unicode
import server/store
import ./escapes { Unescaped, may_have_escapes, unescape }
import ./internals { Dotted, Internal, Parts, User, dotted, labels_of, user_spelling }
import ./nothing { Nothing }
import ./pieces { Piece, spelling, split_path, text_of }
import ./sequences { blank_sequences }

pub type Domains {
  listed: Set<Text> = Set(),  // in small letters
  longest: Int = 0,           // the size of the longest
  // The spellings that had an alias before they were internal. A key is a hash, since a spelling
  // may be too long for one. Having a number isn't enough, since some get one later, as in a path.
  kept: store.Table<[u8; 32], Nothing> = store.Table(),
}

pub Domains is store.Tables

pub fn Domains.new() -> Domains { Domains {} }

pub fn Domains.list(edit self, domains: [Text]) {
  claim @grew_from(old self)

  for domain in domains {
    @listed.add(domain.lower_ascii())
    @longest = max(@longest, domain.size)
  }
}

pub fn Domains.with_more(self, domains: [Text]) -> Domains {
  var wider = copy self
  wider.list(domains)
  wider
}

pub fn Domains.has(self, domain: Str) -> Bool { @listed.has(domain.lower_ascii()) }

pub fn Domains.is_empty(self) -> Bool { @listed.is_empty() }

pub fn Domains.keep(edit self, spelling: Str) {
  claim @grew_from(old self)

  if not @kept.has(sha256.sha256(spelling)) { @kept.insert(sha256.sha256(spelling), Nothing {}) }
}

pub fn Domains.keeps(self, spelling: Str) -> Bool {
  @kept.size() > 0 and @kept.has(sha256.sha256(spelling))
}

// The store checks this of every change.
pub fn Domains.only_grew_from(self, before: Domains) -> Bool {
  claim if @grew_from(before) { result }

  @listed.has_all(before.listed) and @kept.all_old_rows(before.kept, _ => false)
}

// ## Whole names

// Takes apart each name that's an internal host or email address, with or without a port.
pub fn Domains.split_names(self, take pieces: List<Piece>) -> List<Piece> {
  claim are_split_as(old pieces, result)
  claim every i, piece in old pieces { result[i] == @split_name(piece) }
  claim if @is_empty() { result == old pieces }

  if @is_empty() { return pieces }
  pieces.map(piece => @split_name(piece))
}

pub fn Domains.split_name(self, piece: Piece) -> Piece {
  claim is_split_as(piece, result)

  // A host by itself becomes its labels in small letters, unless it keeps an alias.
  claim if piece is :name(name) and @is_split_host(name) {
    result is :internal(Internal { user: none, host, port: none })
      and host.map(label => label.bytes) == name.bytes.lower_ascii().parts('.')
  }

  :name(name) = piece else return piece
  Parts { user, host, port } = @read(name) else return piece
  if @keeps(name) { return piece }

  // Of the stretches that keep an alias, the one that begins first is taken, and then the longest.
  host_start = if user is some(it) { it.size + 1 } else { 0 }
  without_port = name[..host_start + host.size]
  prove name.bytes == without_port.bytes + internals.port_spelling(port)
  if port is not none and @keeps(without_port) {
    prove dotted([without_port]) == without_port
    return :internal(Internal { user: none, host: [without_port], port })
  }

  sender = user.map(it => @split_user(it))
  spec before_host = if sender is some(it) { user_spelling(it) + "@" } else { "" }
  prove differ_only_in_case(before_host, name.bytes[..host_start])
  prove name.bytes == name.bytes[..host_start] + name.bytes[host_start..]
  prove name.bytes[host_start..] == host.bytes + internals.port_spelling(port)
  if port is not none and @keeps(name[host_start..]) {
    prove dotted([name[host_start..]]) == name.bytes[host_start..]
    return :internal(Internal { user: sender, host: [name[host_start..]], port: none })
  }

  :internal(Internal { user: sender, host: @split_host(host), port })
}

fn Domains.split_user(self, user: Str) -> User {
  claim differ_only_in_case(user_spelling(result), user)

  if split_path(user) is [:address(address)] { return :address(address) }
  :names(if @is_host(user) { @split_host(user) } else { [user] })
}

fn Domains.split_host(self, host: Str) -> Dotted {
  claim differ_only_in_case(dotted(result), host)

  proof parts_rejoin(host.bytes.lower_ascii(), host.bytes.lower_ascii().parts('.'), ".")
  if @keeps(host) { [host] } else { labels_of(host.lower_ascii()) }
}

// Returns the names that become known when a field has this one.
pub fn Domains.names_to_know(self, name: Str) -> List<Text> {
  Parts { user, host, .. } = @read(name) else return [name]
  domain = @start_of_domain(host.lower_ascii()) else panic("an internal host ends in a domain")
  var names: List<Text> = if domain > 0 { labels_of(host[..domain - 1]) } else { [] }

  // allow(may-not-terminate): The user is shorter than the name.
  if user is some(it) and addr.parse(it) is none { names.append(@names_to_know(it)) }

  // Otherwise text wouldn't take in a port that's part of an earlier alias.
  if @keeps(name) { names.push(name) }
  names
}

// A spelling may have escapes and a port.
pub fn Domains.is_internal(self, spelling: Str) -> Bool {
  if may_have_escapes(spelling) { @read_escaped(spelling) is not none } else { @is_plain(spelling) }
}

pub fn Domains.is_plain(self, name: Str) -> Bool { @read(name) is not none }

// Returns none unless the whole name is an internal host or email address, apart from any port.
fn Domains.read(self, name: Str) -> Parts? {
  if @is_empty() or not name.has('.') { return none }
  parts = internals.cut(name)
  if parts.user is some(user) and not is_user(user) { return none }
  if @is_host(parts.host) { parts } else { none }
}

fn Domains.is_host(self, text: Str) -> Bool {
  text.has('.') and has_only_labels(text) and @start_of_domain(text.lower_ascii()) is not none
}

// Returns where the longest domain begins that these labels end with. They're in small letters.
fn Domains.start_of_domain(self, labels: Str) -> Int? {
  for start in max(0, labels.size - @longest)..labels.size {
    if (start == 0 or labels[start - 1] == '.') and @listed.has(labels[start..]) { return start }
  }

  none
}

// ## What they're made of

const label_bytes = ascii_set_where(c => c is 'a'..='z' | 'A'..='Z' | '0'..='9' | '-' | '_')

fn has_only_labels(text: Str) -> Bool {
  text.split('.').all(label => label != "" and label.skip(0, label_bytes) == label.size)
}

// Its last label isn't a number, so that no address is taken for a host.
pub fn is_domain(text: Str) -> Bool {
  last_label = text.cut_last('.').1 else text
  has_only_labels(text) and not last_label.bytes.all(byte => byte.is_digit())
}

fn is_user(text: Str) -> Bool {
  text.bytes.decode_char(0) is some((first, _))
    and may_begin_user(first)
    and text.chars.all(c => may_be_in_user(c))
}

fn may_begin_user(c: Char) -> Bool { c == '_' or unicode.is_letter(c) or unicode.is_digit(c) }

// Many alphabets write their vowels or their accents as marks.
fn may_be_in_user(c: Char) -> Bool {
  c is '.' | '-' | '+' | '\''
    or may_begin_user(c)
    or unicode.category(c) is :nonspacing_mark | :spacing_mark | :enclosing_mark
}

// ## The rules

// It's a later state in the same change, with every domain and earlier alias that it had.
pub spec fn Domains.grew_from(self, before: Domains) -> Bool {
  @kept.has_same_origin(before.kept)
    and (every domain: Text {
      if before.listed.has(domain) { @listed.has(domain) }
    })
    and every hash: [u8; 32] {
      if before.kept.row(hash) is not none { @kept.row(hash) is not none }
    }
}

pub spec fn Domains.is_split_host(self, name: Str) -> Bool {
  @is_plain(name) and not name.has('@') and not name.has(':') and not @keeps(name)
}

pub spec fn differ_only_in_case(a: [u8], b: [u8]) -> Bool { a.lower_ascii() == b.lower_ascii() }

// Only a name is ever taken apart, and all that it can lose is the case of its ASCII letters.
pub spec fn is_split_as(whole: Piece, split: Piece) -> Bool {
  split == whole
    or (whole is :name(name)
      and split is :internal(inner)
      and differ_only_in_case(inner.spelling(), name))
}

pub spec fn are_split_as(wholes: [Piece], splits: [Piece]) -> Bool {
  splits.size == wholes.size and every i, whole in wholes { is_split_as(whole, splits[i]) }
}

pub proof fn splitting_keeps_spelling(wholes: [Piece], splits: [Piece]) {
  require are_split_as(wholes, splits)
  claim differ_only_in_case(spelling(splits), spelling(wholes))

  if wholes.size > 0 {
    spec last = wholes.size - 1
    splitting_keeps_spelling(wholes[..last], splits[..last])
    prove spelling(wholes) == spelling(wholes[..last]) + text_of(wholes[last])
    prove spelling(splits) == spelling(splits[..last]) + text_of(splits[last])
  }
}
