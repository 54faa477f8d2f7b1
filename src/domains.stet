// The team's internal domains. One stays listed for good, since stand-ins depend on it.
part mentions

import addr
import sha256
import unicode
import server/store
import ./escapes { Unescaped, may_have_escapes, unescape }
import ./internals { Internal, Parts, User, labels_of }
import ./pieces { Piece }

data Nothing {}

pub type Domains {
  listed: Set<Text> = Set(),  // in small letters
  longest: Int = 0,           // the size of the longest
  // The spellings that had an alias before they were internal. A key is a hash, since a spelling
  // may be too long for one. Having a number isn't enough, since some get one later, as in a path.
  kept: store.Table<[u8; 32], Nothing> = store.Table(),
}

pub Domains is store.Tables

pub fn Domains.new() -> Domains { Domains {} }

pub fn Domains.list(edit self, domains: [Text]) {
  for domain in domains {
    @listed.add(domain.lower_ascii())
    @longest = max(@longest, domain.size)
  }
}

pub fn Domains.with_more(self, domains: [Text]) -> Domains {
  var wider = copy self
  wider.list(domains)
  wider
}

pub fn Domains.has(self, domain: Str) -> Bool { @listed.has(domain.lower_ascii()) }

pub fn Domains.is_empty(self) -> Bool { @listed.is_empty() }

pub fn Domains.keep(edit self, spelling: Str) {
  if not @keeps(spelling) { @kept.insert(sha256.sha256(spelling), Nothing {}) }
}

pub fn Domains.keeps(self, spelling: Str) -> Bool {
  @kept.size() > 0 and @kept.has(sha256.sha256(spelling))
}

// The store checks this of every change.
pub fn Domains.only_grew_from(self, before: Domains) -> Bool {
  @listed.has_all(before.listed) and @kept.all_old_rows(before.kept, _ => false)
}

// ## Whole names

// Takes apart each name that's an internal host or email address, with or without a port.
pub fn Domains.split_names(self, take pieces: List<Piece>) -> List<Piece> {
  if @is_empty() { return pieces }
  pieces.map(piece => @split_name(piece))
}

fn Domains.split_name(self, piece: Piece) -> Piece {
  :name(name) = piece else return piece
  Parts { user, host, port } = @read(name) else return piece
  if @keeps(name) { return piece }

  // Of the stretches that keep an alias, the one that begins first is taken, and then the longest.
  host_start = if user is some(it) { it.size + 1 } else { 0 }
  without_port = name[..host_start + host.size]
  if port is not none and @keeps(without_port) {
    return :internal(Internal { user: none, host: [without_port], port })
  }

  sender = user.map(it => @split_user(it))
  if port is not none and @keeps(name[host_start..]) {
    return :internal(Internal { user: sender, host: [name[host_start..]], port: none })
  }

  :internal(Internal { user: sender, host: @split_host(host), port })
}

fn Domains.split_user(self, user: Str) -> User {
  if addr.parse(user) is some(address) { return :address(address) }
  :names(if @is_host(user) { @split_host(user) } else { [user] })
}

fn Domains.split_host(self, host: Str) -> List<Text> {
  if @keeps(host) { [host] } else { labels_of(host.lower_ascii()) }
}

// Returns the names that become known when a field has this one.
pub fn Domains.names_to_know(self, name: Str) -> List<Text> {
  Parts { user, host, .. } = @read(name) else return [name]
  domain = @start_of_domain(host.lower_ascii()) else panic("an internal host ends in a domain")
  var names = if domain > 0 { labels_of(host[..domain - 1]) } else { [] }

  // allow(may-not-terminate): The user is shorter than the name.
  if user is some(it) and addr.parse(it) is none { names.append(@names_to_know(it)) }

  // Otherwise text wouldn't take in a port that's part of an earlier alias.
  if @keeps(name) { names.push(name) }
  names
}

// A spelling may have escapes and a port.
pub fn Domains.is_internal(self, spelling: Str) -> Bool {
  if may_have_escapes(spelling) { @read_escaped(spelling) is not none } else { @is_plain(spelling) }
}

pub fn Domains.is_plain(self, name: Str) -> Bool { @read(name) is not none }

// Returns none unless the whole name is an internal host or email address, apart from any port.
fn Domains.read(self, name: Str) -> Parts? {
  if @is_empty() or not name.has('.') { return none }
  parts = internals.cut(name)
  if parts.user is some(user) and not is_user(user) { return none }
  if @is_host(parts.host) { parts } else { none }
}

fn Domains.is_host(self, text: Str) -> Bool {
  text.has('.') and has_only_labels(text) and @start_of_domain(text.lower_ascii()) is not none
}

// Returns where the longest domain begins that these labels end with. They're in small letters.
fn Domains.start_of_domain(self, labels: Str) -> Int? {
  for start in max(0, labels.size - @longest)..labels.size {
    if (start == 0 or labels[start - 1] == '.') and @listed.has(labels[start..]) { return start }
  }

  none
}

// ## What they're made of

const label_bytes = ascii_set_where(c => c is 'a'..='z' | 'A'..='Z' | '0'..='9' | '-' | '_')

fn has_only_labels(text: Str) -> Bool {
  text.split('.').all(label => label != "" and label.skip(0, label_bytes) == label.size)
}

// Its last label isn't a number, so that no address is taken for a host.
pub fn is_domain(text: Str) -> Bool {
  last_label = text.cut_last('.').1 else text
  has_only_labels(text) and not last_label.bytes.all(byte => byte.is_digit())
}

fn is_user(text: Str) -> Bool {
  text.bytes.decode_char(0) is some((first, _))
    and may_begin_user(first)
    and text.chars.all(c => may_be_in_user(c))
}

fn may_begin_user(c: Char) -> Bool { c == '_' or unicode.is_letter(c) or unicode.is_digit(c) }

// Many alphabets write their vowels or their accents as marks.
fn may_be_in_user(c: Char) -> Bool {
  c is '.' | '-' | '+' | '\''
    or may_begin_user(c)
    or unicode.category(c) is :nonspacing_mark | :spacing_mark | :enclosing_mark
}
