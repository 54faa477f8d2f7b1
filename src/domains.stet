// The team's internal domains. One stays listed for good, since stand-ins depend on it.
import addr
import unicode
import server/store
import ./internals { Internal, Parts, User, labels_of }
import ./pieces { Piece }

pub type Domains {
  listed: Set<Text> = Set(),  // in small letters
  longest: Int = 0,           // the size of the longest
}

pub Domains is store.Tables

pub fn Domains.new() -> Domains { Domains {} }

pub fn Domains.list(edit self, domains: [Text]) {
  for domain in domains {
    @listed.add(domain.lower_ascii())
    @longest = max(@longest, domain.size)
  }
}

pub fn Domains.size(self) -> Size { @listed.size }

pub fn Domains.is_empty(self) -> Bool { @listed.is_empty() }

// The store checks this of every change.
pub fn Domains.only_grew_from(self, before: Domains) -> Bool { @listed.has_all(before.listed) }

// ## Whole names

// Takes apart each name that's an internal host or email address, with or without a port.
pub fn Domains.split_names(self, take pieces: List<Piece>) -> List<Piece> {
  if @is_empty() { return pieces }
  pieces.map(piece => @split_name(piece))
}

fn Domains.split_name(self, piece: Piece) -> Piece {
  :name(name) = piece else return piece
  Parts { user, host, port } = @read(name) else return piece
  :internal(Internal { user: user.map(it => @split_user(it)), host: @split_host(host), port })
}

fn Domains.split_user(self, user: Str) -> User {
  if addr.parse(user) is some(address) { return :address(address) }
  :names(if @is_host(user) { @split_host(user) } else { [user] })
}

fn Domains.split_host(self, host: Str) -> List<Text> { labels_of(host.lower_ascii()) }

// Returns the names that become known when a field has this one.
pub fn Domains.names_to_know(self, name: Str) -> List<Text> {
  Parts { user, host, .. } = @read(name) else return [name]
  domain = @start_of_domain(host.lower_ascii()) else panic("an internal host ends in a domain")
  labels = if domain > 0 { labels_of(host[..domain - 1]) } else { [] }

  // allow(may-not-terminate): The user is shorter than the name.
  if user is some(it) and addr.parse(it) is none { @names_to_know(it) + labels } else { labels }
}

// Returns none unless the whole name is an internal host or email address, apart from any port.
fn Domains.read(self, name: Str) -> Parts? {
  if @is_empty() or not name.has('.') { return none }
  parts = internals.cut(name)
  if parts.user is some(user) and not is_user(user) { return none }
  if @is_host(parts.host) { parts } else { none }
}

fn Domains.is_host(self, text: Str) -> Bool {
  text.has('.') and has_only_labels(text) and @start_of_domain(text.lower_ascii()) is not none
}

// Returns where the longest domain begins that these labels end with. They're in small letters.
fn Domains.start_of_domain(self, labels: Str) -> Int? {
  for start in max(0, labels.size - @longest)..labels.size {
    if (start == 0 or labels[start - 1] == '.') and @listed.has(labels[start..]) { return start }
  }

  none
}

// ## What they're made of

const label_bytes = ascii_set_where(c => c is 'a'..='z' | 'A'..='Z' | '0'..='9' | '-' | '_')

fn has_only_labels(text: Str) -> Bool {
  text.split('.').all(label => label != "" and label.skip(0, label_bytes) == label.size)
}

// Its last label isn't a number, so that no address is taken for a host.
pub fn is_domain(text: Str) -> Bool {
  last_label = text.cut_last('.').1 else text
  has_only_labels(text) and not last_label.bytes.all(byte => byte.is_digit())
}

fn is_user(text: Str) -> Bool {
  text.bytes.decode_char(0) is some((first, _))
    and may_begin_user(first)
    and text.chars.all(c => may_be_in_user(c))
}

fn may_begin_user(c: Char) -> Bool { c == '_' or unicode.is_letter(c) or unicode.is_digit(c) }

// Many alphabets write their vowels or their accents as marks.
fn may_be_in_user(c: Char) -> Bool {
  c is '.' | '-' | '+' | '\''
    or may_begin_user(c)
    or unicode.category(c) is :nonspacing_mark | :spacing_mark | :enclosing_mark
}
