// An internal host or email address, as the names that are each replaced by themselves. Its
// stand-in has the same shape, with an alias for each name.
part proofs/internals

import addr { Addr }
import ./aliases { is_alias }
import ./decimals { read_decimal }

// These are joined by dots.
pub type Dotted = List<Text> where it.size > 0

pub data Internal { user: User?, host: Dotted, port: u16? }
  where user is not none or host.size > 1 or port is not none  // Otherwise it's just a name.

// A user is replaced as that account is, and an account may spell an address or an internal host.
pub type User = address(Addr) | names(Dotted)

pub fn Internal.spelled(self) -> Text {
  claim result == @spelling()

  user: Text = match @user {
    some(:address(address)) => "{address}@"
    some(:names(names)) => names.join(".") + "@"
    none => ""
  }

  user + @host.join(".") + if @port is some(port) { ":{port}" } else { "" }
}

// Reads a stand-in. Returns none if the text has only one name.
pub fn parse(text: Str) -> Internal? {
  claim every sent: Internal {
    if sent.has_only_aliases() and sent.spelling() == text { result == sent }
  } by {
    if sent.has_only_aliases() and sent.spelling() == text { reads_back(sent, text) }
  }

  Parts { user, host, port } = cut(text)
  labels = labels_of(host)
  if user is none and labels.size == 1 and port is none { return none }
  Internal { user: user.map(it => parse_user(it)), host: labels, port }
}

fn parse_user(text: Str) -> User {
  if addr.parse(text) is some(address) { :address(address) } else { :names(labels_of(text)) }
}

pub fn labels_of(host: Str) -> Dotted {
  claim result.map(label => label.bytes) == host.parts('.')

  host.split('.').map(label => copy label)
}

// Returns none if any name has no replacement.
pub fn Internal.replaced(self, name: fn(Str) -> Text?, address: fn(Addr) -> Addr) -> Internal? {
  user: User? = match @user {
    some(:address(original)) => :address(address(original))
    some(:names(names)) => :names(try replace_all(names, name))
    none => none
  }

  Internal { user, host: try replace_all(@host, name), port: @port }
}

fn replace_all(names: Dotted, replacement: fn(Str) -> Text?) -> Dotted? {
  claim (result is not none) == every name in names { replacement(name) is not none }
  claim if result is some(replacements) {
    replacements.size == names.size
      and every i, name in names { replacement(name) == replacements[i] }
  }

  var replacements = List<Text>()
  for name in names { replacements.push(try replacement(name)) }
  replacements
}

pub fn Internal.user_names(self) -> [Text] {
  if @user is some(:names(names)) { names } else { [] }
}

// ## Cutting a text

pub data Parts { user: Str?, host: Str, port: u16? }

// Cuts off a user and a port, without checking what the user or the host is made of.
pub fn cut(text: Str) -> Parts {
  claim text.bytes
    == (if result.user is some(user) { user.bytes + "@" } else { "" })
      + result.host.bytes
      + port_spelling(result.port)

  (before, after) = text.cut('@')
  user: Str? = if after is none { none } else { before }
  rest = after else text
  if rest.cut(':') is (host, some(digits)) and read_decimal(digits) is some(port) {
    return Parts { user, host, port }
  }

  Parts { user, host: rest, port: none }
}

// ## The rules

pub spec fn Internal.spelling(self) -> [u8] {
  (if @user is some(user) { user_spelling(user) + "@" } else { "" })
    + dotted(@host)
    + port_spelling(@port)
}

pub spec fn user_spelling(user: User) -> [u8] {
  match user {
    :address(address) => addr.text_of(address)
    :names(names) => dotted(names)
  }
}

pub spec fn dotted(names: [Text]) -> [u8] { names.map(name => name.bytes).join(".") }

pub spec fn port_spelling(port: u16?) -> [u8] {
  if port is some(number) { ":" + signed_decimal(Int(number)) } else { "" }
}

pub spec fn Internal.has_only_aliases(self) -> Bool {
  (every name in @user_names() { is_alias(name) }) and every name in @host { is_alias(name) }
}

// What's sent for a name has an alias in it, and no slash, bracket, comma, space or "%".
pub spec fn is_stand_in(text: [u8]) -> Bool {
  text.has('-')
    and every byte in text { byte is 'a'..='z' | 'A'..='F' | '0'..=':' | '-' | '.' | '@' }
}

pub proof fn stand_in_has(sent: Internal) {
  require sent.has_only_aliases()
  claim is_stand_in(sent.spelling()) and sent.spelling().size > aliases.size

  dotted_aliases_have(sent.host)
  if sent.user is some(user) { user_has(user) }
}

pub proof fn stand_ins_are_spelled_apart(a: Internal, b: Internal, text: Text) {
  require a.has_only_aliases(), b.has_only_aliases(), a.spelling() == text, b.spelling() == text
  claim a == b

  reads_back(a, text)
  reads_back(b, text)
}

pub proof fn dotted_aliases_have(names: [Text]) {
  require names.size > 0, every name in names { is_alias(name) }
  claim dotted(names).size == 12 * names.size - 1 and dotted(names).has('-')
  claim every byte in dotted(names) { byte is 'a'..='z' | '-' | '.' }
  claim dotted(names).parts('.') == names.map(name => name.bytes)

  if names.size > 1 {
    spec before = names[..names.size - 1]
    dotted_aliases_have(before)
    prove dotted(names) == dotted(before) + "." + names[names.size - 1].bytes
    parts_join(dotted(before), '.', names[names.size - 1])
  } else {
    parts_one(names[0], '.')
  }
}
