// An internal host or email address, as the names that are each replaced by themselves. Its
// stand-in has the same shape, with an alias for each name.
import addr { Addr }

pub data Internal { user: User?, host: List<Text>, port: u16? }

// A user is replaced as that account is, and an account may spell an address or an internal host.
pub type User = address(Addr) | names(List<Text>)

pub fn Internal.spelled(self) -> Text {
  user: Text = match @user {
    some(:address(address)) => "{address}@"
    some(:names(names)) => names.join(".") + "@"
    none => ""
  }

  user + @host.join(".") + if @port is some(port) { ":{port}" } else { "" }
}

// Reads what `spelled` writes, as long as no name has punctuation of its own.
pub fn parse(text: Str) -> Internal {
  Parts { user, host, port } = cut(text)
  Internal { user: user.map(it => parse_user(it)), host: labels_of(host), port }
}

fn parse_user(text: Str) -> User {
  if addr.parse(text) is some(address) { :address(address) } else { :names(labels_of(text)) }
}

pub fn labels_of(host: Str) -> List<Text> { host.split('.').map(label => copy label) }

// Returns none if any name has no replacement.
pub fn Internal.replaced(self, name: fn(Str) -> Text?, address: fn(Addr) -> Addr) -> Internal? {
  user: User? = match @user {
    some(:address(original)) => :address(address(original))
    some(:names(names)) => :names(try replace_all(names, name))
    none => none
  }

  Internal { user, host: try replace_all(@host, name), port: @port }
}

fn replace_all(names: [Text], replacement: fn(Str) -> Text?) -> List<Text>? {
  var replacements = List<Text>()
  for name in names { replacements.push(try replacement(name)) }
  replacements
}

pub fn Internal.names(self) -> List<Text> {
  if @user is some(:names(names)) { names + @host } else { @host }
}

// ## Cutting a text

pub data Parts { user: Str?, host: Str, port: u16? }

// Cuts off a user and a port, without checking what the user or the host is made of.
pub fn cut(text: Str) -> Parts {
  (before, after) = text.cut('@')
  user: Str? = if after is none { none } else { before }
  rest = after else text
  if rest.cut(':') is (host, some(digits)) and read_port(digits) is some(port) {
    return Parts { user, host, port }
  }

  Parts { user, host: rest, port: none }
}

// As after an address, a port has no leading zero.
fn read_port(digits: Str) -> u16? {
  port = try u16.of(try digits.parse_digits(10))
  if "{port}" == digits { port } else { none }
}
