import ./address_lists { split_addresses }
import ./disguises { Disguise }
import ./numbering { Numbering }
import ./pieces { split_path }
import ./publishing

// These spell the shortest names and addresses, which grow the most when they're replaced.
table Token | text: Str {
  letter    | "a"
  digit     | "1"
  v4        | "0.0.0.0"
  v6        | "::"
  port      | ":1"
  slash     | "/"
}

test "a lookup's line has room for the stand-in of any value that fills a record" (
  disguise: Disguise,
  tokens: List<Token>,
) {
  unit = tokens.map(token => token.text).join("") + "/"
  var numbering = Numbering()
  for piece in split_path(unit) {
    if piece is :name(name) { numbering.add(name) }
  }

  repeats = publishing.max_line_size / unit.size
  stand_in_size = disguise.stand_in(split_path(unit), numbering).size * repeats
  expect "LOOKUP acme ".size + stand_in_size <= max_line_size
}

test "it has room for the longest list of addresses too" (disguise: Disguise) {
  unit = each("::", "::%a", "[::]")
  var numbering = Numbering()
  numbering.add("a")
  pieces = split_addresses(unit) else panic("it's an address")
  repeats = publishing.max_line_size / (unit.size + 1)
  expect "LOOKUP acme ".size + (disguise.stand_in(pieces, numbering).size + 1) * repeats
    <= max_line_size
}

test "a stand-in keeps the spaces inside it, and not those around it" {
  expect parse(" LOOKUP  acme\t::1 ,  ::2 \r") == some(("acme", "::1 ,  ::2"))
  expect parse(each("LOOKUP acme ", "LOOKUPS acme ::1")) is none
}
