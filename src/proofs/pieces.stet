part of pieces

// ## Addresses as text

proof fn parsed_address_has(text: [u8]) {
  claim if addr.parse_spec(text) is not none {
    is_one_part(text) and not is_dots(text) and (text.has('.') or text.has(':'))
  }
}

proof fn parsed_endpoint_has(text: [u8]) {
  claim if addr.parsed_endpoint(text) is not none { is_one_part(text) and text.has(':') }
}

proof fn spelled_address_has(text: [u8]) {
  claim if addr.parse_spec(text) is not none {
    every byte in text { is_address_byte(byte) }
  }

  if addr.parse_spec(text) is some(address) { addr.address_characters(text, address) }
}

proof fn spelled_endpoint_has(text: [u8]) {
  claim if addr.parsed_endpoint(text) is not none {
    not text.ends_with("]") and every byte in text { is_address_byte(byte) or byte is '[' | ']' }
  }
}

proof fn address_reads_back(address: Addr) {
  spec text = addr.text_of(address)
  claim addr.parse_spec(text) == address
  claim is_one_part(text) and not is_dots(text) and (text.has('.') or text.has(':'))

  addr.text_round_trip(address)
}

proof fn endpoint_reads_back(endpoint: Endpoint) {
  spec text = addr.endpoint_text(endpoint)
  claim addr.parsed_endpoint(text) == some((endpoint.address, Int(endpoint.port)))
  claim addr.parse_spec(text) is none
  claim is_one_part(text) and text.has(':')

  spec host = addr.text_of(endpoint.address)
  spec bracketed = if endpoint.address is :v4(_) { host } else { "[" + host + "]" }
  spec digits = signed_decimal(Int(endpoint.port))
  address_reads_back(endpoint.address)
  addr.address_characters(host, endpoint.address)
  prove digits.parse_digits(10) is some(port) and port == endpoint.port
  prove digits.size == 1 or digits[0] != '0'
  prove 1 <= digits.size <= 5
  prove not digits.has(':')
  prove text.find_last(':') == bracketed.size
  prove is_utf8(text)
  prove text.split_host_port() is some((found, _)) and found == bracketed by {
    cases endpoint.address
  }

  prove text.split_host_port() is some((_, some(port))) and port == endpoint.port by {
    cases endpoint.address
  }

  prove addr.host_and_port_of(text) is some((found, some(port)))
      and found == host
      and port == endpoint.port by {
    cases endpoint.address
  }
}

// ## Paths as text

proof fn part_reads_back(piece: Piece) {
  claim if piece is :address(address) {
    addr.parse_spec(text_of(piece)) == address
      and is_one_part(text_of(piece))
      and not is_dots(text_of(piece))
  }

  claim if piece is :endpoint(endpoint) {
    addr.parse_spec(text_of(piece)) is none
      and is_one_part(text_of(piece))
      and not is_dots(text_of(piece))
      and addr.parsed_endpoint(text_of(piece)) == some((endpoint.address, Int(endpoint.port)))
  }

  if piece is :address(address) { address_reads_back(address) }
  if piece is :endpoint(endpoint) { endpoint_reads_back(endpoint) }
}

proof fn parts_are_spelled_apart(a: Piece, b: Piece) {
  require is_part(a), is_part(b), text_of(a) == text_of(b)
  claim a == b

  part_reads_back(a)
  part_reads_back(b)
}

// A path's first part ends at its first separator.
proof fn path_begins(path: [Piece]) {
  require is_path(path)
  claim is_part(path[0]) and is_one_part(text_of(path[0]))
  claim if path.size == 1 {
    spelling(path) == text_of(path[0])
  } else {
    is_separator(path[1])
      and is_path(path[2..])
      and spelling(path) == text_of(path[0]) + text_of(path[1]) + spelling(path[2..])
  }

  part_reads_back(path[0])
  if path.size > 1 { prove path == [path[0], path[1]] + path[2..] }
}

proof fn path_is_not_a_number(path: [Piece]) {
  require is_path(path)
  require every piece in path {
    if piece is :name(name) { name.has('-') }
  }

  claim spelling(path).parse_digits(10) is none

  path_begins(path)
  if path[0] is :address(address) { address_reads_back(address) }
  if path[0] is :endpoint(endpoint) { endpoint_reads_back(endpoint) }
}
