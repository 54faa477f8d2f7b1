part of internals

proof fn user_has(user: User) {
  require if user is :names(names) {
    every name in names { is_alias(name) }
  }

  claim every byte in user_spelling(user) { byte is 'a'..='z' | 'A'..='F' | '0'..=':' | '-' | '.' }
  claim addr.parse_spec(user_spelling(user))
    == if user is :address(address) { some(address) } else { none }

  match user {
    :address(address) => {
      addr.text_round_trip(address)
      addr.address_characters(addr.text_of(address), address)
    }
    :names(names) => dotted_aliases_have(names)
  }
}

proof fn reads_back(sent: Internal, text: Str) {
  require sent.has_only_aliases(), sent.spelling() == text

  spec rest = text.cut('@').1 else text
  claim if sent.user is some(user) {
    text.cut('@').0 == user_spelling(user) and text.cut('@').1 is not none
  } else {
    text.cut('@').1 is none
  }

  claim rest.cut(':').0 == dotted(sent.host)
  claim if sent.port is some(port) {
    rest.cut(':').1 is some(digits) and digits == signed_decimal(Int(port))
  } else {
    rest.cut(':').1 is none
  }

  claim dotted(sent.host).parts('.') == sent.host.map(name => name.bytes)
  claim if sent.user is some(:address(address)) {
    addr.parse_spec(addr.text_of(address)) == address
  }

  claim if sent.user is some(:names(names)) {
    addr.parse_spec(dotted(names)) is none
      and dotted(names).parts('.') == names.map(name => name.bytes)
  }

  dotted_aliases_have(sent.host)
  spec after_user = dotted(sent.host) + port_spelling(sent.port)
  if sent.user is some(user) {
    user_has(user)
    cut_join(user_spelling(user), '@', after_user)
  }
}
