import addr

// The hashes of these are all under 22. Half a minute's search found 40,000 that are as crowded.
pub const crowd = """
  agdgfhpdj abbgnicga bhmklcike amfihilng beoildlig badgckmom aknfgamcj bnmckagaj bjamaneld
  bhhinmalk albpaccni boheofjhg bklajncha aihfhocpj aopemmgfa ahahajhnb aefodkkga banmeaafp
  ahnnknifi afkbpmimp bikjdpbnf bgidejnkc ajbfimhkj abpcblghe bblibojkh abmbfcjjg bpiifnldi
  bmcpmcohb bhdbhfohj aokfnjdba aiacecadh bjobpilba bbnolkbkp bappjbgic amhkjpoac akaahlfpf
  ajkbgjaem agolgncpa amfhbajin bbpfhpfbi acaeoojnb amebapjlf ahafbfbdd apebncpel aobkjimog
  bampfmlja apegkcfpe anelkbimi
  """

// The ways that logs write an address with something attached.
pub type Form =
  | alone
  | port(u16)
  | prefix_length(u8)
  | brackets
  | zone(Zone)
  | zone_and_prefix_length(Zone, u8)
  | zone_in_brackets(Zone)
  | zone_and_port(Zone, u16)

pub table Zone | text: Str {
  interface    | "eth0"
  number       | "12"
  vlan         | "br-lan.7"
}

// `address` is some spelling of one, and `write_zone` gives the text for a zone.
pub fn spelled_in(form: Form, address: Str, write_zone: fn(Str) -> Text) -> Text {
  is_v6 = address.has(':')
  lengths = if is_v6 { 129 } else { 33 }
  match form {
    :alone => address
    :port(port) => if is_v6 { "[{address}]:{port}" } else { "{address}:{port}" }
    :prefix_length(length) => "{address}/{length % lengths}"
    :brackets => "[{address}]"
    :zone(zone) => "{address}%{write_zone(zone.text)}"
    :zone_and_prefix_length(zone, length) => "{address}%{write_zone(zone.text)}/{length % lengths}"
    :zone_and_port(zone, port) if is_v6 => "[{address}%{write_zone(zone.text)}]:{port}"
    :zone_in_brackets(zone) | :zone_and_port(zone, _) => "[{address}%{write_zone(zone.text)}]"
  }
}

// Small groups and runs of zeros give the short spellings, which are the easiest to misread.
pub type Group = zero | small(u8) | large(u16)

pub fn address_of(groups: [Group; 8], is_v4: Bool) -> addr.Addr {
  bytes = groups.flat_map(group => match group {
    :zero => List.filled(2, u8(0))
    :small(low) => [0, low]
    :large(both) => copy both.be_bytes()[..]
  })

  addr.from_bytes(bytes.last_items(if is_v4 { 4 } else { 16 })) else panic("it has 4 or 16 bytes")
}
