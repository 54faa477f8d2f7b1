// The hashes of these are all under 22. Half a minute's search found 40,000 that are as crowded.
pub const crowd = """
  agdgfhpdj abbgnicga bhmklcike amfihilng beoildlig badgckmom aknfgamcj bnmckagaj bjamaneld
  bhhinmalk albpaccni boheofjhg bklajncha aihfhocpj aopemmgfa ahahajhnb aefodkkga banmeaafp
  ahnnknifi afkbpmimp bikjdpbnf bgidejnkc ajbfimhkj abpcblghe bblibojkh abmbfcjjg bpiifnldi
  bmcpmcohb bhdbhfohj aokfnjdba aiacecadh bjobpilba bbnolkbkp bappjbgic amhkjpoac akaahlfpf
  ajkbgjaem agolgncpa amfhbajin bbpfhpfbi acaeoojnb amebapjlf ahafbfbdd apebncpel aobkjimog
  bampfmlja apegkcfpe anelkbimi
  """
