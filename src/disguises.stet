// One reviewer's stand-ins, in both directions.
import addr { Endpoint }
import server/store
import ./addresses
import ./aliases
import ./numbering { Numbering }
import ./pieces { Piece, join, split_address, split_path }

// The keys are private, so that no other module can send or log them.
pub type Disguise { address_key: addresses.Key, alias_key: aliases.Key }

pub Disguise is store.Row, Equal

pub fn Disguise.random() -> Disguise {
  Disguise { address_key: random_key(), alias_key: random_key() }
}

fn random_key() -> [u8; 16] {
  var key: [u8; 16] = [0; 16]
  for i, byte in Random.bytes(16) { key[i] = byte }
  key
}

// A name has no stand-in until it has a number, since no lookup could find it.
pub data Unnumbered {}

pub fn Disguise.stand_in(self, pieces: [Piece], numbering: Numbering) -> Text {
  join(pieces.map(piece => @hide(piece, numbering) else fail Unnumbered {}))
}

fn Disguise.hide(self, piece: Piece, numbering: Numbering) -> Piece? {
  claim (result is none) == (piece is :name(name) and numbering.number(name) is none)

  match piece {
    :plain(_) => piece
    :address(address) => :address(addresses.stand_in(@address_key, address))
    :endpoint(Endpoint { address, port }) =>
      :endpoint(Endpoint { address: addresses.stand_in(@address_key, address), port })
    :name(name) => :name(aliases.alias(@alias_key, try numbering.number(name)))
  }
}

// Takes the stand-in for a name, a path or an address.
pub fn Disguise.original(self, stand_in: Str, numbering: Numbering) -> Text? {
  var originals = List<Piece>()
  for piece in split_address(stand_in) else split_path(stand_in) {
    originals.push(try @uncover(piece, numbering))
  }

  join(originals)
}

fn Disguise.uncover(self, piece: Piece, numbering: Numbering) -> Piece? {
  match piece {
    :plain(_) => piece
    :address(address) => :address(addresses.original(@address_key, address))
    :endpoint(Endpoint { address, port }) =>
      :endpoint(Endpoint { address: addresses.original(@address_key, address), port })
    :name(alias) => :name(try numbering.name(try aliases.number_behind(@alias_key, alias)))
  }
}

// Whatever a reviewer is given in place of a piece leads back to it, so no two pieces share one.
pub proof fn originals_are_found(disguise: Disguise, piece: Piece, numbering: Numbering) {
  claim if disguise.hide(piece, numbering) is some(hidden) {
    disguise.uncover(hidden, numbering) == piece
  }

  match piece {
    :plain(_) => {}
    :address(address) | :endpoint(Endpoint { address, .. }) =>
      addresses.original_is_found(disguise.address_key, address)
    :name(name) => if numbering.number(name) is some(number) {
      aliases.number_is_found(disguise.alias_key, number)
    }
  }
}
