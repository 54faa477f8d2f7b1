// An audit record is a flat JSON object. It can't hold other objects, since a policy that kept one
// would let through fields that it doesn't mention.
import json

pub data Record { fields: List<Field> }
pub data Field { name: Text, value: Value }
pub type Value = one(Scalar) | list(List<Scalar>)

// A number is kept as it was written, so that none is ever rounded.
pub type Scalar = text(Text) | number(Text) | bool(Bool) | null

pub type BadRecord = not_json | not_flat

pub fn parse(source: Str) -> Record fails BadRecord {
  document = json.parse(source) catch _ { fail BadRecord.not_json }
  :object(members) = document.root().value() else fail BadRecord.not_flat

  var fields = List<Field>()
  for member in members {
    fields.push(Field { name: member.name, value: parse_value(member.value) })
  }

  Record { fields }
}

fn parse_value(node: json.Node) -> Value {
  :list(items) = node.value() else return :one(parse_scalar(node))
  var scalars = List<Scalar>()
  for item in items { scalars.push(parse_scalar(item)) }
  :list(scalars)
}

fn parse_scalar(node: json.Node) -> Scalar {
  match node.value() {
    :text(text) => :text(text)
    :number(digits) => :number(digits)
    :bool(flag) => :bool(flag)
    :null => :null
    :list(_) | :object(_) => fail BadRecord.not_flat
    :missing | :raw => panic("every value of the document was parsed")
  }
}

pub spec fn Value.scalars(self) -> [Scalar] {
  match self {
    :one(scalar) => [scalar]
    :list(scalars) => scalars
  }
}

// Returns the strings and numbers in a value. A number can be a name too, as a user ID is.
pub fn Value.texts(self) -> List<Text> {
  match self {
    :one(scalar) => [scalar.as_text() else return []]
    :list(scalars) => scalars.filter_map(scalar => scalar.as_text())
  }
}

// Replaces each of those with a string.
pub fn Value.map_texts<E>(self, change: fn(Str) -> Text fails E) -> Value {
  @map(scalar => if scalar.as_text() is some(text) { :text(change(text)) } else { scalar })
}

fn Value.map<E>(self, change: fn(Scalar) -> Scalar fails E) -> Value {
  match self {
    :one(scalar) => :one(change(scalar))
    :list(scalars) => :list(scalars.map(scalar => change(scalar)))
  }
}

fn Scalar.as_text(self) -> Text? {
  match self {
    :text(text) | :number(text) => text
    :bool(_) | :null => none
  }
}

// Returns the record as JSON on one line.
pub fn Record.json(self) -> Text {
  members = @fields.map(field => json.quote(field.name) + ":" + field.value.json())
  "\{" + members.join(",") + "}"
}

fn Value.json(self) -> Text {
  match self {
    :one(scalar) => scalar.json()
    :list(scalars) => "[{scalars.map(scalar => scalar.json()).join(",")}]"
  }
}

fn Scalar.json(self) -> Text {
  match self {
    :text(text) => json.quote(text)
    :number(digits) => digits
    :bool(flag) => "{flag}"
    :null => "null"
  }
}
