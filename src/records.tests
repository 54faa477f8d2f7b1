test "a record is written as it was read, without the spaces" {
  record = parse(`{ "a": "x\ny", "b": 12345678901234567890.50, "c": [true, null, "é"], "d": [] }`)
  expect record.json() == `{"a":"x\ny","b":12345678901234567890.50,"c":[true,null,"é"],"d":[]}`
}

test "only a flat object is a record" {
  expect parse(each("", "\{", `{"a":1} x`, `{"a":1,"a":2}`)) fails :not_json
  expect parse(each("1", "[]", `{"a":{}}`, `{"a":[{"b":1}]}`, `{"a":[[1]]}`)) fails :not_flat
}

test "any text reads back, and stays on one line" (name: Text, text: Text) {
  record = Record { fields: [Field { name, value: :one(:text(text)) }] }
  expect parse(record.json()) == record
  expect not record.json().contains("\n")
}

// The backlog depends on this, since a record that it couldn't read would end every feed.
test "whatever is read as a record is written so that it reads back" (
  sample: json.Sample,
  others: List<json.Sample>,
) {
  list = others.map(other => json.encode(other.tree())).join(",")
  value = json.encode(sample.tree())
  record = parse(each(value, "\{\"a\":{value}}", "\{\"a\":[{list}]}")) catch _ { return }
  expect parse(record.json()) == record
  expect not record.json().contains("\n")
}
