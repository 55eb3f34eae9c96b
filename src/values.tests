fn accepts(values: Str, value: Str) -> Bool {
  json.decode<Accepted>(values).includes(json.decode<Value>(value))
}

test "a number has to be within its limits, which are inclusive and exact" {
  percent = `{"kind":"number","unit":"%","min":0,"max":100}`
  expect accepts(percent, each("0", "-0.0", "0.5", "100.00", "1e2"))
  expect not accepts(percent, each("-1e-30", "100.00000000000000000001", `"5"`))
  expect accepts(`{"kind":"number","unit":"SI"}`, "-1e300")
}

test "a choice has to be listed, and neither it nor a text can be a number" {
  lithology = `{"kind":"choice","choices":["clay","ooze"]}`
  expect accepts(lithology, `"ooze"`) and not accepts(lithology, `"Ooze"`)
  expect accepts(`{"kind":"text"}`, `"burrowed"`)
  expect not accepts(each(lithology, `{"kind":"text"}`), "1")
}

test "a number keeps its significant figures" {
  expect json.encode(json.decode<Value>("1.500")) == "1.500"
}
