test "only a pair of quotes that goes around a whole name is dropped" {
  expect typed_name(` " Acme, Inc. " `) == "Acme, Inc." and typed_name(`""`) == ""
  name = each(`The "Best" Shop`, `"Best" Shop`, `Shop ("Best")`, `5" disks`, `"A" and "B"`, `"`)
  expect typed_name(name) == name and typed_name("\"{name}\"") == name
}
