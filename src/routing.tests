import ./samples { holding, open_copy, sealed_copy }

test "only checked mirrors with that edition open and sound are listed" {
  var restarted = holding([open_copy(2)], "restarted")
  restarted.record_boot("second")
  var withdrawn = holding([open_copy(2)], "withdrawn")
  withdrawn.withdrawn.add("hue")
  mirrors = [
    holding([open_copy(1), sealed_copy(2)], "behind"),
    holding([open_copy(3)], "ahead"),
    holding([open_copy(2, each(:damaged, :failing, :unrecognized))], "unsound"),
    holding([open_copy(2)], "fit"),
    restarted,
    withdrawn,
  ]

  var routes = Table()
  routes.relist("hue", 2, mirrors)
  entry = `{"name":"fit","url":"https://fit.example","boot":"first"}`
  expect json.encode(routes) == `{"provinces":{"hue":{"edition":2,"mirrors":[` + entry + `]}}}`
}

test "a province keeps its edition when it has no mirror" {
  var routes = Table()
  routes.relist("hue", 2, [])
  expect json.decode<Table>(json.encode(routes)).edition("hue") == 2
}
