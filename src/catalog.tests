import ./samples { full, log, partial }

fn catalog_of(pieces: [Piece]) -> Catalog {
  var catalog = Catalog()
  for piece in pieces { catalog.add("shop", piece) }
  catalog
}

test "a name is used once in each database" {
  var catalog = catalog_of([full("f", 10)])
  expect catalog.add("shop", full("f", 20)) fails :name_taken("f")
  catalog.add("blog", full("f", 20))
}

test "a partial's base is an earlier full backup of the same database" {
  var catalog = catalog_of([full("f", 10), log("l", 11, 15)])
  expect catalog.add("blog", partial("p", "f", 20)) fails :no_piece("f")
  expect catalog.add("shop", partial("p", "l", 20)) fails :bad_base("l")
  expect catalog.add("shop", partial("p", "f", 9)) fails :bad_base("f")
  catalog.add("shop", partial("p", "f", 20))
  expect catalog.add("shop", partial("q", "p", 30)) fails :bad_base("p")
}
