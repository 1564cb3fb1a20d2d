import ./samples { full, log, minute, partial, week }

fn catalog_of(pieces: [Piece]) -> Catalog {
  var catalog = Catalog()
  for piece in pieces { catalog.add("shop", piece) }
  catalog
}

test "a name is used once in each database" {
  var catalog = catalog_of([full("f", 10)])
  expect catalog.add("shop", full("f", 20)) fails :name_taken("f")
  catalog.add("blog", full("f", 20))
}

test "a partial's base is an earlier full backup of the same database" {
  var catalog = catalog_of([full("f", 10), log("l", 11, 15)])
  expect catalog.add("blog", partial("p", "f", 20)) fails :no_piece("f")
  expect catalog.add("shop", partial("p", "l", 20)) fails :bad_base("l")
  expect catalog.add("shop", partial("p", "f", 9)) fails :bad_base("f")
  catalog.add("shop", partial("p", "f", 20))
  expect catalog.add("shop", partial("q", "p", 30)) fails :bad_base("p")
}

test "a partial can't be dated before its base, even with the same last transaction" {
  var catalog = catalog_of([full("f", 10)])
  expect catalog.add("shop", Piece { ..partial("p", "f", 10), as_of: minute(9) }) fails :bad_base(
    "f"
  )
  catalog.add("shop", partial("p", "f", 10))
}

test "a base is kept until its last partial is gone, whatever other databases have" {
  var catalog = catalog_of([full("f", 10), partial("p", "f", 20), partial("q", "f", 30)])
  for piece in [full("f", 10), partial("p", "f", 20)] { catalog.add("blog", piece) }
  catalog.set_damaged("shop", "q", true)
  for name in ["p", "q"] {
    expect catalog.forget("shop", "f") fails :has_partials("f")
    catalog.forget("shop", name)
  }

  catalog.forget("shop", "f")
}

fn names_in(catalog: Catalog, database: Name) -> List<Name> {
  catalog.entries_of(database).map(entry => entry.piece.name)
}

test "the pieces that end by a moment are forgotten, apart from a later partial's base" {
  var catalog = catalog_of(week)
  for piece in week { catalog.add("shop2", piece) }
  (early, late): (Target, Target) =
    each((:transaction(29), :transaction(30)), (:time(minute(30) - 1us), :time(minute(30))))
  expect catalog.forget_through("shop", early) == ["f"]
  expect names_in(catalog, "shop") == ["f", "b", "p", "c"]
  expect catalog.forget_through("shop", late).is_empty()
  expect names_in(catalog, "shop") == ["c"] and catalog.count("shop2") == 5
}

test "a base goes with a partial that ties with it, whichever is listed first" {
  var catalog = catalog_of([full("f", 10), partial(each("a", "z"), "f", 10), log("l", 11, 20)])
  expect catalog.forget_through("shop", :transaction(10)).is_empty()
  expect names_in(catalog, "shop") == ["l"]
}

type Small = Int where 0 <= it <= 4

test "a piece is refused just when its time contradicts another's" (points: List<(Small, Small)>) {
  var catalog = Catalog(), accepted = List<(Int, Int)>()
  catalog.add("sho", Piece { ..full("other", 0), as_of: minute(9) })
  catalog.add("shop2", Piece { ..full("other", 9), as_of: minute(0) })
  for index, (last, at) in points {
    piece = Piece { ..full("f{index}", last), as_of: minute(at) }
    if accepted.any(other => (other.0 - last) * (other.1 - at) < 0) {
      expect catalog.add("shop", piece) fails :contradicts(_)
    } else {
      catalog.add("shop", piece)
      accepted.push((last, at))
    }
  }
}
