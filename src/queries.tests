import ./samples { full }

test "pieces are listed oldest first, a page at a time" {
  var state = State()
  for n in reverse 1..=101 { state.catalog.add("shop", full("f{n}", n)) }
  state.catalog.add("shop2", full("other", 500))

  first = run(state, :list("shop", none))
  expect first.details.map(line => copy line.cut(':').0) == List.filled_by(100, i => "f{i + 1}")
  expect first.summary == "more: For the next page, send LIST shop f100"
  expect run(state, :list("shop", "f100")) == Reply {
    details: ["f101: full backup through #101, as of 1970-01-01T01:41:00Z (30m)"],
    summary: "listed: That's all.",
  }

  expect run(state, :list("blog", none)) fails :no_database("blog")
}

test "each database is listed once" {
  var state = State()
  for name in ["shop2", "shop", "blog"] {
    for n in 1..=2 { state.catalog.add(name, full("f{n}", n)) }
  }

  expect run(state, :databases(none)).details
    == ["blog: 2 pieces", "shop: 2 pieces", "shop2: 2 pieces"]
  expect run(state, :databases("shop")).details == ["shop2: 2 pieces"]
}
