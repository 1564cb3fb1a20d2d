import ./samples { chain_of, full, log }

test "a long plan is shown from both ends, so its stop is never left out" {
  (size, from) = each((40, 0), (41, 0), (41, 1), (60, 3))
  logs = List.filled_by(size - 1, i => log("l{i}", 2 * i + 1, 2 * i + 2))
  stop = 2 * logs.size - 1
  lines = show_steps(chain_of(:transaction(stop), [full("f", 0)] + logs), from)

  numbers = List.filled_by(size - from, i => "{from + i + 1}.")
  expect lines.map(line => copy line.cut(' ').0)
    == if numbers.size <= 40 { numbers } else { numbers[..20] + ["..."] + numbers.last_items(20) }
  expect lines[lines.size - 1].ends_with("from #{stop} through #{stop} and STOP there (4m)")
}
