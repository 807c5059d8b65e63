import bytes
import streetnames { Index }
import ../bench/country

test "a city takes under 55 bytes a street, and size_in_bytes says how many" {
  set_time_limit(120s)
  var index = Index.new()
  index.apply(country.openings(0, 20_000))
  index.apply(country.renamings(0, 20_000))

  measured = try bytes.memory_size(index)
  expect measured < 55 * index.street_count()

  // The runtime rounds each large list up to a page.
  expect 0 <= measured - index.size_in_bytes() < 9 * 4096
}
