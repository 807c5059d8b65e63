import bytes
import streetnames { Index }
import ../bench/country

test "a city takes under 55 bytes a street, and size_in_bytes says how many" {
  set_time_limit(120s)
  var index = Index.new()
  index.apply(country.openings(0, 20_000))
  index.apply(country.renamings(0, 20_000))

  measured = try bytes.memory_size(index)
  expect measured < 55 * index.street_count()

  // The runtime rounds each large list up to a page.
  expect 0 <= measured - index.size_in_bytes() < 9 * 4096
}

test "a town that its streets spell in two ways takes little more room" {
  set_time_limit(120s)
  var alike = Index.new(), mixed = Index.new(), batch = country.openings(0, 20_000)
  alike.apply(batch)
  for edit opening in batch.openings {
    if opening.street % 2 == 0 { opening.town = opening.town.upper_ascii() }
  }

  mixed.apply(batch)

  // That's two bytes a slot, vacant or not, and the second spellings.
  expect mixed.size_in_bytes() - alike.size_in_bytes() < 4 * mixed.street_count()
}
