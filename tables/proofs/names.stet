// What a record is, and why it stays one as more are added.

part of names

spec fn text_start(records: [u8], at: Int) -> Int {
  if (records.get(at) else 0) / 2 == long { at + 9 } else { at + 1 }
}

spec fn text_end(records: [u8], at: Int) -> Int {
  size = Int((records.get(at) else 0) / 2)
  text_start(records, at) + if size == long { digits_at(records, at + 1) } else { size }
}

spec fn text_in(records: [u8], at: Int) -> [u8] {
  opaque

  if is_record(records, at) { records[text_start(records, at)..text_end(records, at)] } else { [] }
}

spec fn usual_text_in(records: [u8], at: Int) -> [u8] {
  text_in(records, if (records.get(at) else 0) % 2 == 1 { text_end(records, at) } else { at })
}

spec fn digits_at(records: [u8], at: Int) -> Int {
  claim result >= 0

  if not (0 <= at <= records.size - 8) { return 0 }
  var size = 0
  for digit in 0..8 { size = size * 128 + records[at + digit] }
  size
}

// Whether a header is here, whose text is in range and starts and ends between characters.
spec fn is_record(records: [u8], at: Int) -> Bool {
  margin <= at < records.size
    and text_end(records, at) <= records.size
    and not is_continuation_byte(records, text_start(records, at))
    and not is_continuation_byte(records, text_end(records, at))
}

spec fn is_key_record(records: [u8], at: Int) -> Bool {
  is_record(records, at) and (records[at] % 2 == 0 or is_record(records, text_end(records, at)))
}

spec fn is_spelling(
  spelling: Spelling,
  records: [u8],
  spacing: Spacing,
  variant_count: Int,
) -> Bool {
  number = u64(spelling)
  if number % 2 == 1 {
    number / 2 < variant_count
  } else {
    is_key_record(records, (number / 2) << spacing)
  }
}

spec fn is_variant(variant: Variant, records: [u8], spacing: Spacing, variant_count: Int) -> Bool {
  is_record(records, variant.start)
    and is_key_record(records, u64(variant.key) << spacing)
    and is_spelling(variant.spelling, records, spacing, variant_count)
}

// Whether the spelling that the variant at this position gives is one with the variant's text.
spec fn is_own_spelling(variant: Variant, at: Int, records: [u8], spacing: Spacing) -> Bool {
  number = u64(variant.spelling)
  number == at * 2 + 1
    or (number % 2 == 0
      and usual_text_in(records, (number / 2) << spacing) == text_in(records, variant.start))
}

// Whether the records are the earlier ones, and then whole characters.
spec fn continues(records: [u8], earlier: [u8]) -> Bool {
  earlier.is_prefix_of(records) and not is_continuation_byte(records, earlier.size)
}

proof fn records_last(records: [u8], earlier: [u8]) {
  require continues(records, earlier)
  claim every at in 0..earlier.size {
    if is_record(earlier, at) {
      is_record(records, at)
        and text_end(records, at) == text_end(earlier, at)
        and records[at] == earlier[at]
        and text_in(records, at) == text_in(earlier, at)
    }
  }

  claim every at in 0..earlier.size {
    if is_key_record(earlier, at) {
      is_key_record(records, at) and usual_text_in(records, at) == usual_text_in(earlier, at)
    }
  }
}
