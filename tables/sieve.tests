const sieve = Sieve(char => char is '\t' | 'ı' | '\u{2019}')

test "a rare character is caught wherever it stands" {
  expect sieve.catches(each("", "a", "é") + each("\t", "ı", "\u{2019}") + each("", "a", "中"))
}

test "a text without one passes, unless a character starts as one does" {
  expect not sieve.catches(each("", "Mill Lane", "İđ", "Việt", "中山路", "\u{2122}", "😀"))
  expect sieve.catches("\u{2014}")
}
