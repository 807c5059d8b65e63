// Names are found as they're printed and typed.

import streetnames { Batch, Candidate, Index, Period }
import ./helpers { chars_with, date, index_of, meant, opening, renaming, today }

// Says what a name means in a town whose streets have no dates.
fn found(index: Index, town: Str, name: Str) -> Text { meant(index, name, "2000-01-01", town) }

test "any apostrophe or hyphen finds a street, but not a missing one" {
  index = index_of([
    opening(1, "King's Road", town: "Bishop's Stortford"),
    opening(2, "Jean-Jaurès Way", town: "Bishop's Stortford"),
  ])

  town = "Bishop\u{2019}s Stortford"
  for name in ["king\u{2019}s road", "King\u{2bc}s Road", "King\u{2018}s Road"] {
    expect found(index, town, name) == "1 King's Road, Bishop's Stortford"
  }

  for hyphen in ["\u{2010}", "\u{2011}", "\u{2013}"] {
    expect found(index, town, "Jean{hyphen}Jaurès Way") == "2 Jean-Jaurès Way, Bishop's Stortford"
  }

  for name in ["Kings Road", "Jean Jaurès Way", "Jean-Jaures Way"] {
    expect found(index, town, name) == "nothing"
  }
}

test "extra spaces and invisible characters don't hide a street, but a missing space does" {
  index = index_of([opening(1, "Mill Lane")])
  town = "\u{feff}Eastwick"
  name = each("Mill  Lane", "Mill\u{a0}Lane", "Mi\u{ad}ll Lane", "\u{200b} Mill \u{200b} Lane")
  expect found(index, town, name) == "1 Mill Lane, Eastwick"
  expect found(index, town, "MillLane") == "nothing"
  expect found(index, town, "\u{200b} \u{ad}") == "nothing"
}

test "direction marks don't hide a street, or make a name another" {
  var index =
    index_of([opening(1, "Mill Lane", "1900-01-01"), opening(2, "Church Lane", "1900-01-01")])
  name = each("\u{202a}Mill Lane\u{202c}", "Mill \u{202b} Lane", "Mi\u{61c}ll Lane")
  candidates = index.candidates("\u{2068}Eastwick\u{2069}", name, today)
  expect candidates.map(street => "{street.id} {street.current_name}") == ["1 Mill Lane"]

  twin = opening(3, "\u{202d}Mill Lane\u{202c}", "2028-01-01")
  expect index.apply(Batch { openings: [twin] }) fails :name_taken(_)
}

test "every direction mark that Unicode has is ignored, wherever it stands" {
  mark = each(chars_with("Bidi_Control"))
  plain = each("Mill Lane", "Cafe\u{301} Quay", "شارع النيل", "{"x".repeat(55)} Row")
  chars = plain.char_list()
  for at in 0..=chars.size {
    marked = "{Text.from_chars(chars[..at])}{mark}{Text.from_chars(chars[at..])}"
    for (stored, typed) in [(plain[..], marked[..]), (marked[..], plain[..])] {
      var index = index_of([opening(1, stored, town: stored)])
      expect found(index, typed, typed) == "1 {stored}, {stored}"
      expect index.apply(Batch { openings: [opening(2, typed, town: typed)] }) fails :name_taken(_)
    }
  }
}

test "a spelling keeps its inner spaces and invisible characters, even in a repeat" {
  name = each("Mill  Lane", "Mill\tLane", "\u{200b} Mill Lane", "Mill Lane\u{feff}")
  var index = index_of([opening(1, " {name}\u{a0}")])
  expect found(index, "Eastwick", "Mill Lane") == "1 {name}, Eastwick"

  index.apply(Batch { openings: [opening(1, name, town: "East\u{ad}wick")] })
  expect index.apply(Batch { openings: [opening(1, "Mill Lane")] }) fails :opened_twice(1)
}

test "a Greek name is found without its accents" {
  index =
    index_of([opening(1, "Οδός Αθηνάς", town: "Αθήνα"), opening(2, "Πρώτης Μαΐου", town: "Αθήνα")])

  expect found(index, "ΑΘΗΝΑ", "ΟΔΟΣ ΑΘΗΝΑΣ") == "1 Οδός Αθηνάς, Αθήνα"
  expect found(index, "ΑΘΗΝΑ", each("ΠΡΩΤΗΣ ΜΑΪΟΥ", "πρωτης μαιου")) == "2 Πρώτης Μαΐου, Αθήνα"
}

test "every i is one letter, so a town can't have two streets that differ only in its dot" {
  var index = index_of([opening(1, "İstiklal", town: "İzmir"), opening(2, "Sıra", town: "İzmir")])
  town = each("İZMİR", "IZMIR", "izmir")
  for name in ["İSTİKLAL", "istiklal", "I\u{307}STIKLAL"] {
    expect found(index, town, name) == "1 İstiklal, İzmir"
  }

  expect found(index, town, "SIRA") == "2 Sıra, İzmir"
  expect index.apply(Batch { openings: [opening(3, "Sira", town: town)] }) fails :name_taken(_)
  expect index.street_count() == 2
}

test "accents on Latin and Cyrillic letters still count" {
  index = index_of([
    opening(1, "Åsvägen", town: "Åby"),
    opening(2, "Asvägen", town: "Åby"),
    opening(3, "Майська", town: "Київ"),
    opening(4, "Маиська", town: "Київ"),
  ])

  expect found(index, "ÅBY", "ÅSVÄGEN") == "1 Åsvägen, Åby"
  expect found(index, "ÅBY", "ASVÄGEN") == "2 Asvägen, Åby"
  expect found(index, "КИЇВ", "МАЙСЬКА") == "3 Майська, Київ"
  expect found(index, "КИІВ", "МАЙСЬКА") == "nothing"
}

test "a name that's reused in another spelling has one history" {
  index = index_of(
    [opening(1, "King's Road", "1900-01-01"), opening(2, "King\u{2019}s Road", "1998-04-01")],
    [renaming(1, "Mill Lane", "1998-04-01")],
  )

  name = each("King's Road", "King\u{2019}s Road")
  expect meant(index, name, "1998-03-31") == "1 Mill Lane, Eastwick"
  expect meant(index, name, "1998-04-01") == "2 King\u{2019}s Road, Eastwick"

  before = Period { since: date("1900-01-01"), until: date("1998-04-01") }
  after = Period { since: date("1998-04-01"), until: none }
  expect index.candidates("Eastwick", name, today) == [
    Candidate { id: 1, current_name: "Mill Lane", current_town: "Eastwick", periods: [before] },
    Candidate {
      id: 2,
      current_name: "King\u{2019}s Road",
      current_town: "Eastwick",
      periods: [after],
    },
  ]
}

test "a renaming to another spelling keeps the period, and only that spelling repeats it" {
  respelling = renaming(1, "King\u{2019}s Road", "1998-04-01")
  var index = index_of([opening(1, "King's Road", "1900-01-01")], [respelling])
  index.apply(Batch { renamings: [respelling] })

  period = Period { since: date("1900-01-01"), until: none }
  expect index.candidates("Eastwick", "King's Road", today) == [
    Candidate {
      id: 1,
      current_name: "King\u{2019}s Road",
      current_town: "Eastwick",
      periods: [period],
    },
  ]
  expect index.apply(Batch {
    renamings: [renaming(1, "King's Road", "1998-04-01")],
  }) fails :two_names(1, _)
}

// Each row has spellings of one name, and no two rows are the same name.
const names: List<List<Text>> = [
  ["King's", "KING\u{2018}S", "king\u{2019}s", "King\u{2bc}s"],
  ["Kings"],
  ["King`s"],
  ["King\u{b4}s"],
  ["King\u{201b}s"],
  ["King\u{2032}s"],
  ["ŉ Pad", "'n Pad", "\u{2bc}N PAD", "\u{2019}n pad"],
  ["Jean-Jaurès", "Jean\u{2010}Jaurès", "JEAN\u{2011}JAURÈS", "Jean\u{2013}Jaure\u{300}s"],
  ["Jean-Jaures"],
  ["Jean Jaurès"],
  ["Jean--Jaurès"],
  ["Jean\u{2012}Jaurès"],
  ["Jean\u{2014}Jaurès"],
  ["Jean\u{2212}Jaurès"],
  ["High Street", "High  Street", "High\tStreet", "High\r\n \u{3000}Street", "High\u{85}Street"],
  ["Old Quay", "Old\u{a0}Quay", "Old \u{200e} Quay \u{200f}", "Old{" ".repeat(70)}Quay"],
  ["OldQuay", "Old\u{200b}Quay", "Old\u{ad}Quay\u{feff}", "Old{"\u{2060}".repeat(30)}Quay"],
  ["Old\u{200c}Quay"],
  ["Old\u{200d}Quay"],
  ["Old\u{1f}Quay"],
  ["Old\u{8}Quay", "OLD\u{8}QUAY"],
  ["Café", "Cafe\u{ad}\u{301}"],
  ["한", "\u{1112}\u{200b}\u{1161}\u{11ab}"],
  ["High St"],
  ["Οδός Ηρώων", "ΟΔΟΣ ΗΡΩΩΝ", "Ὁδὸς Ἡρώων", "ο\u{314}δο\u{ad}\u{301}ς ηρ\u{2126}\u{342}ων"],
  ["Μαΐου", "ΜΑΪΟΥ", "\u{b5}αι\u{344}ου", "Μα\u{343}ῗου"],
  ["Θρᾴκη", "ΘΡΑΙΚΗ", "Θρᾳκή", "θρα\u{345}\u{301}κη"],
  ["Θράκη", "ΘΡΑΚΗ"],
  ["Θρᾱκη", "Θρᾱ\u{301}κη"],
  ["Θρᾰκη"],
  ["Θρα\u{307}κη"],
  ["Α Café", "Ά Cafe\u{301}"],
  ["Α Cafe"],
  ["Α \u{301}Cafe"],
  ["\u{1fbf}Α"],
  ["\u{1fce}Α"],
  ["Αё"],
  ["Αе"],
  ["Işık", "IŞIK", "İŞİK", "işik", "I\u{307}şı\u{307}k", "İ\u{307}şi\u{200b}\u{307}k"],
  ["Isık"],
  ["Îşık", "ı\u{302}şik", "İ\u{302}ŞIK"],
  ["Î\u{307}şık"],
  ["Vịt", "Vİ\u{323}T", "Vị\u{307}t", "Vı\u{323}\u{307}t"],
  ["Ştefan", "\u{2066}S\u{327}TEFAN\u{2069}"],
  ["Ștefan"],
  ["1丁目", "\u{202e}1\u{61c}丁目"],
  ["１丁目"],
  ["Żuki"],
  ["Zuki"],
  ["Міст"],
  ["Мі\u{307}ст"],
  ["İz-Ά d'Or", "\u{feff}ız\u{2011}α\u{a0} D\u{2019}\u{ad}OR", "I\u{307}Z\u{2013}Ἀ\td\u{2bc}or"],
]

// The padding moves each character through a word, and each name across the size of a long one.
test "spellings of a name find its street and no other, whichever came first and however long" {
  set_time_limit(120s)
  first = each(0..4)
  padding = "x".repeat(each(0, 44, 52, 60, 1000) + each(0..8))
  rows = names.map(row => row.map(name => padding + name))
  stored = rows.map(row => row[first % row.size])

  // Each name is that of a street in Eastwick, and also of a town.
  var index = Index.new()
  for at, name in stored {
    index.apply(Batch {
      openings: [opening(u64(at), name), opening(u64(at) + 1000, "Quay", town: name)],
    })
  }

  for at, row in rows {
    for name in row {
      expect found(index, "Eastwick", name) == "{at} {stored[at]}, Eastwick"
      expect index.candidates("Eastwick", name, today).map(street => street.id) == [u64(at)]
      expect found(index, name, "Quay") == "{at + 1000} Quay, {stored[at]}"
      for twin in [opening(2000, name), opening(2000, "Quay", town: name)] {
        expect index.apply(Batch { openings: [twin] }) fails :name_taken(_)
      }

      expect index_of([opening(1, stored[at]), opening(2, name)]) fails :name_taken(_)
    }
  }
}
