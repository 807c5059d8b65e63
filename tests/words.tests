// The streets, towns, names and dates that random batches are made of.

import time { Date }
import unicode

// There are so few of everything that records often collide.
pub const street_count = 5

// The towns and names of one run. Some of each match.
pub data Words { towns: List<Text>, names: List<Text> }

pub type Style =
  | short
  | long
  | around_a_long_header
  | irregular
  | spaced
  | signed
  | pasted
  | greek
  | turkish

pub fn words_in(style: Style) -> Words {
  match style {
    :short => Words {
      towns: ["Eastwick", "EASTWICK", "Łódź"],
      names: ["Mill Lane", "MILL LANE", "Quay", "Église", "e\u{301}glise", "Pier", "High Street"],
    }
    :long => {
      stem = "Große Straße ".repeat(5)
      names = ["{stem}1", unicode.upper("{stem}1"), "{stem}12", "{stem}2", "{stem}É", "{stem}é"]
      Words { towns: names[..3], names }
    }
    :around_a_long_header => {
      names = [61, 62, 63, 64, 65].map(size => "a".repeat(size)) + ["A".repeat(63)]
      Words { towns: names[1..4], names }
    }
    :irregular => Words {
      towns: ["北京", "Hà Nội", "HA\u{300} NO\u{323}\u{302}I"],
      names: ["中山路", "中山", "\u{212a}ai", "kai", "ΟΔΌΣ", "οδός", "Việt", "VIỆT"],
    }
    :spaced => Words {
      towns: ["Ely", "\u{a0}ely ", "E ly"],
      names: ["Quay", " Quay", "QUAY\u{2003}", "Old Quay", "Old  Quay", "Rué ", "Rué"],
    }
    :pasted => Words {
      towns: ["St Ives", "\u{feff}St\u{a0}Ives", "StIves", "\u{2068}St Ives\u{2069}"],
      names: [
        "A B",
        "A  B",
        "a\tb",
        "\u{200b} A B",
        "A\u{ad}B",
        "AB",
        "A\u{200d}B",
        "A-B",
        "\u{202a}A\u{61c}B\u{202c}",
      ],
    }
    :greek => Words {
      towns: ["Αθήνα", "ΑΘΗΝΑ", "Ἀθῆναι"],
      names: ["Οδός", "ΟΔΟΣ", "Ὁδὸς", "Μαΐου", "ΜΑΪΟΥ", "μαι\u{301}ου", "Μᾱΐου", "Maïou"],
    }
    :turkish => Words {
      towns: ["İzmir", "IZMIR", "Ízmir"],
      names: ["Sıra", "Sira", "SIRA", "SİRA", "SI\u{307}RA", "Şıra", "Sîra", "Işık  Yolu"],
    }
    :signed => Words {
      towns: ["Bishop\u{2019}s", "BISHOP'S", "Bishops"],
      names: [
        "King's",
        "king\u{2018}s",
        "King\u{2bc}s",
        "Kings",
        "A\u{2013}Z",
        "a-z",
        "A\u{2014}Z",
      ],
    }
  }
}

// Records use these dates, and lookups also use the first of `all_dates`, which is before them.
pub const dates = [
  Date { year: 1969, month: 12, day: 31 },
  Date { year: 1970, month: 1, day: 1 },
  Date { year: 1970, month: 1, day: 2 },
  Date { year: 2000, month: 2, day: 29 },
  Date { year: 9999, month: 12, day: 31 },
]

pub const all_dates = [Date { year: 0, month: 1, day: 1 }].list() + dates

pub const blanks: List<Text> = [" ", "\u{200b} \u{ad}", "\u{0}", "\u{3164} \u{202a}\u{fe0f}"]
