// A made-up national register: towns of uneven size, their streets' openings, a century of
// renamings, and the questions that people ask. The same settings always give the same register.

import random
import streetnames { Batch, Opening, Renaming, StreetId }
import time { Date }
import unicode

pub const today = Date { year: 2027, month: 1, day: 9 }

// The century of renamings, as day numbers.
const first_day = -15_700
const century = 36_500

// `mixed` is mostly ASCII, with a quarter of the names accented and a tenth Cyrillic or Greek. The
// others are unusual: `decomposed` writes accents apart, `long` has names of over 100 letters, and
// the rest are all in one language's letters.
pub type Script = mixed | decomposed | long | chinese | greek | turkish | vietnamese

pub data Query { town: Text, name: Text, on: Date? }

// A name is kept as a number, which `spell` turns into text. `current` has each street's name.
pub type Register {
  script: Script,
  rng: random.Rng,
  towns: List<Text>,
  town_of: List<u16>,
  first_names: List<u32>,
  current: List<u32>,
  renamed: List<Renamed> = [],
  last_days: Map<Int, Int> = Map(),
  next_name: Int,
}

type Renamed { street: Int, name: Int, old_name: Int, day: Int, is_old_name_free: Bool }

// Names below this are shared between towns.
const shared_names = 60_000

// With 10,000 towns and a largest one of 20,000 streets, there are about a million streets.
pub fn Register.new(town_count: Size, largest: Size, script: Script) -> Register {
  var rng = random.new(1), town_of = List<u16>(), names = List<u32>()
  for town in 0..town_count {
    size = (F64(largest) / F64(town + 1).pow(0.7)).to_int() else panic("sizes are finite")
    var used = Set<Int>()
    for at in 0..max(size, 2) {
      var name = shared_names + names.size
      while at % 3 != 0 {
        name = rng.below(rng.below(rng.below(shared_names) + 1) + 1)
        if used.add(name) { break }
      }

      town_of.push(u16(town))
      names.push(u32(name))
    }
  }

  towns = List.filled_by(town_count, town => spell(-1 - town, 6 + town % 9, script))
  next_name = shared_names + names.size
  Register { script, rng, towns, town_of, first_names: names, current: names, next_name }
}

pub fn Register.street_count(self) -> Size { @town_of.size }

// Half of the streets have a date of opening, which is before the century.
pub fn Register.openings(edit self, first: Size, end: Size) -> Batch {
  var batch = Batch {}
  for street in first..end {
    on = if @rng.chance(0.5) { some(date(first_day - 1 - @rng.below(century))) } else { none }
    town = @towns[@town_of[street]]
    name = @name(@first_names[street])
    batch.openings.push(Opening { street: id_of(street), town, name, on })
  }

  batch
}

// Returns batches of 1 to 1,000 renamings. Some are sent twice, and some first with a mistake.
pub fn Register.renamings(edit self, count: Size) -> List<Batch> {
  var batches = List<Batch>(), made = 0
  while made < count {
    size = min(1 + @rng.below(if @rng.chance(0.5) { 20 } else { 1000 }), count - made)
    var batch = Batch {}
    while batch.renamings.size < size {
      @add_renaming(edit batch, first_day + (made + batch.renamings.size) * century / count)
    }

    made += batch.renamings.size
    if @rng.chance(0.05) {
      batches.push(Batch { renamings: batch.renamings + [@mistake()] })
    }

    if @rng.chance(0.05) { batches.push(batch) }
    batches.push(batch)
  }

  batches
}

// Four in five have a date, half are in another case, and a tenth have a name that the town never
// had.
pub fn Register.query(edit self) -> Query {
  var street = @rng.below(@street_count())
  var number = Int(@first_names[street])
  if @rng.below(@street_count() + @renamed.size) < @renamed.size {
    record = @renamed[@rng.below(@renamed.size)]
    (street, number) = (record.street, record.name)
  }

  if @rng.chance(0.1) {
    // It's another town's, or nobody's.
    number = if @rng.chance(0.5) {
      shared_names + @rng.below(@street_count()) / 3 * 3
    } else {
      @next_name + @rng.below(1_000_000)
    }
  }

  town = @towns[@town_of[street]]
  name = @name(number)
  on = if @rng.chance(0.8) { some(date(first_day + @rng.below(century))) } else { none }
  match @rng.below(4) {
    0 => Query { town: unicode.upper(town), name: unicode.upper(name), on }
    1 => Query { town: unicode.lower(town), name: unicode.lower(name), on }
    else => Query { town, name, on }
  }
}

fn Register.add_renaming(edit self, edit batch: Batch, day: Int) {
  street = @rng.below(@street_count() - 1)
  last_day = @last_days.get(street) else first_day - 1
  kind = @rng.below(100)
  if last_day >= day { return }

  if kind < 4 and @can_rename(street + 1, @town_of[street], day) {
    (ours, theirs) = (@current[street], @current[street + 1])
    @rename(edit batch, street, theirs, day, frees: false)
    @rename(edit batch, street + 1, ours, day, frees: false)
  } else if kind < 14 and not @renamed.is_empty() {
    at = @rng.below(@renamed.size)
    Renamed { street: giver, old_name, day: freed, is_old_name_free, .. } = @renamed[at]
    taker = giver + @rng.below(3)
    if is_old_name_free and freed < day and @can_rename(taker, @town_of[giver], day) {
      @renamed[at].is_old_name_free = false
      @rename(edit batch, taker, old_name, day, frees: true)
    }
  } else if kind < 19 and not @renamed.is_empty() {
    // An old record turns up, from before one that's known.
    later = @renamed[@rng.below(@renamed.size)]
    on = date(later.day - 1 - @rng.below(3000))
    if on > date(first_day) and later.old_name == @first_names[later.street] {
      batch.renamings.push(Renaming { street: id_of(later.street), name: @new_name(), on })
    }
  } else {
    @next_name += 1
    @rename(edit batch, street, @next_name - 1, day, frees: true)
  }
}

fn Register.can_rename(self, street: Int, town: u16, day: Int) -> Bool {
  @town_of.get(street) == town and (@last_days.get(street) else first_day - 1) < day
}

fn Register.rename(edit self, edit batch: Batch, street: Int, name: Int, day: Int, frees: Bool) {
  batch.renamings.push(Renaming { street: id_of(street), name: @name(name), on: date(day) })
  @renamed.push(Renamed { street, name, old_name: @current[street], day, is_old_name_free: frees })
  @current[street] = u32(name)
  @last_days[street] = day
}

// Takes a neighbor's name, or else renames a street that was never opened.
pub fn Register.mistake(edit self) -> Renaming {
  street = @rng.below(@street_count() - 1)
  is_neighbor = @town_of[street] == @town_of[street + 1] and @rng.chance(0.7)
  id = if is_neighbor { id_of(street) } else { id_of(street) + 1 }
  Renaming { street: id, name: @name(@current[street + 1]), on: today }
}

fn Register.new_name(edit self) -> Text {
  @next_name += 1
  @name(@next_name - 1)
}

fn Register.name(self, number: Int) -> Text { spell(number, 8 + number * 7 % 23, @script) }

// Ids are in no order, and have up to ten digits.
fn id_of(street: Size) -> StreetId { u64(street * 2_654_435_761 % 4_294_967_296) * 2 }

fn date(day: Int) -> Date { Date.from_day_number(day) }

const latin = "abcdefghijklmnopqrstuvwxyz".char_list()
const accented = "éèáàâäöüñçíóúøåłśžčřőășß".char_list()
const cyrillic = "абвгдежзийклмнопрстуфхцчшщыэюяёії".char_list()
const greek = "αβγδεζηθικλμνξοπρστυφχψωάέήίόύώ".char_list()
const turkish = "aabcçdeefgğhıiijklmnoöprsştuüvyz".char_list()
const vietnamese = "aabccdđegghhiiklmnnnopqrsttuuvxyàâôơưạầễệịọồờợ".char_list()

// Makes up a name of capitalized words.
fn spell(number: Int, letter_count: Int, script: Script) -> Text {
  var rng = random.new(number), name = "", word_left = 0
  kind = rng.below(100)
  alphabet = match script {
    :greek => greek[..]
    :turkish => turkish[..]
    :vietnamese => vietnamese[..]
    else => if kind < 6 { cyrillic[..] } else if kind < 10 { greek[..] } else { latin[..] }
  }

  may_add_accents = 10 <= kind < 35 and script is not :greek | :turkish | :vietnamese
  count = if script is :long { letter_count + 100 } else { letter_count }
  first_accent = rng.below(count)
  for at in 0..count {
    has_accent = may_add_accents and (at == first_accent or rng.chance(0.04))
    var letter = alphabet[rng.below(alphabet.size)]
    if has_accent { letter = accented[rng.below(accented.size)] }
    if script is :chinese { letter = Char.of(u32(0x4e00 + rng.below(3000))) else letter }

    if word_left == 0 {
      if at > 0 { name.push(' ') }
      letter = unicode.upper_char(letter)
      word_left = if count - at < 12 { 12 } else { 4 + rng.below(6) }
    }

    name.push_char(letter)
    word_left -= 1
  }

  match script {
    :decomposed => unicode.nfd(name)
    :chinese => name.first_chars(3 + letter_count / 5)
    else => name
  }
}
