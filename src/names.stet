// Compares merchants' names, as statements and people write them.
import text_search
import unicode

pub type Trade = food | lodging | rides | parking | flights

// Words that say what a merchant does, and not which merchant it is.
table trade_of(word: Str) -> Trade? {
  "restaurant" or "ristorante" or "trattoria" => :food
  "bistro" or "brasserie"                     => :food
  "cafe" or "coffee" or "bar" or "grill" or "diner" => :food
  "kitchen" or "pizza" or "pizzeria"          => :food
  "hotel" or "hotels" or "inn" or "suites" or "resort" => :lodging
  "taxi" or "cab"                             => :rides
  "parking" or "garage"                       => :parking
  "air" or "airlines" or "airways"            => :flights
  else                                        => none
}

// Payment services and their words, articles and kinds of company.
const filler: List<Text> = [
  "sq", "tst", "pp", "paypal", "sumup", "zettle", "www", "com", "refund",
  "the", "and", "le", "la", "les", "el", "il", "de", "du",
  "inc", "llc", "ltd", "gmbh", "co", "corp", "store", "lines",
]

// Names with the same key are taken for one merchant's. `stem` is the name's words run together.
pub data NameKey { stem: Text, trade: Trade? }

// `words` are the ones that tell this merchant from others. A phrase has all of its words, and
// there's a second one if it reads differently with its punctuation left out.
pub type Name { words: List<Text>, phrases: List<Text>, pub readonly key: NameKey }
  claim not @words.is_empty()

pub fn Name.new(written: Str) -> Name {
  folded = text_search.fold(written).replace("'", "").replace("’", "")
  var words = words_in(folded), phrases = List<Text>()
  if not words.is_empty() {
    phrases.push(phrase(words))
    unpunctuated = unicode.split_where(folded, c => not is_in_word(c) and not c.is_space()).join("")
    if unpunctuated != folded { phrases.push_unique(phrase(words_in(unpunctuated))) }
  }

  if words.find_where(word => not is_filler(word) and trade_of(word) is none) is some(brand) {
    words[brand] = without_number(words[brand])
  }

  trade = words.filter_map(word => trade_of(word)).first()

  // A word with a digit is usually the number of a branch or an order.
  drop_unless_all(edit words, is_filler)
  drop_unless_all(edit words, has_digit)
  drop_unless_all(edit words, word => trade_of(word) is not none)
  if words.is_empty() { words.push(folded) }
  Name { key: NameKey { stem: words.join(""), trade }, words, phrases }
}

fn words_in(text: Str) -> List<Text> {
  unicode
    .split_where(text, c => not is_in_word(c))
    .filter(word => not word.is_empty())
    .map(word => Text(word))
}

// Each word has a space on both sides, so that a search finds only whole ones. A brand is parted
// from a number that it's run into.
fn phrase(words: [Text]) -> Text {
  var spaced = " "
  for word in words {
    brand = without_number(word)
    spaced += if brand == word { word } else { Text(word.replace(brand, " {brand} ").trim()) }
    spaced += " "
  }

  spaced
}

// Scripts such as Hindi and Thai write their vowels as marks.
fn is_in_word(c: Char) -> Bool {
  unicode.is_letter(c)
    or unicode.is_digit(c)
    or (unicode.category(c) is :nonspacing_mark | :spacing_mark
      and not unicode.is_default_ignorable(c))
}

fn is_filler(word: Str) -> Bool { filler.any(known => known == word) }
fn has_digit(word: Str) -> Bool { word.bytes.any(byte => byte.is_digit()) }

// A brand may be run into its branch's number. Dropping both would leave just the town. One
// letter is more often part of a code, and two after a number are an ordinal's, as in "5th".
fn without_number(word: Str) -> Text {
  letters = unicode.trim_where(word, c => c.is_digit())
  is_brand = letters.size >= 3 or (letters.char_count() == 2 and word.starts_with(letters))
  if is_brand and not has_digit(letters) { letters } else { word }
}

// A name such as "76" or "Taxi" keeps its words, since it has no better ones.
fn drop_unless_all(edit words: List<Text>, is_noise: fn(Str) -> Bool) {
  if not words.all(word => is_noise(word)) { words.retain(word => not is_noise(word)) }
}

// Statements cut names short, run their words together and add the town, so it's mostly the start
// of a name that counts. Elsewhere it takes the whole name, as one shared word is often the town.
pub fn Name.resembles(self, other: Name) -> Bool {
  claim never panics

  // What's learned under a key never reaches a name that's plainly another merchant's.
  claim if @key == other.key { result }

  if @has_all_of(other) or other.has_all_of(self) { return true }
  if @key.trade is some(mine) and other.key.trade is some(theirs) and mine != theirs {
    return false
  }

  @is_within(other) or other.is_within(self) or @has_same_brand(other)
}

fn Name.has_all_of(self, other: Name) -> Bool {
  @phrases.any(whole => other.phrases.any(part => whole.contains(part)))
}

const shortest_stem = 5
const shortest_brand = 6

fn Name.is_within(self, longer: Name) -> Bool {
  stem = @key.stem
  if stem == longer.key.stem or stem == longer.words[0] { return true }
  if stem.size >= shortest_stem and longer.key.stem.starts_with(stem) { return true }
  @words.size >= 2 and @words.all(word => longer.words.has(word))
}

fn Name.has_same_brand(self, other: Name) -> Bool {
  @words[0].size >= shortest_brand and @words[0] == other.words[0]
}
