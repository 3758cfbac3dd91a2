// Compares merchants' names, as statements and people write them.
import text_search
import unicode

type Trade = food | lodging | rides | parking | flights

// Words that say what a merchant does, and not which merchant it is.
table trade_of(word: Str) -> Trade? {
  "restaurant" or "ristorante" or "trattoria" => :food
  "bistro" or "brasserie"                     => :food
  "cafe" or "coffee" or "bar" or "grill" or "diner" => :food
  "kitchen" or "pizza" or "pizzeria"          => :food
  "hotel" or "hotels" or "inn" or "suites" or "resort" => :lodging
  "taxi" or "cab"                             => :rides
  "parking" or "garage"                       => :parking
  "air" or "airlines" or "airways"            => :flights
  else                                        => none
}

// Payment services and their words, articles and kinds of company.
const filler: List<Text> = [
  "sq", "tst", "pp", "paypal", "sumup", "zettle", "www", "com", "refund",
  "the", "and", "le", "la", "les", "el", "il", "de", "du",
  "inc", "llc", "ltd", "gmbh", "co", "corp", "store", "lines",
]

// `words` are the ones that tell this merchant from others, and `key` is those run together.
pub type Name { words: List<Text>, pub readonly key: Text, trade: Trade? }
  claim not @words.is_empty()

pub fn Name.new(written: Str) -> Name {
  folded = text_search.fold(written).replace("'", "").replace("’", "")
  var words = unicode
    .split_where(folded, c => not is_in_word(c))
    .filter(word => not word.is_empty())
    .map(word => Text(word))
  trade = words.filter_map(word => trade_of(word)).first()

  // A word with a digit is usually the number of a branch or an order.
  drop_unless_all(edit words, word => filler.any(known => known == word))
  drop_unless_all(edit words, word => word.bytes.any(byte => byte.is_digit()))
  drop_unless_all(edit words, word => trade_of(word) is not none)
  if words.is_empty() { words.push(folded) }
  Name { key: words.join(""), words, trade }
}

fn is_in_word(c: Char) -> Bool { unicode.is_letter(c) or unicode.is_digit(c) }

// A name such as "76" or "Taxi" keeps its words, since it has no better ones.
fn drop_unless_all(edit words: List<Text>, is_noise: fn(Str) -> Bool) {
  if not words.all(word => is_noise(word)) { words.retain(word => not is_noise(word)) }
}

// Statements cut names short, run their words together and add the town, so it's mostly the start
// of a name that counts. One shared word elsewhere isn't enough, as it's often the town.
pub fn Name.resembles(self, other: Name) -> Bool {
  claim never panics

  // What's learned under a key never reaches a name that's plainly another merchant's.
  claim if @key == other.key { result }

  if @trade is some(mine) and other.trade is some(theirs) and mine != theirs { return false }
  @is_within(other) or other.is_within(self) or @has_same_brand(other)
}

const shortest_stem = 5
const shortest_brand = 6

fn Name.is_within(self, longer: Name) -> Bool {
  if @key == longer.key or @key == longer.words[0] { return true }
  if @key.size >= shortest_stem and longer.key.starts_with(@key) { return true }
  @words.size >= 2 and @words.all(word => longer.words.has(word))
}

fn Name.has_same_brand(self, other: Name) -> Bool {
  @words[0].size >= shortest_brand and @words[0] == other.words[0]
}
