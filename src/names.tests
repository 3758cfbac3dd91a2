test "a statement's name resembles the receipt's" {
  (statement, receipt) = each(
    ("TST* LUIGIS CHICAGO IL", "Luigi’s Trattoria"),
    ("SQ *BLUEDOORCAFE", "The Blue Door"),
    ("UBER *TRIP 4K2LM", "Uber"),
    ("STARBUCKS STORE 00123", "Starbucks Coffee"),
    ("MARRIOTT CHICAGO", "Chicago Marriott"),
    ("MARRIOTT CHICAGO", "Marriott Downtown"),
    ("INTERCONTINEN", "InterContinental Hotel"),
    ("CAFE MULLER", "Café Müller"),
    ("DELTA AIR 0062341 ATLANTA", "Delta Air Lines"),
    ("HERTZRENTACAR", "Hertz"),
    ("HILTON ADVANCE", "Hilton Chicago"),
    ("76", "76"),
    ("TAXI 4411", "Taxi"),
    ("すし大", "すし大"),
  )
  expect Name(statement).resembles(Name(receipt))
}

test "different merchants don't resemble each other" {
  (statement, receipt) = each(
    ("HILTON CHICAGO", "Chicago Pizza"),
    ("BLUE BOTTLE", "Blue Door"),
    ("CITY PARKING", "City Cab"),
    ("HOTEL ADLON", "Hotel Bristol"),
    ("SQ *JKL HOLDINGS", "SQ *Blue Door"),
    ("GRAND HYATT", "Grand Central"),
    ("AVISTA", "Avis"),
    ("***", "???"),
    ("मोती", "माता"),
  )
  expect not Name(statement).resembles(Name(receipt))
}

expect Name("AMZN MKTP*2K4LM9").key == Name("AMZN Mktp*77QX1").key

test "any name resembles itself, and the order doesn't matter" (a: Text, b: Text) {
  expect Name(a).resembles(Name(a))
  expect Name(a).resembles(Name(b)) == Name(b).resembles(Name(a))
}

table Brand | written: Str {
  chipotle  | "Chipotle"
  cvs       | "CVS"
  bp        | "BP"
  qt        | "QT"
  eleven    | "7-Eleven"
  adlon     | "Hotel Adlon"
  bristol   | "Hotel Bristol"
  moti      | "मोती"
  mata      | "माता"
}

fn on_statement(brand: Brand, before_number: Str, branch: u16, service: Str) -> Name {
  name = unicode.upper(brand.written).replace("-", "")
  Name("{service}{name}{before_number}{branch} SEATTLE")
}

test "a statement's name is its own brand's and no other's, wherever the branch's number is" (
  brand: Brand,
  other: Brand,
  branch: u16,
) {
  before_number = each("", " ", " #", "*")
  service = each("", "SQ *")
  shown = on_statement(brand, before_number, branch, service)
  expect shown.resembles(Name(other.written)) == (brand == other)
  expect (shown.key == on_statement(other, " ", 1, "").key) == (brand == other)
}

type Capital = u8 where 'A' <= it <= 'Z'

test "a brand that's run into its branch's number is read as if there were a space" (
  first: Capital,
  second: Capital,
  rest: List<Capital>,
  branch: u16,
) {
  brand = "{Char(first)}{Char(second)}{rest.map(letter => "{Char(letter)}").join("")}"
  expect Name("{brand}{branch} SEATTLE") == Name("{brand} {branch} SEATTLE")
}

// The letters of an ordinal are no brand.
expect Name("5TH AVENUE DELI").resembles(Name("Fifth Avenue Deli"))

// There's one of each kind that a name may be read without.
table Word | written: Str | on_statement: Str {
  brand    | "Marriott"   | "MARRIOTT"
  short    | "Ritz"       | "RITZ"
  town     | "São Paulo"  | "SAO PAULO"
  lodging  | "Hôtel"      | "HOTEL"
  parking  | "Garage"     | "GARAGE"
  filler   | "The"        | "THE"
  number   | "1000"       | "1000"
  code     | "Q8"         | "Q8"
  run_in   | "Motel6"     | "MOTEL6"
  owner    | "Luigi’s"    | "LUIGIS"
}

test "a name resembles any that has all of its words in a row" (
  before: List<Word>,
  first: Word,
  rest: List<Word>,
  after: List<Word>,
) {
  own = [first] + rest.first_items(2)
  all = before.first_items(2) + own + after.first_items(2)
  receipt = Name(own.map(word => word.written).join(each(" ", "-", ", ")))
  statement = Name(all.map(word => word.on_statement).join(each(" ", "*")))
  expect statement.resembles(receipt) and receipt.resembles(statement)
}

test "punctuation may be left out, or be a space" {
  (statement, receipt) = each(
    ("SEATTLE PF CHANGS", "P.F. Chang's"),
    ("SEATTLE P F CHANGS", "P.F. Chang's"),
    ("SEATTLE WAL-MART", "Walmart"),
    ("SEATTLE WAL-MART", "Wal Mart"),
  )
  expect Name(statement).resembles(Name(receipt))
}

test "a name isn't found in part of a word, or in words that aren't in a row" {
  (statement, receipt) = each(
    ("BERLIN FRITZ", "Ritz"),
    ("BERLIN RITZY", "Ritz"),
    ("Q80 MILANO", "Q8"),
    ("HOTEL 10000 SEATTLE", "Hotel 1000"),
    ("HOTEL SEATTLE 1000", "Hotel 1000"),
    ("SEATTLE * MARRIOTT", "*"),
  )
  expect not Name(statement).resembles(Name(receipt))
}
