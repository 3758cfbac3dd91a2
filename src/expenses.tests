// A word of a name, as its owner writes it and as a card shows it. No two are the same name, since
// in other scripts a mark makes another letter.
table Word | written: Str | embossed: Str {
  ann      | "Ann"        | "ANN"
  jose     | "José"       | "JOSE"
  nguyen   | "Nguyễn"     | "NGUYEN"
  lukasz   | "Łukasz"     | "LUKASZ"
  soren    | "Søren"      | "SOREN"
  isik     | "Işık"       | "ISIK"
  ipek     | "İpek"       | "IPEK"
  maika    | "Майка"      | "МАЙКА"
  maiika   | "Маика"      | "МАИКА"
  moti     | "मोती"       | "मोती"
  mata     | "माता"       | "माता"
  kato     | "かとう"     | "かとう"
  gato     | "がとう"     | "がとう"
}

type Letters = composed | decomposed | embossed

data Spelling { letters: Letters, is_surname_first: Bool, is_spaced: Bool }

fn Spelling.of(self, given: Word, surname: Word) -> Employee {
  [first, last] = [given, surname].map(word => match @letters {
    :composed => Text(word.written)
    :decomposed => unicode.nfd(word.written)
    :embossed => Text(word.embossed)
  }) else panic("there are two words")

  gap: Str = if @is_spaced { " " } else { "" }
  Employee(if @is_surname_first { "{last}{gap},{gap}{first}" } else { "{first} {gap}{last}" })
}

test "two spellings are one employee just if they're of the same names" (
  given: Word,
  surname: Word,
  one: Spelling,
  other: Spelling,
) {
  key = one.of(given, surname).key
  expect (key == other.of(surname, given).key) == (given == surname)
  for word in Word.all {
    expect (key == other.of(word, surname).key) == (word == given)
    expect (key == other.of(given, word).key) == (word == surname)
  }
}

test "a name with two commas is read as it's written" {
  other = each("Ann, Jr Lee", "Jr Lee, Ann", "Ann Jr Lee", "Jr Lee Ann", "Ann Lee Jr")
  expect Employee("Lee, Ann, Jr").key != Employee(other).key
  expect Employee("Lee, Ann, Jr").key == "lee, ann, jr"
}
