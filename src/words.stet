// Splits a name into tokens and words, and gives like names one key.
import unicode

pub type Role = gap | word | number | year | month

pub data Token {
  text: Text,  // as it's written
  role: Role,
  century: u8? = none,  // the 20 that a short year leaves out, as in "Mar 25"
}

// Returns what the token stands for, which is "2025" for the year in "Mar 25".
pub fn Token.in_full(self) -> Text {
  if @century is some(century) { "{century}{@text}" } else { @text }
}

fn role_of(letter: Char) -> Role {
  match letter {
    '0'..='9' => :number
    'a'..='z' | 'A'..='Z' => :word
    else => if Int(letter) < 128 or letter.is_space() or letter is '‐'..='…' { :gap } else { :word }
  }
}

// Splits a name into runs of letters, of digits and of anything else.
pub fn tokenize(name: Str) -> List<Token> {
  var tokens = List<Token>()
  for letter in name.chars {
    role = role_of(letter)
    if tokens.last()?.role != role { tokens.push(Token { text: "", role }) }
    tokens[tokens.size - 1].text.push_char(letter)
  }

  tokens
}

pub fn name_from(tokens: [Token]) -> Text { tokens.map(token => token.text[..]).join("") }

pub fn is_date_at(tokens: [Token], at: Int) -> Bool { tokens.get(at)?.role is some(:year | :month) }

pub fn positions_of(tokens: [Token], role: Role) -> List<Int> {
  var found = List<Int>()
  for at, token in tokens {
    if token.role == role { found.push(at) }
  }

  found
}

pub fn words_in(tokens: [Token]) -> List<Text> {
  tokens.filter_map(token => match token.role {
    :word => some(unicode.name_key(token.text))
    :number => some(token.in_full())
    :gap => if token.text.trim() == "&" { some("and") } else { none }
    :year | :month => none
  })
}

// Returns the words and numbers in a name, in lower case.
pub fn words_of(name: Str) -> List<Text> { words_in(tokenize(name)) }

pub fn is_number(word: Str) -> Bool { not word.is_empty() and word.bytes.all(b => b.is_digit()) }

// "Pay roll" and "Payroll" share a key, but "1-1" and "11" don't, and nor do "+ve" and "-ve".
pub fn key_of(words: [Text], signs: Str = "") -> Text {
  var key = ""
  for word in words {
    if is_number(word) { key.push('#') }
    key.add(word)
  }

  key.add(signs)
  key
}

// Does the name end as "Finance (2)" does?
pub fn has_copy_number(tokens: [Token]) -> Bool {
  tokens is [_, .., open, number, close]
    and open.text.ends_with("(")
    and close.text == ")"
    and number.role is :number
    and number.text.size <= 3
}
