// Tells a range, such as "Before 2020", from the date at its end.
import ./dates { is_date_word }
import ./words { Token, is_date_at, words_in }

// Which way a range runs from the date in its name.
pub type Reach = earlier | later | decade

// The date in "Before 2020", "2020 to date", "2020+" or "2020s" is only one end of a range.
pub fn reach_of(tokens: [Token]) -> Reach? {
  first = try tokens.find_where(token => token.role is :year | :month)
  opener = words_in(tokens[..first]).last_where(word => not is_date_word(word)) else ""
  if reach_of_opener(opener) is some(reach) { return reach }
  for token in tokens[..first] {
    if token.role is :gap and reach_of_opener(token.text.trim()) is some(reach) { return reach }
  }

  for at in first..tokens.size {
    if not is_date_at(tokens, at) { continue }
    if reach_of_closer(words_in(tokens[at..])) is some(reach) { return reach }
    if ends_in_dash(tokens, at) { return :later }
    if is_decade(tokens, at) { return :decade }
  }

  if tokens[tokens.size - 1].text.trim() == "+" { :later } else { none }
}

fn reach_of_opener(word: Str) -> Reach? {
  match word {
    "before" | "pre" | "to" | "until" | "<" => :earlier
    "after" | "from" | "post" | "since" | ">" => :later
    else => none
  }
}

// `words` come after the date. Some only make a range if they come next.
fn reach_of_closer(words: [Text]) -> Reach? {
  match words {
    ["and", "before", ..] => :earlier
    ["and", "after", ..] | ["present" | "now", ..] | ["to", "present" | "now" | "date", ..] =>
      :later
    _ if words.any(word => word is "earlier" | "older") => :earlier
    _ if words.any(word => word is "later" | "onward" | "onwards") => :later
    else => none
  }
}

// The name ends in a dash after this date, as in "2020-" or "Payroll (2020 -)".
fn ends_in_dash(tokens: [Token], at: Int) -> Bool {
  [gap] = tokens[at + 1..] else return false
  marks = gap.text.char_list().filter(mark => not mark.is_space() and mark is not '_' | ')' | ']')
  not marks.is_empty() and marks.all(mark => mark is '-' | '‐'..='―')
}

fn is_decade(tokens: [Token], at: Int) -> Bool {
  suffix = match tokens[at + 1..] {
    [gap, word, ..] if gap.text is "'" | "’" => word
    [word, ..] => word
    [] => return false
  }

  tokens[at].role is :year and tokens[at].text.ends_with("0") and suffix.text is "s" | "S"
}
