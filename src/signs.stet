// The marks that tell "+ve" from "-ve", or "<16" from "16+". Other punctuation tells nothing apart.
import ./words { Token, is_date_at }

// Returns the signs in one token. The "+" is none in "Cut + color", or in the date "2025+03".
pub fn signs_at(tokens: [Token], at: Int) -> Text {
  if tokens[at].role is not :gap or (is_date_at(tokens, at - 1) and is_date_at(tokens, at + 1)) {
    return ""
  }

  var signs = ""
  marks = tokens[at].text.char_list()
  for place, mark in marks {
    is_sign = match mark {
      '<' | '>' => true
      '+' => not [place - 1, place + 1].all(near => marks.get(near) is some(c) and c.is_space())
      '-' => place == marks.size - 1
        and tokens.get(at + 1) is some(next)
        and next.text.equals_no_case_ascii("ve")
      else => false
    }

    if is_sign { signs.push_char(mark) }
  }

  signs
}

pub fn signs_in(tokens: [Token]) -> Text {
  var signs = ""
  for at in 0..tokens.size { signs.add(signs_at(tokens, at)) }
  signs
}
