// How a folder's name is written, apart from its date, so that it can be written for another date.
import time
import ./dates { Period }
import ./names { Label }
import ./short_years

// Where several fit a name, as for "10" or "May", the earlier one is preferred.
pub table MonthStyle | placeholder: Str {
  padded             | "<MM>"
  number             | "<M>"
  full               | "<Month>"
  short              | "<Mon>"
  full_upper         | "<MONTH>"
  short_upper        | "<MON>"
  full_lower         | "<month>"
  short_lower        | "<mon>"
}

fn MonthStyle.spell(self, month: time.Month) -> Text {
  name = time.month_names[month - 1]
  match self {
    :padded => month.zero_pad(2)
    :number => "{month}"
    :full => name
    :short => name.first_bytes(3)
    :full_upper => name.upper_ascii()
    :short_upper => name.first_bytes(3).upper_ascii()
    :full_lower => name.lower_ascii()
    :short_lower => name.first_bytes(3).lower_ascii()
  }
}

pub type Piece = text(Text) | year | short_year | month(MonthStyle)
pub data Spelling { pieces: List<Piece> }

// The name has the spelling's own text, and no year or month but the period's.
pub spec fn Spelling.spelled(self, period: Period) -> [u8] {
  @pieces.flat_map(piece => piece.spelled(period))
}

spec fn Piece.spelled(self, period: Period) -> [u8] {
  match self {
    :text(text) => text.bytes
    :year => if period.year is some(year) { signed_decimal(year) } else { [] }
    :short_year => match period.year {
      some(year) if 1970 <= year <= 2069 => zero_padded(year % 100, 2)
      some(year) => signed_decimal(year)
      none => []
    }
    :month(style) => if period.month is some(month) { style.spell(month).bytes } else { [] }
  }
}

// The period has to have each part that the spelling uses.
pub fn Spelling.name_for(self, period: Period) -> Text {
  claim result == @spelled(period)

  @pieces
    .map(piece => match piece {
      :text(text) => text
      :year => "{period.year else panic("a year's folder is only named for a known year")}"
      :short_year => short_years.shortened(
        period.year else panic("a year's folder is only named for a known year")
      )
      :month(style) => {
        style.spell(period.month else panic("a month's folder is only named for a known month"))
      }
    })
    .join("")
}

// Returns the spelling as people read it, such as "<YYYY>-<MM>".
pub fn Spelling.pattern(self) -> Text {
  @pieces
    .map(piece => match piece {
      :text(text) => text
      :year => "<YYYY>"
      :short_year => "<YY>"
      :month(style) => style.placeholder
    })
    .join("")
}

// Returns every spelling that this name may be an example of. There's always at least one.
pub fn spellings_of(label: Label) -> List<Spelling> {
  var found: List<Spelling> = [Spelling { pieces: [] }]
  for token in label.tokens {
    choices: List<Piece> = match token.role {
      :gap | :word | :number => [:text(token.text)]
      :year => if token.century is none { [:year] } else { [:short_year] }
      :month => {
        month = label.period.month else panic("a name with a month in it has that month")
        styles = MonthStyle.all.filter(style => style.spell(month) == token.text)
        if styles.is_empty() { [:month(:short)] } else { styles.map(style => Piece.month(style)) }
      }
    }

    found =
      found.flat_map(start => choices.map(piece => Spelling { pieces: start.pieces + [piece] }))
  }

  found
}

// Returns the spelling that most branches use, given each branch's folders of one kind. A branch
// has one vote, however many years of folders it keeps, and splits it if it spells them in several
// ways.
pub fn usual_spelling(labels_by_branch: [List<Label>]) -> Spelling? {
  var votes = Map<Spelling, F64>()
  for labels in labels_by_branch {
    var uses = Map<Spelling, Int>()
    for label in labels {
      for spelling in spellings_of(label) { uses.increment(spelling) }
    }

    for spelling, count in uses {
      votes.get_or_insert(spelling, 0.0) += F64(count) / F64(labels.size)
    }
  }

  votes.entry_list().max_by(entry => entry.value)?.key
}
