// The template as head office reviews it.
import unicode
import ./lines { Mistake, quote }
import ./templates { Share, Slot, SlotId, Template }

const introduction = """
  # The usual folder layout. <YYYY> stands for each year, and <MM> or the like for each month.
  # Delete a folder's line if nothing should be moved to it or below it.
  """

pub fn write(template: Template) -> Text {
  var text = "{introduction}\n\n"
  needed = template.backers_needed()
  text.add(
    "share {template.share}  # a folder needs {needed} of {template.branch_count} branches\n\n"
  )
  text.add(list(template, template.slots, "folder"))

  common = template.left_out_slots().filter(slot => slot.sightings.size > max(needed / 2, 1))
  if not common.is_empty() {
    text.add("\n# These are common, but have too few branches behind them.\n")
    text.add(list(template, common, "# folder"))
  }

  text
}

fn list(template: Template, slots: [Slot], keyword: Str) -> Text {
  in_order = slots.sorted_by(slot => template.pattern_of(slot).split('/').map(name => copy name))
  rows: List<List<Text>> = in_order.map(slot => [
    "{keyword} {quote(template.pattern_of(slot))}",
    "# {slot.sightings.size.with_noun("branch", "branches")}",
  ])

  unicode.format_table(rows, [])
}

// What's left of a template file after its review. Each folder has the number of its line.
pub data Reviewed { share: Share, folders: Map<Text, Int> }

pub fn parse(text: Str) -> Reviewed {
  var share: Share? = none
  var folders = Map<Text, Int>()
  for line in lines.parse(text) {
    match line.fields {
      [:word("share"), :word(digits)] if share is none => {
        share = Share.of(digits.to_int() else fail line.mistake("the share isn't a number"))
          else fail line.mistake("the share has to be 51 to 100")
      }
      [:word("folder"), :name(pattern)] => folders[pattern] = line.number
      else => fail line.mistake(`expected one share, and lines like: folder "PATH"`)
    }
  }

  Reviewed {
    share: share else fail Mistake { line_number: none, message: "it has no share line" },
    folders,
  }
}

// Returns the slots that the file still lists, along with all the folders above them. A reviewer
// can take a folder out of the template, but can't put one in that the branches aren't behind.
pub fn Reviewed.wanted_slots(self, template: Template) -> Set<SlotId> {
  // A folder is only wanted if its own line is still there, and its parent is wanted too.
  claim if succeeds {
    every id in result {
      template.slots.get(id) is some(slot)
        and @folders.has(template.pattern_of(slot))
        and if slot.parent is some(parent) { result.has(parent) }
    }
  }

  patterns = template.slots.map(slot => template.pattern_of(slot))
  for pattern, line_number in @folders {
    if not patterns.has(pattern) {
      fail Mistake {
        line_number,
        message: "{quote(pattern)} doesn't have {@share}% of the branches behind it",
      }
    }
  }

  var wanted = Set<SlotId>()
  for id, slot in template.slots {
    if slot.parent is some(parent) and not wanted.has(parent) { continue }
    if @folders.has(patterns[id]) { wanted.add(id) }
  }

  wanted
}
