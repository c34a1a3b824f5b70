// The template as head office reviews it.
import unicode
import ./lines { quote }
import ./templates { Slot, Template }

const introduction = """
  # The usual folder layout. <YYYY> stands for each year, and <MM> or the like for each month.
  # Delete a folder's line if nothing should be moved to it or below it.
  """

pub fn write(template: Template) -> Text {
  var text = "{introduction}\n\n"
  needed = template.backers_needed()
  text.add(
    "share {template.share}  # a folder needs {needed} of {template.branch_count} branches\n\n"
  )
  text.add(list(template, template.slots, "folder"))

  close = template.left_out.filter(slot => slot.backers.size > max(needed / 2, 1))
  if not close.is_empty() {
    text.add("\n# These are common, but have too few branches behind them.\n")
    text.add(list(template, close, "# folder"))
  }

  text
}

fn list(template: Template, slots: [Slot], keyword: Str) -> Text {
  in_order = slots.sorted_by(slot => template.pattern_of(slot).split('/').map(name => copy name))
  rows: List<List<Text>> = in_order.map(slot => [
    "{keyword} {quote(template.pattern_of(slot))}",
    "# {slot.backers.size.with_noun("branch", "branches")}",
  ])

  unicode.format_table(rows, [])
}
