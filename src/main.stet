// The command line of `mender`.
import cli
import io
import unicode
import ./branches { Branch }
import ./learning
import ./lines { Mistake }
import ./matching { Matcher }
import ./plan_files
import ./proposals
import ./scanning
import ./template_files
import ./templates { Share }

// Learns the usual folder layout of many branches, and brings the stray ones into line.
// BRANCHES is a folder that holds one folder for each branch.
type Command =
  | learn(branches: cli.File, LearnOptions)  // print the layout that most branches share
  // write a plan for each branch in a new folder
  | plan(branches: cli.File, template: cli.File, plans: cli.File)

data LearnOptions {
  share: Share = 60,  // the percentage of branches that a folder needs behind it
}

Command is cli.Cli
LearnOptions is cli.Cli { share as "--share PERCENT" }

// A reason to stop, in words for the user.
data Refusal { message: Text }

fn read_branches(root: cli.File) -> List<Branch> {
  found = scanning.read_branches(root.path())
  if found.is_empty() {
    fail Refusal { message: "{root.text()}: it holds no branch folders" }
  }

  found
}

fn learn(root: cli.File, share: Share) {
  claim never uses files except [files.read, io.Folder.lock]

  io.write_stdout(template_files.write(learning.learn(read_branches(root), share)))
}

fn refusal_for(file: cli.File, mistake: Mistake) -> Refusal {
  place = if mistake.line_number is some(number) {
    "{file.text()}:{number}"
  } else {
    "{file.text()}"
  }

  Refusal { message: "{place}: {mistake.message}" }
}

// It never replaces a plan, which may hold a reviewer's work.
fn open_for_plans(plans: cli.File, root: cli.File) -> io.Folder {
  if io.is_within(plans.path(), root.path()) {
    fail Refusal { message: "{plans.text()}: the plans can't go among the branches" }
  }

  folder = io.Folder.open_or_create(plans.path())
  if not folder.list_names().is_empty() {
    fail Refusal { message: "{plans.text()}: it isn't empty" }
  }

  folder
}

fn plan(root: cli.File, template_file: cli.File, plans: cli.File) {
  claim never uses files except [
    files.read,
    io.Folder.lock,
    io.Folder.open_or_create,
    io.Folder.save_new,
  ]

  reviewed = template_files.parse(io.read_text(template_file.path())) catch Mistake(mistake) {
    fail refusal_for(template_file, mistake)
  }

  chain = read_branches(root)
  template = learning.learn(chain, reviewed.share)
  wanted = reviewed.wanted_slots(template) catch mistake {
    fail refusal_for(template_file, mistake)
  }

  folder = open_for_plans(plans, root)
  matcher = Matcher(template)
  var rows = List<List<Text>>()
  for branch in chain {
    proposal = proposals.propose(branch, matcher, wanted)
    folder.save_new("{branch.name}.txt", plan_files.write(branch, proposal))
    rows.push([
      branch.name,
      "{proposal.moves.targets.size} to move",
      "{proposal.stays.size} staying",
    ])
  }

  io.write_stdout(unicode.format_table(rows, [:left, :right, :right]))
}

fn complain(message: Str) { io.print_error("mender: {message}") }

fn main() -> u8 {
  command = cli.read<Command>("mender") catch e { return cli.report(e) }
  match command {
    :learn(root, options) => learn(root, options.share)
    :plan(root, template, plans) => plan(root, template, plans)
  } catch e {
    complain(match e {
      Refusal(refusal) => refusal.message
      io.Error(error) => error.unquoted()
    })

    return 1
  }

  0
}
