// The command line of `mender`.
import cli
import io
import unicode
import ./applying { Outcome, Problem }
import ./branches { Branch }
import ./decisions { Decisions }
import ./learning
import ./lines { Mistake, quote }
import ./matching { Matcher }
import ./plan_files { Plan }
import ./proposals
import ./scanning
import ./strays
import ./template_files
import ./templates { Share, SlotId, Template }

// Learns the usual folder layout of many branches, and brings the stray ones into line.
// BRANCHES is a folder that holds one folder for each branch.
type Command =
  | learn(branches: cli.File, LearnOptions)  // print the layout that most branches share
  // list the names that the plans would guess at or leave
  | strays(branches: cli.File, template: cli.File, PlanOptions)
  // write a plan for each branch in a new folder
  | plan(branches: cli.File, template: cli.File, plans: cli.File, PlanOptions)
  | apply(branches: cli.File, plan: PlanFiles)  // carry out those plans that are approved

type PlanFiles = List<cli.File> where it.size > 0

data LearnOptions {
  share: Share = 60,  // the percentage of branches that a folder needs behind it
}

data PlanOptions {
  names: cli.File?,  // the names that head office has decided for the whole chain
}

Command is cli.Cli
LearnOptions is cli.Cli { share as "--share PERCENT" }
PlanOptions is cli.Cli { names as "--names FILE" }

// Only the four commands use the disk, and each says what it may do there.
claim never uses files except [learn, list_strays, plan, apply]

// A reason to stop, in words for the user.
data Refusal { message: Text }

fn read_branches(root: cli.File) -> List<Branch> {
  found = scanning.read_branches(root.path())
  if found.is_empty() {
    fail Refusal { message: "{root.text()}: it holds no branch folders" }
  }

  found
}

fn learn(root: cli.File, share: Share) {
  claim never uses files except [files.read, io.Folder.lock]

  io.write_stdout(template_files.write(learning.learn(read_branches(root), share)))
}

fn refusal_for(file: cli.File, mistake: Mistake) -> Refusal {
  place = if mistake.line_number is some(number) {
    "{file.text()}:{number}"
  } else {
    "{file.text()}"
  }

  Refusal { message: "{place}: {mistake.message}" }
}

// It never replaces a plan, which may hold a reviewer's work.
fn open_for_plans(plans: cli.File, root: cli.File) -> io.Folder {
  if io.is_within(plans.path(), root.path()) {
    fail Refusal { message: "{plans.text()}: the plans can't go among the branches" }
  }

  folder = io.Folder.open_or_create(plans.path())
  if not folder.list_names().is_empty() {
    fail Refusal { message: "{plans.text()}: it isn't empty" }
  }

  folder
}

// All that the plans are made from.
data Inputs { chain: List<Branch>, template: Template, wanted: Set<SlotId>, decided: Decisions }

fn read_inputs(root: cli.File, template_file: cli.File, options: PlanOptions) -> Inputs {
  reviewed = template_files.parse(io.read_text(template_file.path())) catch Mistake(mistake) {
    fail refusal_for(template_file, mistake)
  }

  chain = read_branches(root)
  template = learning.learn(chain, reviewed.share)
  wanted = reviewed.wanted_slots(template) catch mistake {
    fail refusal_for(template_file, mistake)
  }

  var decided = Decisions {}
  if options.names is some(file) {
    text = io.read_text(file.path())
    decided = decisions.parse(
      text,
      template,
      decisions.keys_with_short_years(chain),
    ) catch Mistake(mistake) {
      fail refusal_for(file, mistake)
    }
  }

  Inputs { chain, template, wanted, decided }
}

fn list_strays(root: cli.File, template_file: cli.File, options: PlanOptions) {
  claim never uses files except [files.read, io.Folder.lock]

  inputs = read_inputs(root, template_file, options)
  matcher = Matcher(inputs.template, inputs.decided)
  io.write_stdout(strays.report(inputs.chain, matcher, inputs.wanted))
}

fn plan(root: cli.File, template_file: cli.File, plans: cli.File, options: PlanOptions) {
  claim never uses files except [
    files.read,
    io.Folder.lock,
    io.Folder.open_or_create,
    io.Folder.save_new,
  ]

  inputs = read_inputs(root, template_file, options)
  folder = open_for_plans(plans, root)
  matcher = Matcher(inputs.template, inputs.decided)
  var rows = List<List<Text>>()
  for branch in inputs.chain {
    proposal = proposals.propose(branch, matcher, inputs.wanted)
    folder.save_new("{branch.name}.txt", plan_files.write(branch, proposal))
    rows.push([
      branch.name,
      "{proposal.moves.targets.size} to move",
      "{proposal.stays.size} staying",
    ])
  }

  io.write_stdout(unicode.format_table(rows, [:left, :right, :right]))
}

fn read_plan(file: cli.File) -> Plan {
  claim if succeeds {
    any io.read_text(path, _) returned text {
      path == file.path()
        and lines.parse(text) succeeds
        and result.is_read_from(lines.parse(text))
        and (not result.is_approved or plan_files.has_approval(text))
    }
  }

  plan_files.parse(io.read_text(file.path())) catch Mistake(mistake) {
    fail refusal_for(file, mistake)
  }
}

fn report(plan: Plan, outcome: Outcome) {
  moved = outcome.moved.with_noun("folder", "folders")
  Console.print(
    "{quote(plan.branch)}: moved {moved}, and it still has {outcome.files.with_noun("file", "files")}"
  )
  for source in outcome.gone { Console.print("  {quote(source)} had already gone") }
  for (from, to) in outcome.numbered { Console.print("  {quote(from)} is now {quote(to)}") }
}

// One branch's failure doesn't hold up the others.
fn apply(root: cli.File, files: [cli.File]) {
  claim never uses files except [files.read, io.Folder.open_to_edit, applying.carry_out]

  // A plan is only carried out just as it was read from one of these files.
  claim before read_plan(file) {
    any given in files { identical(given, file) }
  }

  claim before applying.carry_out(_, plan) {
    any read_plan(_) returned written { identical(written, plan) }
  }

  var plans = List<Plan>()
  for file in files {
    invariant every plan in plans {
      any read_plan(_) returned written { identical(written, plan) }
    }

    plans.push(read_plan(file))
  }

  chain = io.Folder.open_to_edit(root.path())
  var failures = 0
  for each in plans {
    if not each.is_approved {
      Console.print("{quote(each.branch)}: skipped, since its plan isn't approved")
      continue
    }

    outcome = applying.carry_out(chain, each) catch e {
      reason = match e {
        Problem(problem) => problem.description()
        io.Error(error) => "{error}. Once that's put right, run the plan again"
      }

      complain("{quote(each.branch)}: {reason}")
      failures += 1
      continue
    }

    report(each, outcome)
  }

  if failures > 0 {
    fail Refusal { message: "{failures.with_noun("plan", "plans")} failed" }
  }
}

fn complain(message: Str) { io.print_error("mender: {message}") }

fn main() -> u8 {
  command = cli.read<Command>("mender") catch e { return cli.report(e) }
  match command {
    :learn(root, options) => learn(root, options.share)
    :strays(root, template, options) => list_strays(root, template, options)
    :plan(root, template, plans, options) => plan(root, template, plans, options)
    :apply(root, files) => apply(root, files)
  } catch e {
    complain(match e {
      Refusal(refusal) => refusal.message
      io.Error(error) => error.unquoted()
    })

    return 1
  }

  0
}
