// The command line of `mender`.
import cli
import io
import ./branches { Branch }
import ./learning
import ./scanning
import ./template_files
import ./templates { Share }

// Learns the usual folder layout of many branches, and brings the stray ones into line.
// BRANCHES is a folder that holds one folder for each branch.
type Command =
  | learn(branches: cli.File, LearnOptions)  // print the layout that most branches share

data LearnOptions {
  share: Share = 60,  // the percentage of branches that a folder needs behind it
}

Command is cli.Cli
LearnOptions is cli.Cli { share as "--share PERCENT" }

// A reason to stop, in words for the user.
data Refusal { message: Text }

fn read_branches(root: cli.File) -> List<Branch> {
  found = scanning.read_branches(root.path())
  if found.is_empty() {
    fail Refusal { message: "{root.text()}: it holds no branch folders" }
  }

  found
}

fn learn(root: cli.File, share: Share) {
  claim never uses files except [files.read, io.Folder.lock]

  io.write_stdout(template_files.write(learning.learn(read_branches(root), share)))
}

fn complain(message: Str) { io.print_error("mender: {message}") }

fn main() -> u8 {
  command = cli.read<Command>("mender") catch e { return cli.report(e) }
  match command {
    :learn(root, options) => learn(root, options.share)
  } catch e {
    complain(match e {
      Refusal(refusal) => refusal.message
      io.Error(error) => error.unquoted()
    })

    return 1
  }

  0
}
