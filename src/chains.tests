// Helpers for the tests that run the real commands on a simulated machine. The branches are in
// "all", the template is "template.txt", and the plans go in "plans".
import server/scenarios { CommandResult, main_host, read_file, run_command, write_file }
import ./main
import ./samples { usual }

// Each file holds the path that it started at, so that a test can tell where it came from.
pub fn add_branch(name: Str, paths: [Text]) {
  for path in paths { write_file("all/{name}/{path}", "{name}/{path}") }
}

// Runs a test on a chain in which Bath, Hull and Leek never strayed from `model`, and Ryde and York
// have these files. A branch with no files is left out.
pub fn with_chain(model: [Text] = usual, ryde: [Text] = [], york: [Text] = [], scene: fn()) {
  scenarios.run(main.main, autostart: false, () => {
    for name in ["Bath", "Hull", "Leek"] { add_branch(name, model) }
    add_branch("Ryde", ryde)
    add_branch("York", york)
    scene()
  })
}

pub fn learn_template() { write_file("template.txt", run_command("learn all").stdout) }

pub fn write_template(folders: [Text]) {
  write_file("template.txt", "share 60\n" + folders.map(path => "folder \"{path}\"\n").join(""))
}

// The template's folders if `top` is filed by year and month.
pub fn by_month(top: Str) -> List<Text> { [top, "{top}/<YYYY>", "{top}/<YYYY>/<MM>"] }

pub const plan_all = "plan all template.txt plans"
pub const plan_with_names = "{plan_all} --names names.txt"
pub const strays_with_names = "strays all template.txt --names names.txt"

pub fn learn_and_plan() -> CommandResult {
  learn_template()
  run_command(plan_all)
}

pub fn plan_of(branch: Str) -> Text {
  read_file("plans/{branch}.txt") else panic("{branch} has no plan")
}

pub fn approve(branch: Str) {
  write_file("plans/{branch}.txt", plan_of(branch).replace("\napproved no", "\napproved yes"))
}

// Plans with a template that lists `folders`. Returns the moves in Ryde's and York's plans, any
// that they suggest, and what's said to stay.
pub fn planned(folders: [Text]) -> List<Text> {
  write_template(folders)
  expect run_command(plan_all).exit_code == 0

  var found = List<Text>()
  for name in ["Ryde", "York"] {
    if not main_host().edit_disk(disk => disk.is_folder("all/{name}")) { continue }
    for line in plan_of(name).lines() {
      if line.starts_with("move ") { found.push("{name}: {line.cut_text("  #").0}") }
      if line.starts_with("# move ") { found.push("{name}: {line}") }
      if line.cut_text(" stays: ") is (folder, some(_)) { found.push("{name}: {folder} stays") }
    }
  }

  found
}

// What `plan` prints if only Ryde and York have strayed.
pub fn summary(ryde: Str, york: Str) -> CommandResult {
  in_line = ["Bath", "Hull", "Leek"].map(name => "{name}  0 to move  0 staying\n").join("")
  CommandResult { stdout: "{in_line}Ryde  {ryde}\nYork  {york}\n" }
}

pub fn refused(message: Str) -> CommandResult {
  CommandResult { exit_code: 1, stderr: "mender: {message}\n" }
}

// Returns each file of each branch, with the path that it started at.
pub fn all_files() -> Map<Text, Text> {
  main_host().edit_disk(disk => {
    var files = Map<Text, Text>()
    for path, bytes in disk.files {
      if path.strip_prefix("all/") is some(inner) { files[inner] = bytes.utf8_lossy() }
    }

    files
  })
}

// Returns where each file that has moved came from, and where it is.
pub fn changes() -> List<Text> {
  all_files()
    .filter((path, origin) => path != origin)
    .map((path, origin) => "{origin} -> {path}")
    .sorted()
}
