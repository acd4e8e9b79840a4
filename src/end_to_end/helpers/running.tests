// Runs the program's commands, and interrupts them.
import sim
import server/scenarios { CommandResult, HostProcess, run_command, start_command, wait }
import ./vaults { saved_history }

// Runs a command that has to succeed, and returns what it printed.
pub fn output_of(arguments: Str) -> Text {
  ran = run_command(arguments)
  expect ran.stderr == "" and ran.exit_code == 0
  ran.stdout
}

pub fn refusal(message: Str) -> CommandResult {
  CommandResult { exit_code: 1, stderr: "guardian: {message}\n" }
}

// Starts a watcher, and lets it take its first capture.
pub fn start_watching(arguments: Str = "/game") -> HostProcess {
  watcher = start_command("watch {arguments}")
  wait(10s)
  watcher
}

// Returns what the watcher has said about /game since its first capture.
pub fn news(watcher: HostProcess) -> List<Text> {
  watcher.stdout()
    .lines()
    .filter_map(line => line.strip_prefix("/game: ").map(rest => copy rest))
    .split_off(2)
}

pub fn keeps_changing(names: Str) -> Text {
  "the save in {names} keeps changing, so it's copied in its pauses, and may be a mix"
}

// Returns the list without the captures' dates and times.
pub fn undated_list() -> List<Text> {
  output_of("list /game").lines().map(line => {
    line.words().filter(word => word.count(":") != 2 and word.count("-") != 2).join(" ")
  })
}

// Returns the numbers of /quest's captures whose row in the list has that word.
pub fn listed_as(word: Str) -> List<Int> {
  rows = output_of("list /quest").lines().filter(line => line.contains(word))
  Set.of(rows.filter_map(row => row.words().first()?.to_int())).keys().sorted()
}

// Returns the first letter of each file that `show` says that of.
pub fn shown_as(remark: Str, number: Int) -> Text {
  output_of("show /quest {number}")
    .lines()
    .filter_map(line => if line.ends_with(", {remark}") { copy line[..1] } else { none })
    .join("")
}

// So many that every command here ends first.
pub const most_operations = 400

// Runs `work`, and holds the program just before that file operation while `meanwhile` runs.
// Returns both results. The second is none if the work ended first.
fn pause_at<A, B>(
  operation: Int,
  work: concurrent fn() -> A,
  meanwhile: concurrent fn(Int) -> B,
) -> (A, B?) {
  (done, interruption) = sim.pause_at_file_operation(operation, 1m, work, meanwhile)
  if operation == most_operations { expect interruption is none }
  (done, interruption)
}

// Repeats the test for each file operation that the program makes during `work`, with `meanwhile`
// just before it.
pub fn at_each_operation<A, B>(
  work: concurrent fn() -> A,
  meanwhile: concurrent fn() -> B,
) -> (A, B?) {
  pause_at(each(1..=most_operations), work, _ => meanwhile())
}

// Runs a command, and kills it just before that file operation.
pub fn kill_at(operation: Int, arguments: Str) {
  _ = pause_at(operation, () => run_command(arguments), caller => sim.kill(caller))
}

// Kills a restore as soon as it has been recorded as begun.
pub fn interrupt_restore(arguments: Str = "1") {
  next_number = saved_history().next_number
  for operation in 1..=most_operations {
    kill_at(operation, "restore /game {arguments}")
    past = saved_history()
    if past.next_number > next_number and not past.restoring.is_empty() { return }
  }

  panic("no restore was left unfinished")
}
