// What the tests in command/ share. They run the real main on a simulated machine.
import sim
import server/scenarios { CommandResult, read_file, run_command, write_file }

// README.md's column, which is 8.10 more than 79.57.
pub const receipts = "12.50\n19.05\n-2.13\n54.20\n4.05\n"
pub const with_line_2_fixed = "12.50\n10.95\n-2.13\n54.20\n4.05\n"
pub const fix_line_2 = "79.57 receipts.txt --fix 2 --save fixed.txt"

// Three amounts and a blank line, which add up to 271.55.
pub const short_column = "12.50\n19.05\n\n240.00\n"

// Runs the scene on a machine that has the tool and receipts.txt. Whatever the scene does, that
// file has to be left as it was.
pub fn with_tool(scene: fn()) {
  scenarios.run(main, autostart: false, files: [("receipts.txt", receipts)], () => {
    scene()
    expect read_file("receipts.txt") == receipts
  })
}

// Puts the receipts in the file `column`, which COLUMN, link and folder/column also lead to.
pub fn make_linked_column() {
  scenarios.main_host().edit_disk(disk => { disk.ignores_case = true })
  write_file("column", receipts)
  file_details.make_symlink("column", "link")
  file_details.make_symlink(".", "folder")
}

pub fn refusal(message: Str) -> CommandResult {
  CommandResult { exit_code: 2, stderr: "slipped: {message}\n" }
}

pub fn own_file_refusal(out: Str) -> CommandResult {
  refusal("can't save the copy: \"{out}\" is the column's own file, which is never changed")
}

pub fn already_there_refusal(out: Str) -> CommandResult {
  refusal(
    "can't save the copy: \"{out}\" is already there, and is only replaced if FILE is an ordinary"
      + " file. Choose a new name"
  )
}

const max_file_operations = 40

// Runs the command, while another program acts just before one of its file operations, or not at
// all. The test is run for each of them. Returns the result, and whether that program acted.
pub fn run_beside(
  command: Str,
  input: Str,
  other_program: concurrent fn(),
) -> (CommandResult, Bool) {
  operation = each(1..=max_file_operations)
  (result, acted) = sim.pause_at_file_operation(
    operation,
    1m,
    () => run_command(command, input: input),
    _ => other_program(),
  )

  if operation == max_file_operations { expect acted is none }
  (result, acted is not none)
}
