// conflicts officer|inquirer|worksheet RECORDS INSTRUCTION
//
// Reads the two files, and prints a report or a sheet. All of the rules are in src/conflicts/.
import cli
import io
import system
import ./conflicts/chambers { Chambers }
import ./conflicts/inquirer
import ./conflicts/officer
import ./conflicts/records { Instruction }
import ./conflicts/screening
import ./conflicts/worksheet

// Screens a new instruction against the chambers' records. Both files are JSON.
type Command =
  | officer(records: cli.File, instruction: cli.File)    // print the full, confidential report
  | inquirer(records: cli.File, instruction: cli.File)   // print only what the inquirer may be told
  | worksheet(records: cli.File, instruction: cli.File)  // print the officer's questions

Command is cli.Cli

type Failure = bad_records(Text) | bad_instruction(Text)

fn screen_files(records_file: Path, instruction_file: Path) -> screening.Screening {
  records_json = io.read(records_file)
  instruction_json = io.read(instruction_file)
  checked = Chambers.from_json(records_json) catch e { fail Failure.bad_records("{e}") }
  offered = Instruction.from_json(instruction_json) catch e { fail Failure.bad_instruction("{e}") }
  screening.screen(checked, offered)
}

fn report(command: Command) -> Text {
  // The inquirer's command gives the inquirer's report, with nothing added.
  claim if succeeds and command is :inquirer(..) { inquirer.report returned result }

  match command {
    :officer(held, offered) => officer.report(screen_files(held.path(), offered.path()))
    :inquirer(held, offered) => inquirer.report(screen_files(held.path(), offered.path()))
    :worksheet(held, offered) => worksheet.form(screen_files(held.path(), offered.path())).to_json()
  }
}

// A complaint about a file can quote from it, and the two files may have been given the wrong way
// round. So the inquirer's command, whose output may be passed on unread, gives no details.
fn complaint(command: Command, failure: Failure) -> Text {
  claim if command is :inquirer(..) {
    result == "a mistake in the records: the officer command gives the details"
      or result == "a mistake in the instruction: the officer command gives the details"
  }

  (file, details) = match failure {
    :bad_records(details) => ("the records", details)
    :bad_instruction(details) => ("the instruction", details)
  }

  match command {
    :officer(..) | :worksheet(..) => "a mistake in {file}: {details}"
    :inquirer(..) => "a mistake in {file}: the officer command gives the details"
  }
}

fn main() -> u8 {
  // Only the report is printed, so a slip in a file gives no marks at all.
  claim before io.write_stdout(printed) {
    any report(_) returned made { printed == made.bytes }
  }

  command = cli.read<Command>("conflicts") catch e { return cli.report(e) }
  text = report(command) catch e {
    return match e {
      Failure(failure) =>
        io.report(1, "conflicts: {system.unquoted_line(complaint(command, failure))}")
      io.Error(reason) => io.report(2, "conflicts: {reason}")
    }
  }

  io.write_stdout(text) catch e { return io.report(3, "conflicts: output was lost: {e}") }

  0
}
