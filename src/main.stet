// conflicts officer|inquirer|worksheet RECORDS INSTRUCTION [SHEET]
//
// Reads the files, and prints a report or a sheet. All of the rules are in src/conflicts/.
import cli
import io
import system
import ./conflicts/chambers { Chambers }
import ./conflicts/inquirer
import ./conflicts/officer
import ./conflicts/records { Instruction }
import ./conflicts/screening
import ./conflicts/sheets { Sheet }
import ./conflicts/worksheet

// Screens a new instruction against the chambers' records, with any answers on the officer's sheet.
// All of the files are JSON.
type Command =
  // print the full, confidential report
  | officer(records: cli.File, instruction: cli.File, sheet: cli.File?)
  // print only what the inquirer may be told
  | inquirer(records: cli.File, instruction: cli.File, sheet: cli.File?)
  // print the officer's confidential sheet of questions
  | worksheet(records: cli.File, instruction: cli.File, sheet: cli.File?)

Command is cli.Cli

type Failure = bad_records(Text) | bad_instruction(Text) | bad_sheet(Text)

fn screen_files(
  records_file: cli.File,
  instruction_file: cli.File,
  sheet_file: cli.File?,
) -> screening.Screening {
  records_json = io.read(records_file.path())
  instruction_json = io.read(instruction_file.path())
  checked = Chambers.from_json(records_json) catch e { fail Failure.bad_records("{e}") }
  offered = Instruction.from_json(instruction_json) catch e { fail Failure.bad_instruction("{e}") }
  file = sheet_file else return screening.screen(checked, offered)

  sheet_json = io.read(file.path())
  screening.review(checked, offered, Sheet.from_json(sheet_json)) catch e {
    fail Failure.bad_sheet("{e}")
  }
}

fn report(command: Command) -> Text {
  // The inquirer's command gives the inquirer's report, with nothing added.
  claim if succeeds and command is :inquirer(..) { inquirer.report returned result }

  match command {
    :officer(held, offered, sheet) => officer.report(screen_files(held, offered, sheet))
    :inquirer(held, offered, sheet) => inquirer.report(screen_files(held, offered, sheet))
    :worksheet(held, offered, sheet) => worksheet.form(screen_files(held, offered, sheet)).to_json()
  }
}

// A complaint about a file can quote from it, and the files may have been given in the wrong
// order. So the inquirer's command, whose output may be passed on unread, gives no details.
fn complaint(command: Command, failure: Failure) -> Text {
  claim if command is :inquirer(..) {
    result == "a mistake in the records: the officer command gives the details"
      or result == "a mistake in the instruction: the officer command gives the details"
      or result == "a mistake in the sheet: the officer command gives the details"
  }

  (file, details) = match failure {
    :bad_records(details) => ("the records", details)
    :bad_instruction(details) => ("the instruction", details)
    :bad_sheet(details) => ("the sheet", details)
  }

  match command {
    :officer(..) | :worksheet(..) => "a mistake in {file}: {details}"
    :inquirer(..) => "a mistake in {file}: the officer command gives the details"
  }
}

fn main() -> u8 {
  // Only the report is printed, so a slip in a file gives no marks at all.
  claim before io.write_stdout(printed) {
    any report(_) returned made { printed == made.bytes }
  }

  command = cli.read<Command>("conflicts") catch e { return cli.report(e) }
  text = report(command) catch e {
    return match e {
      Failure(failure) =>
        io.report(1, "conflicts: {system.unquoted_line(complaint(command, failure))}")
      io.Error(reason) => io.report(2, "conflicts: {reason}")
    }
  }

  io.write_stdout(text) catch e { return io.report(3, "conflicts: output was lost: {e}") }

  0
}
