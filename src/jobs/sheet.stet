// `lash BAY --sheet`: prints the saved pattern for the gang.
import io
import system
import ../approval { approve }
import ../bay { BadTable }
import ../gang
import ../messages { report, report_bad_table, with_list }
import ../saved_file { Unfit, approve_saved, is_whole_file_of }
import ../store

pub fn print_sheet(folder: Path, bay_name: Str) -> u8 {
  // The sheet is that of the whole pattern in pattern.txt, approved against the tables as they are.
  claim before io.write_stdout(printed) {
    last store.read_bay(folder) returned bay
      and last store.read_pattern(folder) returned file
      and file.bytes is some(bytes)
      and any approve(tables, saved) returned approved {
        tables == bay
          and is_whole_file_of(bytes.utf8_lossy(), saved)
          and printed == system.raw_name_bytes(gang.sheet(bay_name, approved))
      }
  }

  claim never uses files except [files.read]
  claim never uses programs

  // A save replaces the file all at once, so reading it takes no lock.
  approved = approve_saved(store.read_bay(folder), store.inspect_pattern(folder).state) catch e {
    return match e {
      Unfit(reason) => report_no_sheet(reason)
      BadTable(bad) => report_bad_table(bad)
      io.Error(problem) => report(2, problem.unquoted())
    }
  }

  // The bay's name is printed as it was typed, even if it isn't UTF-8.
  io.write_stdout(system.raw_name_bytes(gang.sheet(bay_name, approved))) catch e {
    return report(3, "the sheet couldn't be printed: {e.unquoted()}")
  }

  0
}

fn report_no_sheet(reason: Unfit) -> u8 {
  match reason {
    :new => report(2, "no pattern has been saved, so there's no sheet")
    :lost =>
      report(2, "pattern.txt is missing, so there's no sheet. To put its backup back, use --undo")
    :damaged => report(2, "pattern.txt is damaged or cut short. To mend it, leave out --sheet")
    :unriggable(errors) =>
      report(1, with_list("these rods can't be rigged, so there's no sheet", errors))
  }
}
