// A bay's files that are linked to each other, or out of the bay.
import ../samples { bridge_csv }

with Fs, Disk, FileInfo, FileControl = disk_with_pattern()

table BackupLink | at: Str           | target: Path {
  to_pattern     | "pattern.txt.bak" | "pattern.txt"
  to_stacks      | "pattern.txt.bak" | "stacks.csv"
  to_bridge      | "pattern.txt.bak" | "bridge.csv"
  from_pattern   | "pattern.txt"     | "pattern.txt.bak"
  from_bridge    | "bridge.csv"      | "pattern.txt.bak"
}

test "a backup that's linked to another of the bay's files isn't written" {
  io.save("bay/stacks.csv", "stacks")
  io.save("bay/bridge.csv", "bridge")
  link = each(BackupLink.all)
  io.remove("bay/{link.at}")
  file_details.make_symlink(link.target, "bay/{link.at}")

  had = io.read_text("bay/{link.at}")
  expect save_now(newer) fails io.Error { .. }
  expect io.read_text("bay/{link.at}") == had
}

table BayFile | name_in_bay: Path | path: Path {
  pattern     | "pattern.txt"     | "bay/pattern.txt"
  backup      | "pattern.txt.bak" | "bay/pattern.txt.bak"
  stacks      | "stacks.csv"      | "bay/stacks.csv"
  bridge      | "bridge.csv"      | "bay/bridge.csv"
}

type WayToShare = from_copy | to_copy | hard | both_to_another

test "a damaged copy that's linked to another of the bay's files isn't written" {
  for any_file in BayFile.all { io.save(any_file.path, any_file.name) }
  other = each(BayFile.all)
  file = other.path
  damaged: Path = "bay/pattern.txt.damaged"
  match each(WayToShare.all) {
    :from_copy => file_details.make_symlink(other.name_in_bay, damaged)
    :hard => file_details.make_hard_link(file, damaged)
    :to_copy => {
      io.rename(file, damaged)
      file_details.make_symlink("pattern.txt.damaged", file)
    }
    :both_to_another => {
      io.rename(file, "bay/another")
      file_details.make_symlink("another", file)
      file_details.make_symlink("../bay/another", damaged)
    }
  }

  expect save_now(newer) fails io.Error { reason: :link, .. }
  for any_file in BayFile.all { expect io.read_text(any_file.path) == any_file.name }
}

test "a missing backup isn't made by a link that it shares with the damaged copy" {
  io.save("bay/pattern.txt", "")
  io.remove("bay/pattern.txt.bak")
  way = each(WayToShare.from_copy, :to_copy, :both_to_another)
  if way is :from_copy {
    file_details.make_symlink("pattern.txt.bak", "bay/pattern.txt.damaged")
  } else if way is :to_copy {
    file_details.make_symlink("pattern.txt.damaged", "bay/pattern.txt.bak")
  } else {
    file_details.make_symlink("another", "bay/pattern.txt.bak")
    file_details.make_symlink("../bay/another", "bay/pattern.txt.damaged")
  }

  expect save_now(newer) fails io.Error { reason: :link, .. }
  expect io.read_text("bay/pattern.txt") == "" and io.stat("bay/pattern.txt.bak") is none
}

test "a save doesn't put its copies in another of the bay's files" {
  for name in ["stacks.csv", "bridge.csv"] { io.save("bay/{name}", name) }
  name = each(io.list_names("bay"))
  had = io.read_text("bay/{name}")
  copy_name: Str = each("pattern.txt.replaced", "pattern.txt.part")
  io.rename("bay/{name}", "bay/{copy_name}")
  file_details.make_symlink_below(io.Folder.open_to_edit("bay"), name, copy_name)

  expect save_now(newer) fails io.Error { reason: :link, .. }
  expect holds(current, backup: older) and io.read_text("bay/{name}") == had
}

test "an undo doesn't set the old pattern aside in another of the bay's files" {
  for name in ["stacks.csv", "bridge.csv", "pattern.txt.damaged"] { io.save("bay/{name}", name) }
  name = each(io.list_names("bay"))
  had = io.read_text("bay/{name}")
  if each(false, true) {
    file_details.make_hard_link("bay/{name}", "bay/pattern.txt.undone")
  } else {
    io.rename("bay/{name}", "bay/pattern.txt.undone")
    file_details.make_symlink("pattern.txt.undone", "bay/{name}")
  }

  expect undo_now() fails io.Error { reason: :link, .. }
  expect holds(current, backup: older) and io.read_text("bay/{name}") == had
}

test "a copy may be linked to a file of its own, which needn't be there yet" {
  io.remove("bay/pattern.txt.bak")
  for name in ["bak", "damaged"] { io.make_folders("bay/{name}") }
  file_details.make_symlink("bak/pattern.txt", "bay/pattern.txt.bak")
  file_details.make_symlink("damaged/pattern.txt", "bay/pattern.txt.damaged")

  io.save("bay/pattern.txt", "tier")
  _ = save_now(current)
  _ = save_now(newer)
  expect bytes_in("damaged/pattern.txt") == "tier".bytes
  expect bytes_in("bak/pattern.txt") == current.bytes
}

test "an undo follows the links of a pattern and a backup that are kept elsewhere in the folder" {
  io.make_folders("bay/kept")
  io.rename("bay/pattern.txt", "bay/kept/pattern.txt")
  io.rename("bay/pattern.txt.bak", "bay/kept/pattern.txt.bak")
  file_details.make_symlink("kept/pattern.txt", "bay/pattern.txt")
  file_details.make_symlink("kept/pattern.txt.bak", "bay/pattern.txt.bak")

  expect undo_now() == Outcome { saved: :replaced }
  expect bytes_in("kept/pattern.txt") == older.bytes
  expect bytes_in("kept/pattern.txt.bak") == current.bytes
}

// Which jobs need each file, if pattern.txt is whole and if it's damaged.
table NeededFile | file: Str              | if_whole: List<Action> | if_damaged: List<Action> {
  stacks         | "stacks.csv"           | [:saving, :undoing]    | [:saving, :undoing]
  bridge         | "bridge.csv"           | [:saving, :undoing]    | [:saving, :undoing]
  pattern        | "pattern.txt"          | [:saving, :undoing]    | [:saving, :undoing]
  backup         | "pattern.txt.bak"      | [:saving, :undoing]    | [:saving, :undoing]
  damaged        | "pattern.txt.damaged"  | [:undoing]             | [:saving, :undoing]
  unfinished     | "pattern.txt.part"     | [:saving, :undoing]    | [:saving, :undoing]
  replaced       | "pattern.txt.replaced" | [:saving, :undoing]    | [:saving, :undoing]
  undone         | "pattern.txt.undone"   | [:undoing]             | [:undoing]
}

table WayOut  | target: Path {
  relative    | "../bay-26/pattern.txt"
  absolute    | "/here/bay-26/pattern.txt"
  dangling    | "../bay-26/missing"
  by_folder   | "neighbor/pattern.txt"
  by_dangling | "hop"
  by_both     | "neighbor/missing"
}

// The fake disk has no limits to stop a link, just as the temporary folder has none.
//
// The harm to avoid: work in one bay changes another, or goes by another's files.
test "whichever file is linked out of the bay, a job that needs it is refused and changes nothing" {
  (needed, copied, job) = (each(NeededFile.all), each(Copied.all), each(Action.all))
  io.save("bay/stacks.csv", "stack,height\n02,1")
  io.save("bay/bridge.csv", bridge_csv)
  io.save("bay/pattern.txt", copied.text)
  io.make_folders("bay-26")
  io.save("bay-26/pattern.txt", "tier   02\n   1  L41\n")
  file_details.make_symlink("../bay-26", "bay/neighbor")
  file_details.make_symlink("../bay-26/missing", "bay/hop")
  file_details.make_symlink(each(WayOut.all).target, "bay/link")
  io.rename("bay/link", "bay/{needed.file}")
  had = copy Fs.files

  is_needed = (if copied is :whole { needed.if_whole } else { needed.if_damaged }).has(job)
  {
    _ = read_bay("bay")
    _ = job.run()
  } catch e {
    expect is_needed and Fs.files == had
    expect e is io.Error(problem) and problem.path.cut(' ').0 == "bay/{needed.file}"
    return
  }

  expect not is_needed and io.list_names("bay-26") == ["pattern.txt"]
  expect Fs.files["bay-26/pattern.txt"] == had["bay-26/pattern.txt"]
}
