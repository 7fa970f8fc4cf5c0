// An editor's folder, as it was when its plan was read. They may save the next version into it at
// any time, and that mustn't be stored on this plan's terms.
import error
import file_details
import io
import system
import unix
import ./names { Name }
import ./plans { Plan }

const plan_file = "plan.json"

pub type Draft {
  pub readonly plan: Plan,
  plan_text: List<u8>,
  folder: io.Folder,
  stamps: Map<Text, Stamp>,
}

// Unlike the time of modification, `changed` can't be put back, as by `cp -p`.
data Stamp { device: Int, inode: Int, size: Int, changed: system.FileTime }

fn stamp_of(file: unix.Metadata) -> Stamp {
  Stamp { device: file.device, inode: file.inode, size: file.size, changed: file.changed }
}

pub fn Draft.open(path: Path) -> Draft {
  folder = io.Folder.open_to_read(path)

  // This comes before the plan is read, so that no change can slip between the two.
  var stamps = Map<Text, Stamp>()
  for file in folder.list_names() {
    found = file_details.metadata_in(folder, file) catch _ { continue }  // It may not be needed.
    if found is some(metadata) { stamps[file] = stamp_of(metadata) }
  }

  plan_text = folder.read(plan_file)
  plan = plans.parse(plan_text) catch e { fail error.other("{folder.name_of(plan_file)}: {e}") }
  Draft { plan, plan_text, folder, stamps }
}

// Passes on the file's bytes, which mustn't be kept unless this succeeds.
pub fn Draft.read_with(self, file: Name, add: fn([u8]) fails io.Error) {
  original = @folder.open(file)
  original.read_with(chunk => add(chunk))
  if @stamps.get(file) != stamp_of(file_details.metadata_of(original)) {
    fail original.error(:changed)
  }
}

// A stamp can miss a change within one tick of the disk's clock, but this can't miss new terms.
pub fn Draft.check_plan(self) {
  if @folder.read(plan_file) != @plan_text { fail @folder.error(plan_file, :changed) }
}
