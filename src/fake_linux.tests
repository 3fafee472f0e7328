// What Linux does to the program, beyond what std's fakes do by themselves.
import system
import unix { FakeWatch, FileInfo, Watch }

with Watch = FakeWatch.new()

// Has every watch report that its queue overflowed.
pub fn lose_events() { Watch.emit(-1, :events_lost, false, 0, []) }

// To a program that has no CAP_LEASE, Linux won't say whether another user's file is open.
pub data OtherUser {}

pub OtherUser is FileInfo {
  fn has_writer_in(self, _folder: system.OpenFile, _name: [u8]) -> FileInfo.has_writer_in {
    :unknown
  }

  forward stat,
    stat_of,
    id_of,
    open_parent,
    read_folder,
    read_names,
    read_link_in,
    disk_space,
    get_attribute,
    read_attributes,
    check_access,
    real_path_of,
    take_cause,
    forget_causes,
    are_new_files_private
}
