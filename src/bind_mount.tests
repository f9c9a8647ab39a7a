// A bind mount on the simulated disk, which has only mounts of other devices.
import system { FsError, OpenFile }
import unix

// Makes the folder `at` a bind mount, as Linux shows one: it has its parent's device but another
// mount id, and removing it is refused as busy, unless the modes have refused that already. The
// folder mustn't be empty.
pub data BindMount { at: Text }

fn real_path(file: OpenFile) -> Text {
  :ok(path) = FileInfo.real_path_of(file) else panic("an open file has a path")
  path
}

pub BindMount is unix.FileInfo {
  forward stat, stat_of, open_parent, read_folder, read_names, read_link_in, disk_space
  forward get_attribute, read_attributes, check_access, has_writer_in, real_path_of
  forward take_cause, forget_causes, are_new_files_private

  fn id_of(self, file: OpenFile) -> FileInfo.id_of {
    is_inside = "{real_path(file)}/".starts_with("/here/{@at}/")
    :ok(unix.FileIdentity { mount: if is_inside { 2 } else { 1 }, created: none })
  }
}

pub BindMount is unix.FileControl {
  forward reopen, check_write_access_in, open_append, append, set_crash_log, set_crash_file
  forward make_pipe_in, remove_in, rename_new_in, swap_in, link_in, symlink_in, any_link_in
  forward chmod_in, chown_in, set_times_in, flock, sync_filesystem, send_to_drive, set_attribute
  forward clone_file

  fn remove_folder_in(self, folder: OpenFile, name: [u8]) -> FileControl.remove_folder_in {
    answer = FileControl.remove_folder_in(folder, name)
    if answer is :failed(:not_empty)
        and "{real_path(folder)}/{name.utf8_lossy()}" == "/here/{@at}" {
      return :failed(FsError.busy)
    }

    answer
  }
}
