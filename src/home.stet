// The folder that a workpiece's files are in. It's held open, so a command keeps to the workpiece
// that it began on, even if the folder is renamed or another takes its name.
import file_details
import io
import ./damage { Damaged }
import ./refusal { Refusal }

pub type Home { path: Path, folder: io.Folder }

// Makes the folder if it's missing.
pub fn Home.create(path: Path) -> Home { Home { path, folder: io.Folder.open_or_create(path) } }

// Returns none if there's no such folder.
pub fn Home.open(path: Path, is_read_only: Bool) -> Home? {
  folder = (if is_read_only {
    io.Folder.open_to_read(path)
  } else {
    io.Folder.open_to_edit(path)
  }) catch io.Error { reason: :missing | :not_folder, .. } {
    return none
  }

  Home { path, folder }
}

// Refuses the command in place of waiting.
pub fn Home.lock(self, shared: Bool) -> io.Lock {
  @folder.lock(0s, shared) catch io.Error { reason: :busy, .. } { fail Refusal.busy }
}

// Makes the names in the folder durable.
pub fn Home.sync(self) { @folder.sync() }

pub fn Home.has(self, name: Str) -> Bool { @folder.exists(name) }

// Returns none if the file is missing.
pub fn Home.size_of(self, name: Str) -> Int? { @folder.stat(@resolve(name))?.size }

pub fn Home.save(self, name: Str, bytes: [u8]) { @folder.save(@resolve(name), bytes) }

// Makes an empty file, unless there's one by that name.
pub fn Home.make_file(self, name: Str) { _ = @folder.open_to_write(@resolve(name)) }

// Opens one of the files that every workpiece has, so it's damage if the file is missing.
pub fn Home.open_file(self, name: Str, to_write: Bool = false) -> io.File {
  (if to_write {
    @folder.open_to_write(@resolve(name), create: false)
  } else {
    @folder.open(@resolve(name))
  }) catch io.Error { reason: :missing, .. } {
    fail Damaged { problem: "{name} is missing" }
  }
}

// Fails unless the name still leads to this file.
pub fn Home.check_has(self, name: Str, file: io.File) {
  if @folder.stat(@resolve(name)) is not some(named) or not named.is_same_file(file.stat()) {
    fail @folder.error(name, :changed)
  }
}

// A file may be a symbolic link to another place in the folder. An open folder follows no link, so
// that place has to be found by the path, while it still leads here.
fn Home.resolve(self, name: Str) -> Text {
  if @folder.stat(name)?.kind != :link { return name }
  place = file_details.resolve_inside_text(@path, name, :follow) catch e {
    fail @folder.error(name, e.reason)
  }

  if io.stat(@path) is some(named) and @folder.stat() is some(held) and named.is_same_file(held) {
    return place
  }

  fail @folder.error(name, :changed)
}

// Such a file isn't one folder's alone, as after `cp -al`, so it isn't safe to change in place.
pub fn has_other_hard_link(file: io.File) -> Bool { file_details.metadata_of(file).links > 1 }
