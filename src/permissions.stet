// Gives a copy its card's permissions, so that it's never more open to other users than the card.
import file_details
import io
import system { Disk }

const owner_read_write = 0o600
const others_read_write = 0o066

// The copy's disk ignores modes, and lets in users whom the card keeps out.
pub data TooOpen {}

// Makes a file that only this user can open, whatever its folder's ACL. The name has to be free.
pub fn create_private(path: Path) -> io.File {
  match take Disk.open(:path(path), :create_new, :private) {
    :ok(handle) => io.File.of(handle, path.display())
    :failed(reason) => fail io.error(path, reason)
  }
}

// The mode for a copy that can't have the card's group. Its own group and everyone else get just
// what the card gives to all, and nothing if an ACL may make exceptions to that.
fn mode_for_another_group(card: io.File, mode: Int) -> Int {
  has_acl = file_details.attributes(card).any(name => name.contains("acl"))
  for_all = if has_acl { 0 } else { (mode >> 3) & mode & 0o7 }
  (mode & 0o700) | (for_all << 3) | for_all
}

// `new` has to come from `create_private`, and its owner can still read and write it afterward.
pub fn pass_on(card: io.File, new: io.File) {
  wanted = file_details.metadata_of(card)

  // `copy_permissions` would take a failing disk for a group that this user may not give.
  file_details.set_metadata(new, group: wanted.group) catch e {
    if e.reason is not :denied | :invalid | :unsupported { fail e }
  }

  var mode = wanted.mode & 0o777
  if not file_details.copy_permissions(card, new) { mode = mode_for_another_group(card, mode) }
  file_details.set_metadata(new, mode: mode | owner_read_write)
  if (file_details.metadata_of(new).mode & others_read_write & ~mode) != 0 { fail TooOpen {} }
}
