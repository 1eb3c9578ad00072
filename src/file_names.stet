// Finds out what the names on the command line lead to: which are the same file, and which can be
// read only once.
import cli
import file_details
import unix

// Linux's numbers for /dev/null, which is empty however often it's read.
const null_device = (1, 3)

// A file has one device and inode, by any path or link. A name that leads nowhere has neither.
type Identity = on_disk(device: Int, inode: Int) | unknown(name: Text)

// Leaves out each name that leads to the table, or to an earlier one of `files`.
pub fn without_repeats(sounds: cli.File, files: [cli.File]) -> List<cli.File> {
  claim any first_names(given, _, _) returned kept { given == files and result == kept }

  first_names(files, files.map(identify), identify(sounds))
}

fn first_names(files: [cli.File], identities: [Identity], sounds: Identity) -> List<cli.File> {
  proved require identities.size == files.size

  // The first name of each file but the table is kept, in its order, and no other.
  claim result
    == range_list(0, files.size).filter(at => is_new(identities, at, sounds)).map(at => files[at])

  // No file of poems is lost.
  claim every identity in identities {
    identity == sounds or any at, file in files { identities[at] == identity and result.has(file) }
  }

  var seen = Set<Identity>(), kept = List<cli.File>()
  for done, file in files {
    invariant every identity: Identity { seen.has(identity) == identities[..done].has(identity) }
    invariant kept
      == range_list(0, done).filter(at => is_new(identities, at, sounds)).map(at => files[at])
    invariant every identity in identities[..done] {
      identity == sounds
        or any at, first in files { identities[at] == identity and kept.has(first) }
    }

    if seen.add(identities[done]) and identities[done] != sounds { kept.push(file) }
  }

  kept
}

spec fn is_new(identities: [Identity], at: Int, sounds: Identity) -> Bool {
  0 <= at < identities.size
    and not identities[..at].has(identities[at])
    and identities[at] != sounds
}

fn identify(file: cli.File) -> Identity {
  found = look_up(file) else return :unknown(file.text())
  :on_disk(found.device, found.inode)
}

// Says what the file is, if it can be read only once.
pub fn stream_kind(file: cli.File) -> Text? {
  found = try look_up(file)
  match found.kind {
    :pipe => "a pipe"
    :char_device if (found.major, found.minor) != null_device => "a terminal or other device"
    else => none
  }
}

fn look_up(file: cli.File) -> unix.Metadata? {
  // Whatever stops this will be reported when the file is read.
  file_details.metadata(file.path(), follow: true) catch _ { none }
}
