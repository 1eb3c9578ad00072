import ./index { Index }
import ./machine { load_named, problems_with }
import ./samples { poems_under }

with Fs, Disk, FileInfo, FileControl = machine.disk_with_poems()

// Loads the samples and then `others`, which may name a link to them or a copy of them.
fn load_samples_and(others: List<Text>) -> Index {
  Fs.write_file("samples/sounds.txt", samples.sounds_file)
  for name in ["samples/ghazals.txt", "copy.txt"] { Fs.write_file(name, samples.poems_file) }
  file_details.make_symlink("samples/ghazals.txt", "link.txt")
  load_named(["samples/sounds.txt", "samples/ghazals.txt"] + others)
}

test "a file that's named again, by another path or a link, is loaded once" {
  index = load_samples_and(["./samples/ghazals.txt", "link.txt"])
  expect poems_under(index, "kyā hai") == 3
  gathering = index.gatherings["e'tibār"]
  expect gathering.couplets.size == 2 and gathering.poet_count == 2
  expect index.flagged.map(place => index.ghazals[place.poem].file)
    == ["samples/ghazals.txt", "samples/ghazals.txt"]
}

test "a copy of a file is loaded too" {
  index = load_samples_and(["copy.txt"])
  expect poems_under(index, "kyā hai") == 6 and index.flagged.size == 4
}

test "the table is skipped if any path or link names it again among the poems" {
  file_details.make_symlink("sounds.txt", "soft.txt")
  file_details.make_hard_link("sounds.txt", "hard.txt")
  var names: List<Text> = ["sounds.txt", "a.txt", "b.txt"]
  names.insert(each(1..=3), each("sounds.txt", "./sounds.txt", "soft.txt", "hard.txt"))
  expect load_named(names).ghazals.map(poem => poem.file) == ["b.txt", "a.txt"]
}

test "a copy of the table is read as poems" {
  Fs.write_file("copy.txt", "ā aa")
  expect problems_with(["sounds.txt", "a.txt", "copy.txt"])
    == ["copy.txt:1: a poem has to begin with \"poet: NAME\""]
}

test "a file that can't be read is reported once, and so is each other such file" {
  is_missing = each(true, false)
  for name in ["a.txt", "b.txt"] {
    if is_missing { _ = Fs.files.swap_remove(name) } else { Fs.denied.push(name) }
  }

  reason = if is_missing { "no such file or folder" } else { "access is denied" }
  expect problems_with(["sounds.txt", "a.txt", "b.txt", "a.txt"])
    == ["radif: a.txt: {reason}", "radif: b.txt: {reason}"]
}

// A folder, and what its poems.txt holds. The twins can't be told apart by their names or contents.
table Folder | contents: Str {
  twin       | "poet: Mīr\nyār\npār\n"
  other_twin | "poet: Mīr\nyār\npār\n"
  same_poet  | "poet: Mīr\ndār\nhār\n"
  mistaken   | "poet: Mīr\nalone\n"
}

type Naming = direct | dotted | roundabout | absolute | symlink | hard_link | linked_folder

fn name_of(folder: Folder, naming: Naming) -> Text {
  match naming {
    :direct => "{folder.name}/poems.txt"
    :dotted => "./{folder.name}//poems.txt"
    :roundabout => "twin/../{folder.name}/poems.txt"
    :absolute => "/here/{folder.name}/poems.txt"
    :symlink => "{folder.name}/soft.txt"
    :hard_link => "{folder.name}/hard.txt"
    :linked_folder => "{folder.name}/again/poems.txt"
  }
}

type Names = List<(Folder, Naming)> where 1 <= it.size <= 8

test "however files are named, each is loaded or reported once, as it was first named" (
  names: Names,
) {
  for folder in Folder.all {
    Fs.write_file("{folder.name}/poems.txt", folder.contents)
    file_details.make_symlink("poems.txt", "./{folder.name}/soft.txt")
    file_details.make_hard_link("./{folder.name}/poems.txt", "./{folder.name}/hard.txt")
    file_details.make_symlink(".", "./{folder.name}/again")
  }

  var first_names = Map<Folder, Text>()
  for (folder, naming) in names {
    if not first_names.has(folder) { first_names[folder] = name_of(folder, naming) }
  }

  arguments: List<Text> = ["sounds.txt"] + names.map(((folder, naming)) => name_of(folder, naming))
  if first_names.get(:mistaken) is some(name) {
    expect problems_with(arguments) == ["{name}:2: this line has no partner in its couplet"]
  } else {
    expect load_named(arguments).ghazals.map(poem => poem.file) == first_names.values()
  }
}
