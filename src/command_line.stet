// What the program is given when it starts. The comments on `Options` are shown by --help.
import cli

// Finds the refrain and rhyme of each ghazal, and lets you browse the poems that share them.
pub data Options {
  sounds: cli.File,  // the table of equivalent sounds
  poems: Files,      // files of poems, each of which begins with "poet: NAME"
}

pub type Files = List<cli.File> where it.size > 0

pub Options is cli.Cli { sounds as "SOUNDS", poems as "POEMS" }
