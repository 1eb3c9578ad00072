// The sample collection, for other modules' tests.
import ./ghazal { Ghazal }
import ./poems
import ./sounds { Table }

pub const sounds_file: Str = embed "../samples/sounds.txt"
pub const poems_file: Str = embed "../samples/ghazals.txt"

pub fn read(contents: Str) -> List<Ghazal> {
  sound_table = Table.parse(sounds_file)
  poems.parse("ghazals.txt", contents).map(poem => Ghazal.of(poem, sound_table))
}
