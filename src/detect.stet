// Works out a poem's pattern from the lines that should rhyme.
import ./endings { common_ending, is_most }
import ./pattern { Pattern, is_kept }
import ./sounds { is_vowel }
import ./words { Word }

// Two words may share more than the rhyme by chance, as "zarā" and "bharā" do. Three seldom do.
const words_to_rule_out_chance = 3

spec fn is_kept_by_most(found: Pattern, lines: [List<Word>]) -> Bool {
  2 * lines.count(line => is_kept(found, line)) > lines.size
}

// `lines` holds just the lines that should rhyme, so the first two are the opening couplet.
pub fn find_pattern(lines: [List<Word>]) -> Pattern {
  claim if not result.rhyme.is_empty() { is_kept_by_most(result, lines) }

  repeated = common_ending(lines.map(line => line.map(word => word.spelling)))

  // A poet may use one rhyming word in most lines, and then it looks like part of the refrain. So
  // each shorter refrain is tried too.
  var best: Pattern? = none
  for start in 0..=repeated.size {
    candidate = find_rhyme(lines, repeated[start..]) else continue
    if best is some(longer) and not is_likelier(candidate, longer, lines) { continue }
    best = candidate
  }

  best else Pattern { refrain: repeated, rhyme: [] }
}

// Compares the patterns of two refrains. The rhyme is where the words vary most.
fn is_likelier(shorter: Pattern, longer: Pattern, lines: [List<Word>]) -> Bool {
  lead = count_words(shorter, lines) - count_words(longer, lines)
  if lead != 0 { return lead > 0 }

  // One slip in the refrain is enough to make a tie, so the longer refrain wins it, unless the
  // opening couplet shows that its rhyme is only chance.
  opening = lines.first_items(2)
  count_words(shorter, opening) == 2
    and shorter.rhyme.size > longer.rhyme.size
    and not opening.all(line => has_rhyme_in_place(longer, line))
}

// A line has this even if a word of its refrain is miscopied.
fn has_rhyme_in_place(candidate: Pattern, line: [Word]) -> Bool {
  word = line.get(line.size - candidate.refrain.size - 1) else return false
  word.sounds.ends_with(candidate.rhyme)
}

fn find_rhyme(lines: [List<Word>], refrain: [Text]) -> Pattern? {
  claim if result is some(found) { is_kept_by_most(found, lines) }

  ending = common_ending(lines.map(line => pattern.sounds_before(line, refrain)))
  var best: Pattern? = none
  for start in reverse 0..ending.size {
    // A rhyme begins at a vowel, so "ghar" doesn't rhyme with "yār".
    if not is_vowel(ending[start]) { continue }
    candidate = Pattern { refrain, rhyme: ending[start..] }
    if not is_established(candidate, lines) { continue }
    if best is some(shorter) and not is_better(candidate, shorter, lines) { continue }
    best = candidate
  }

  best
}

// Most lines have to keep it, and one word that's repeated isn't a rhyme.
fn is_established(candidate: Pattern, lines: [List<Word>]) -> Bool {
  is_most(count_keeping(candidate, lines), lines.size) and count_words(candidate, lines) >= 2
}

// A longer rhyme is better, unless it would flag more lines. Then it needs more evidence.
fn is_better(longer: Pattern, shorter: Pattern, lines: [List<Word>]) -> Bool {
  if count_keeping(longer, lines) == count_keeping(shorter, lines) { return true }
  opens_with(longer, lines) and count_words(longer, lines) >= words_to_rule_out_chance
}

fn opens_with(candidate: Pattern, lines: [List<Word>]) -> Bool {
  count_keeping(candidate, lines.first_items(2)) == 2
}

fn count_keeping(candidate: Pattern, lines: [List<Word>]) -> Int {
  lines.count(line => candidate.judge(line) is :keeps(_))
}

// Counts the different rhyming words.
fn count_words(candidate: Pattern, lines: [List<Word>]) -> Int {
  var seen = Set<Text>()
  for line in lines {
    if candidate.judge(line) is :keeps(at) { seen.add(line[at].spelling) }
  }

  seen.size
}
