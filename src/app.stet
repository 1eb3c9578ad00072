// Where the reader is in the index. This module knows nothing about the screen.
import ./alphabet
import ./ghazal { Ruling }
import ./index { Heading, Index, Place }

// Each of these is a column of the index.
pub type Level = refrain | rhyme | word

// What a page shows. A word is known by its spelling, and a poem by its position in the index.
// The problems are those that stopped a reload.
pub type Subject = word(Text) | poem(Size) | lines(Ruling) | problems(Frozen<List<Text>>)

pub data Page { subject: Subject, chosen: Size = 0 }

pub type App {
  pub readonly level: Level = :refrain,
  // Whether the keys go to the list of poems under that level's heading.
  pub readonly is_in_poems: Bool = false,
  pub readonly chosen_poem: Size = 0,
  chosen_headings: [Size; 3] = [0; 3],
  // What the reader is looking for in that level's column, while they type it.
  pub readonly query: Text? = none,
  // The pages that have been opened from the index. The last one is on the screen.
  pub readonly pages: List<Page> = [],
  // What the screen says until the next key.
  pub notice: Text? = none,
}

pub fn App.new() -> App { App {} }

pub fn App.headings(self, index: Index, level: Level) -> [Heading] {
  from index

  match level {
    :refrain => index.refrains
    :rhyme => index.refrains[@chosen(:refrain)].below
    :word => index.refrains[@chosen(:refrain)].below[@chosen(:rhyme)].below
  }
}

pub fn App.chosen(self, level: Level) -> Size { @chosen_headings[Int(level)] }

pub fn App.heading(self, index: Index, level: Level) -> read Heading {
  from index

  @headings(index, level)[@chosen(level)]
}

// The columns to the right have new contents, so they start again from the top.
pub fn App.choose(edit self, level: Level, position: Size) {
  if position == @chosen(level) { return }
  @chosen_headings[Int(level)] = position
  for lower in Int(level) + 1..@chosen_headings.size { @chosen_headings[lower] = 0 }
  @chosen_poem = 0
}

pub fn App.choose_poem(edit self, position: Size) { @chosen_poem = position }

pub fn App.go_right(edit self) {
  @go_to(if @level is :refrain { :rhyme } else { :word })
}

// From the poems, this goes back to the heading that they're under.
pub fn App.go_left(edit self) {
  @go_to(if @is_in_poems { @level } else if @level is :word { :rhyme } else { :refrain })
}

fn App.go_to(edit self, level: Level) {
  if level != @level { @chosen_poem = 0 }
  @level = level
  @is_in_poems = false
}

pub fn App.start_finding(edit self) {
  @query = ""
  @is_in_poems = false
}

// The selection stays where it is if nothing matches.
pub fn App.look_for(edit self, index: Index, typed: Str) {
  @query = typed
  if alphabet.find(@headings(index, @level), typed) is some(position) { @choose(@level, position) }
}

pub fn App.stop_finding(edit self) { @query = none }

// Acts on what's selected in the index.
pub fn App.enter(edit self, index: Index) {
  if @is_in_poems {
    return @open_poem(@heading(index, @level).poems[@chosen_poem])
  }

  if @level is not :word { return @go_right() }
  word = @heading(index, :word).name
  if word.is_empty() { @toggle_poems() } else { @open(:word(word)) }
}

pub fn App.open_poem(edit self, place: Place) { @open(:poem(place.poem), place.line) }

pub fn App.open(edit self, take subject: Subject, chosen: Size = 0) {
  @pages.push(Page { subject, chosen })
}

pub fn App.choose_on_page(edit self, position: Size) {
  edit page = @pages.last() else panic("a page is open")
  page.chosen = position
}

pub fn App.close_page(edit self) { _ = @pages.pop() }

pub fn App.toggle_poems(edit self) { @is_in_poems = not @is_in_poems }

// Keeps the reader's place when `after` replaces the index that they were reading.
pub fn App.carry_over(edit self, before: Index, after: Index) {
  // The keys go to the same list.
  claim @level == old @level and @is_in_poems == old @is_in_poems

  // Each column keeps its selected name if it still has it, and otherwise its position.
  claim is_followed(old self, before, self, after, :refrain)
  claim is_followed(old self, before, self, after, :rhyme)
  claim is_followed(old self, before, self, after, :word)

  claim holds_position(old @chosen_poem, @chosen_poem, @heading(after, @level).poems.size)

  // Only a list of lines stays open.
  claim if (old @pages).first() is some(page) and page.subject is :lines(ruling) {
    count = if ruling is :flagged { after.flagged.size } else { after.accepted.size }
    @pages.size == 1
      and @pages[0].subject is :lines(still)
      and still == ruling
      and holds_position(page.chosen, @pages[0].chosen, count)
  } else {
    @pages.is_empty()
  }

  // If the index is the same, and no column has a name twice, no heading's selection moves.
  claim if identical(before, after) and every level: Level {
    (old self).headings(before, level).all_distinct(heading => heading.name)
  } {
    @chosen_headings == old @chosen_headings
  }

  refrain = follow(after.refrains, @heading(before, :refrain).name, @chosen(:refrain))
  rhymes = after.refrains[refrain].below
  rhyme = follow(rhymes, @heading(before, :rhyme).name, @chosen(:rhyme))
  word = follow(rhymes[rhyme].below, @heading(before, :word).name, @chosen(:word))
  @chosen_headings = [refrain, rhyme, word]
  @chosen_poem = within(@chosen_poem, @heading(after, @level).poems.size)

  // A list of lines opens only from the index, so it's under any other pages.
  @pages = if @pages.first() is some(page) and page.subject is :lines(ruling) {
    [Page { subject: :lines(ruling), chosen: within(page.chosen, after.ruled(ruling).size) }]
  } else {
    []
  }
}

spec fn is_followed(earlier: App, before: Index, now: App, after: Index, level: Level) -> Bool {
  name = earlier.heading(before, level).name
  column = now.headings(after, level)
  if column.any(heading => heading.name == name) {
    now.chosen(level) < column.size and column[now.chosen(level)].name == name
  } else {
    holds_position(earlier.chosen(level), now.chosen(level), column.size)
  }
}

// A selection keeps its position, or moves to the last entry if the list is too short for that.
spec fn holds_position(earlier: Int, now: Int, count: Int) -> Bool {
  if earlier < count { now == earlier } else if count > 0 { now == count - 1 } else { now == 0 }
}

// The page goes over the reader's place, or replaces the one from their last try.
pub fn App.show_problems(edit self, take problems: List<Text>) {
  // No selection moves, and no other page closes.
  claim identical(self, App { ..old self, pages: @pages })
  claim every at, page in old @pages {
    page.subject is :problems(_) or (at < @pages.size - 1 and identical(@pages[at], page))
  }

  var chosen: Size = 0
  if @pages.last() is some(page) and page.subject is :problems(_) {
    chosen = within(page.chosen, problems.size)
    @close_page()
  }

  @open(:problems(Frozen.of(problems)), chosen)
}

// Returns where this name is now, or else the nearest entry to where it was.
fn follow(headings: [Heading], name: Str, position: Size) -> Size {
  headings.find_where(heading => heading.name == name) else within(position, headings.size)
}

fn within(position: Size, count: Size) -> Size { min(position, max(count - 1, 0)) }
