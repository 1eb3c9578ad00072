// Where the reader is in the index. This module knows nothing about the screen.
import ./ghazal { Ruling }
import ./index { Heading, Index, Place, find }

// Each of these is a column of the index.
pub type Level = refrain | rhyme | word

// What a page shows. A word is known by its spelling, and a poem by its position in the index.
// The problems are those that stopped a reload.
pub type Subject = word(Text) | poem(Size) | lines(Ruling) | problems(Frozen<List<Text>>)

pub data Page { subject: Subject, chosen: Size = 0 }

pub type App {
  pub readonly level: Level = :refrain,
  // Whether the keys go to the list of poems under that level's heading.
  pub readonly is_in_poems: Bool = false,
  pub readonly chosen_poem: Size = 0,
  chosen_headings: [Size; 3] = [0; 3],
  // What the reader is looking for in that level's column, while they type it.
  pub readonly query: Text? = none,
  // The pages that have been opened from the index. The last one is on the screen.
  pub readonly pages: List<Page> = [],
  // What the screen says until the next key.
  pub notice: Text? = none,
}

pub fn App.new() -> App { App {} }

pub fn App.headings(self, index: Index, level: Level) -> [Heading] {
  from index

  match level {
    :refrain => index.refrains
    :rhyme => @heading(index, :refrain).below
    :word => @heading(index, :rhyme).below
  }
}

pub fn App.chosen(self, level: Level) -> Size { @chosen_headings[Int(level)] }

pub fn App.heading(self, index: Index, level: Level) -> read Heading {
  from index

  @headings(index, level)[@chosen(level)]
}

// The columns to the right have new contents, so they start again from the top.
pub fn App.choose(edit self, level: Level, position: Size) {
  if position == @chosen(level) { return }
  @chosen_headings[Int(level)] = position
  for lower in Int(level) + 1..@chosen_headings.size { @chosen_headings[lower] = 0 }
  @chosen_poem = 0
}

pub fn App.choose_poem(edit self, position: Size) { @chosen_poem = position }

pub fn App.go_right(edit self) {
  @go_to(if @level is :refrain { :rhyme } else { :word })
}

// From the poems, this goes back to the heading that they're under.
pub fn App.go_left(edit self) {
  @go_to(if @is_in_poems { @level } else if @level is :word { :rhyme } else { :refrain })
}

fn App.go_to(edit self, level: Level) {
  if level != @level { @chosen_poem = 0 }
  @level = level
  @is_in_poems = false
}

pub fn App.start_finding(edit self) {
  @query = ""
  @is_in_poems = false
}

// The selection stays where it is if nothing matches.
pub fn App.look_for(edit self, index: Index, typed: Str) {
  @query = typed
  if find(@headings(index, @level), typed) is some(position) { @choose(@level, position) }
}

pub fn App.stop_finding(edit self) { @query = none }

// Acts on what's selected in the index.
pub fn App.enter(edit self, index: Index) {
  if @is_in_poems {
    return @open_poem(@heading(index, @level).poems[@chosen_poem])
  }

  if @level is not :word { return @go_right() }
  word = @heading(index, :word).name
  if word.is_empty() { @toggle_poems() } else { @open(:word(word)) }
}

pub fn App.open_poem(edit self, place: Place) { @open(:poem(place.poem), place.line) }

pub fn App.open(edit self, take subject: Subject, chosen: Size = 0) {
  @pages.push(Page { subject, chosen })
}

pub fn App.choose_on_page(edit self, position: Size) {
  edit page = @pages.last() else panic("a page is open")
  page.chosen = position
}

pub fn App.close_page(edit self) { _ = @pages.pop() }

pub fn App.toggle_poems(edit self) { @is_in_poems = not @is_in_poems }

// Keeps the reader's place when `after` replaces the index that they were reading.
pub fn App.carry_over(edit self, before: Index, after: Index) {
  refrain = follow(after.refrains, @heading(before, :refrain).name, @chosen(:refrain))
  rhymes = after.refrains[refrain].below
  rhyme = follow(rhymes, @heading(before, :rhyme).name, @chosen(:rhyme))
  word = follow(rhymes[rhyme].below, @heading(before, :word).name, @chosen(:word))
  @chosen_headings = [refrain, rhyme, word]
  @chosen_poem = within(@chosen_poem, @heading(after, @level).poems.size)

  // A list of lines opens only from the index, so it's under any other pages.
  @pages = if @pages.first() is some(page) and page.subject is :lines(ruling) {
    [Page { subject: :lines(ruling), chosen: within(page.chosen, after.ruled(ruling).size) }]
  } else {
    []
  }
}

// The page goes over the reader's place, or replaces the one from their last try.
pub fn App.show_problems(edit self, take problems: List<Text>) {
  var chosen: Size = 0
  if @pages.last() is some(page) and page.subject is :problems(_) {
    chosen = within(page.chosen, problems.size)
    @close_page()
  }

  @open(:problems(Frozen.of(problems)), chosen)
}

// Returns where this name is now, or else the nearest entry to where it was.
fn follow(headings: [Heading], name: Str, position: Size) -> Size {
  headings.find_where(heading => heading.name == name) else within(position, headings.size)
}

fn within(position: Size, count: Size) -> Size { min(position, max(count - 1, 0)) }
