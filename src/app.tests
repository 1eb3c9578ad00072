import ./samples

// Each poem is given by its opening couplet, as in "yār hai/pār hai".
fn index_of(couplets: [Str]) -> Index {
  samples.index_of(couplets.map(lines => "poet: A\n{lines.replace("/", "\n")}\n").join(""))
}

fn App.names(self, index: Index) -> List<Text> {
  Level.all.map(level => @heading(index, level).name)
}

// Selects a refrain, a rhyme and a word in `before`, and returns what's selected in `after`.
fn carried(names: [Str], before: [Str], after: [Str]) -> List<Text> {
  (old_index, new_index) = (index_of(before), index_of(after))
  var app = App.new()
  for at, level in Level.all {
    position = app.headings(old_index, level).find_where(heading => heading.name == names[at])
    app.choose(level, position else panic("it has that name"))
  }

  app.carry_over(old_index, new_index)
  app.names(new_index)
}

test "a refrain, a rhyme and a word stay selected when others come before them" {
  more: List<Str> = ["huā ab/davā ab", "huā hai/davā hai", "dār hai/hār hai", "yār hai/pār hai"]
  expect carried(["hai", "-ār", "yār"], ["yār hai/pār hai"], more) == ["hai", "-ār", "yār"]
  expect carried(["hai", "-ār", "pār"], more, ["yār hai/pār hai"]) == ["hai", "-ār", "pār"]
}

test "a name that's gone leaves its position selected, or else the last" {
  before: List<Str> = ["dār hai/pār hai", "yār hai/hār hai"]
  expect carried(["hai", "-ār", "hār"], before, ["dār thā/pār thā", "yār thā/pār thā"])
    == ["thā", "-ār", "pār"]
  expect carried(["hai", "-ār", "yār"], before, ["huā hai/davā hai"]) == ["hai", "-ā", "huā"]
}

test "a rhyme and a word stay selected under the refrain that takes the place of theirs" {
  after: List<Str> = ["huā thā/davā thā", "dār thā/hār thā", "yār thā/pār thā"]
  expect carried(["hai", "-ār", "pār"], ["yār hai/pār hai"], after) == ["thā", "-ār", "pār"]
}

test "the headings with no name stay selected too" {
  expect carried(["", "", ""], ["dil/ghar"], ["huā ab/davā ab", "yār/pār", "dil/ghar"])
    == ["", "", ""]
}

test "the keys stay with a column's poems, and the selected poem keeps its position" {
  (count, expected) = each((4, 2), (3, 2), (2, 1), (1, 0))
  poems: List<Str> = List.filled(4, "yār hai/pār hai")
  var app = App.new()
  app.go_right()
  app.toggle_poems()
  app.choose_poem(2)
  app.carry_over(index_of(poems[..3]), index_of(["huā ab/davā ab"] + poems[..count]))
  expect app.level is :rhyme and app.is_in_poems and app.chosen_poem == expected
}

test "only a list of lines stays open, and its selection keeps its position" {
  (ruling, expected) = each((Ruling.flagged, 1), (Ruling.accepted, 0))
  (before, after) = (index_of(["dil/ghar", "dil/ghar"]), index_of(["dil/ghar"]))
  var app = App.new()
  is_under = each(true, false)
  if is_under { app.open(:lines(ruling), 3) }
  app.open(:poem(1), 1)
  app.open(:word("dil"))
  app.carry_over(before, after)
  expect app.pages
    == if is_under { [Page { subject: :lines(ruling), chosen: expected }] } else { [] }
}
