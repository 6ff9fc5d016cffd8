fn Notebook.rewrite(edit self, texts: [Text]) -> Notes {
  @rewind()
  for text in texts { @push(text) }
  @notes()
}

test "a notebook gives just what was last written, and leaves earlier answers alone" {
  drafts: List<List<Text>> = [["a", "b", "c"], ["a"], ["a", "x", "c"], [], ["a", "b", "c", "d"]]
  var notebook = Notebook(), answers = List<Notes>()
  for draft in drafts { answers.push(notebook.rewrite(draft)) }
  expect answers.map(notes => notes.last_items(9)) == drafts
}
