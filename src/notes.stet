// A farmer's notes, kept so that many answers can each have all of them without a copy.

// The notes in one answer. A copy shares them, and so does a longer answer from the same Notebook.
pub type Notes { pub readonly size: Size = 0, last: Frozen<Link>? = none }
  claim @size == texts_up_to(@last).size

type Link { earlier: Frozen<Link>?, text: Text }

spec fn texts_up_to(last: Frozen<Link>?) -> [Text] {
  link = last else return []
  texts_up_to(link.earlier) + [link.text]
}

pub spec fn Notes.texts(self) -> [Text] { texts_up_to(@last) }

fn Notes.followed_by(self, text: Str) -> Notes {
  Notes { size: @size + 1, last: Frozen.of(Link { earlier: @last, text }) }
}

// Use this in place of `==`, which recurses once for each note and can run out of stack.
pub fn Notes.is_same_as(self, other: Notes) -> Bool {
  claim result == (@texts() == other.texts())

  var ours: read Frozen<Link>? = @last, theirs: read Frozen<Link>? = other.last
  while ours is some(a) and theirs is some(b) {
    invariant (@texts() == other.texts()) == (texts_up_to(ours) == texts_up_to(theirs))

    if a.text != b.text { return false }
    ours = a.earlier
    theirs = b.earlier
  }

  ours is none and theirs is none
}

// The latest `count` notes, or all of them if there are fewer, with the oldest first.
pub fn Notes.last_items(self, count: Size) -> List<Text> {
  claim result == @texts()[max(@size - count, 0)..]

  var texts = List<Text>(), rest = @last
  while texts.size < count and rest is some(link) {
    invariant texts.size <= count and @texts() == texts_up_to(rest) + texts.reversed()

    texts.push(link.text)
    rest = link.earlier
  }

  texts.reversed()
}

// A list of notes that remembers what it held before it was rewound. Writing the same notes again
// takes no more memory, and writing a different one forgets those that came after it.
pub type Notebook {
  versions: List<Notes> = [Notes {}],  // with no note, with the first, with the first two and so on
  size: Size = 0,
}
  claim @size < @versions.size and @versions[0].last is none
  claim every at in 1..@versions.size {
    @versions[at].last is some(link) and identical(link.earlier, @versions[at - 1].last)
  }

pub spec fn Notebook.texts(self) -> [Text] { @versions[@size].texts() }

pub fn Notebook.new() -> Notebook {
  claim result.texts().is_empty()

  Notebook {}
}

pub fn Notebook.notes(self) -> Notes {
  claim result.texts() == @texts()

  @versions[@size]
}

pub fn Notebook.rewind(edit self) {
  claim @texts().is_empty()

  @size = 0
}

pub fn Notebook.push(edit self, text: Text) {
  claim @texts() == (old self).texts() + [text]

  if @versions.get(@size + 1)?.last?.text != text {
    @versions.truncate(@size + 1)
    @versions.push(@versions[@size].followed_by(text))
  }

  @size += 1
}
