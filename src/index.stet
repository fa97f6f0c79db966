// A Gittins index, kept as a ratio of integers so that no comparison is ever rounded.

must not panic

// The chance of finishing for each tick of further work, which is `finishes / work`. It isn't in
// lowest terms, so compare two of them with `beats` and `ties`. The fields are private so that
// other packages can't use `==`, which would say that 1/2 isn't 2/4.
pub type Index { numerator: Int, denominator: Int } where numerator >= 0 and denominator >= 1

pub fn Index.new(finishes: Int, work: Int) -> Index {
  require finishes >= 0, work >= 1
  claim result.finishes() == finishes and result.work() == work

  Index { numerator: finishes, denominator: work }
}

pub fn Index.finishes(self) -> Int { @numerator }

pub fn Index.work(self) -> Int { @denominator }

// Returns true if this index is strictly higher than the other.
pub fn Index.beats(self, other: Index) -> Bool {
  claim result == (@finishes() * other.work() > other.finishes() * @work())
  claim never panics

  i128(@finishes()) * other.work() > i128(other.finishes()) * @work()
}

// Returns true if the two are the same ratio, as 1/2 and 2/4 are.
pub fn Index.ties(self, other: Index) -> Bool {
  claim result == (@finishes() * other.work() == other.finishes() * @work())

  not @beats(other) and not other.beats(self)
}

Index is Shown {
  fn text(self) -> Text { "{@finishes()}/{@work()}" }
}

// Tasks can always be ranked. If they could beat each other in a circle, none would be the highest.
pub proof fn indexes_are_ordered(a: Index, b: Index, c: Index) {
  claim not (a.beats(b) and b.beats(a))
  claim if a.beats(b) and b.beats(c) { a.beats(c) }
  claim if a.ties(b) and b.beats(c) { a.beats(c) }
  claim if a.beats(b) and b.ties(c) { a.beats(c) }
  claim if a.beats(c) { a.beats(b) or b.beats(c) }
}
