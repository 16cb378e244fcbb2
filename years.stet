// Tells whether joining two groups would spread their years too far. Without this test, one undated
// record would join every edition of a book, and each volume of a yearbook would join the next.
// Records and groups are numbered as they are in linking.

import ./matching { Profile }

pub type Years {
  pub readonly by_group: List<Set<i32>>,
  // What was found since the last merge. Every record of one group may match every record of
  // another, and without this each of those matches would compare all of their years again.
  answers: Map<(Size, Size), Bool>,
}
  claim every (a, b), answer in @answers {
    a < @by_group.size and b < @by_group.size and answer == are_spread(@by_group[a], @by_group[b])
  }

// It has the groups that these labels give.
pub spec fn Years.fit(self, labels: [Size], profiles: [Profile?]) -> Bool {
  labels.size == profiles.size
    and @by_group.size == labels.size
    and (every record, label in labels {
      label < labels.size and if profiles[record]?.year is some(year) { @by_group[label].has(year) }
    })
    and every label, listed in @by_group {
      every year in listed {
        any record in 0..labels.size { labels[record] == label and profiles[record]?.year == year }
      }
    }
}

// Each record starts in a group of its own.
pub fn Years.new(profiles: [read Profile?]) -> Years {
  claim every labels: List<Size> {
    if labels.size == profiles.size and (every record, label in labels { label == record }) {
      result.fit(labels, profiles)
    }
  }

  by_group = profiles.map(profile => {
    if profile?.year is some(year) { Set.of([year]) } else { Set<i32>() }
  })

  Years { by_group, answers: Map() }
}

pub fn Years.would_spread(edit self, a: Size, b: Size) -> Bool {
  claim result == are_spread(@by_group[a], @by_group[b]) and identical(@by_group, old @by_group)

  if @answers.get((a, b)) is some(answer) { return answer }
  found = are_spread(@by_group[a], @by_group[b])
  @answers[(a, b)] = found
  found
}

pub fn Years.merge(edit self, kept: Size, absorbed: Size) {
  require kept != absorbed
  claim @merges(old self, kept, absorbed)

  @answers = Map()
  moved = replace(edit @by_group[absorbed], Set())
  @by_group[kept].add_all(moved)
}

// One group has taken the other's years, and the rest have what they had in `earlier`.
pub spec fn Years.merges(self, earlier: Years, kept: Size, absorbed: Size) -> Bool {
  before = earlier.by_group
  @by_group.size == before.size and absorbed < before.size and every label, listed in @by_group {
    every year: i32 {
      listed.has(year)
        == (label != absorbed
          and (before[label].has(year) or (label == kept and before[absorbed].has(year))))
    }
  }
}

// Each has a year that the other lacks, and together they span more than one year.
pub fn are_spread(a: Set<i32>, b: Set<i32>) -> Bool {
  not a.has_all(b)
    and not b.has_all(a)
    and (are_far_apart(a, b) or are_far_apart(a, a) or are_far_apart(b, b))
}

// Only three years are within one of any other, so this never looks far.
fn are_far_apart(a: Set<i32>, b: Set<i32>) -> Bool {
  a.any(x => b.any(y => (Int(x) - y).abs() > 1))
}
