// Tells whether joining two groups would bring together records that are plainly two books.
// Records and groups are numbered as they are in linking.

import ./matching { Profile }
import ./ordering { lower_first }

pub type Books {
  // None stands for a record that isn't loaded.
  pub readonly profiles: [read Profile?],
  // For each group, its records that have an ISBN. No others can be plainly two books.
  pub readonly with_isbn: List<List<Size>>,
  // The pairs of groups that were found to have two books. Every record of one may match every
  // record of the other, and without this each of those matches would compare them all again.
  with_two_books: Set<(Size, Size)>,
}
  claim every (a, b) in @with_two_books { have_two_books(a, b, @with_isbn, @profiles) }

pub spec fn have_two_books(a: Size, b: Size, lists: [List<Size>], profiles: [Profile?]) -> Bool {
  a < lists.size and b < lists.size and any ours in lists[a] {
    any theirs in lists[b] { are_two_books(ours, theirs, profiles) }
  }
}

// It has the groups that these labels give.
pub spec fn Books.fit(self, labels: [Size]) -> Bool {
  labels.size == @profiles.size
    and @with_isbn.size == labels.size
    and every record, label in labels {
      label < labels.size
        and (every listed in @with_isbn[label] { labels.get(listed) == label })
        and if @profiles[record] is some(profile) and profile.has_isbn() {
          @with_isbn[label].has(record)
        }
    }
}

// Each record starts in a group of its own.
pub fn Books.new(profiles: [read Profile?]) -> Books {
  claim identical(result.profiles, profiles)
  claim every labels: List<Size> {
    if labels.size == profiles.size and (every record, label in labels { label == record }) {
      result.fit(labels)
    }
  }

  with_isbn = List.filled_by(profiles.size, at => {
    if profiles[at] is some(profile) and profile.has_isbn() { [at] } else { List<Size>() }
  })

  Books { profiles, with_isbn, with_two_books: Set() }
}

pub fn Books.would_join_two_books(edit self, a: Size, b: Size) -> Bool {
  claim result == have_two_books(a, b, @with_isbn, @profiles)
  claim identical(@with_isbn, old @with_isbn) and identical(@profiles, old @profiles)

  if @with_two_books.has((a, b)) { return true }
  found = @with_isbn[a].any(
    ours => @with_isbn[b].any(theirs => detect_two_books(ours, theirs, @profiles))
  )
  if found { @with_two_books.add((a, b)) }
  found
}

// A group only grows, so two books that were found are still there.
pub fn Books.merge(edit self, kept: Size, absorbed: Size) {
  claim identical(@profiles, old @profiles) and @with_isbn.size == old @with_isbn.size
  claim every label, listed in old @with_isbn {
    @with_isbn[label] == if label == kept { listed + (old @with_isbn)[absorbed] } else { listed }
  }

  @with_isbn[kept].extend(@with_isbn[absorbed])
}

// The lower number goes first, as it does in a match.
pub spec fn are_two_books(a: Int, b: Int, profiles: [Profile?]) -> Bool {
  profiles.get(min(a, b)) is some(some(first))
    and profiles.get(max(a, b)) is some(some(second))
    and matching.are_two_books(first, second)
}

fn detect_two_books(a: Size, b: Size, profiles: [read Profile?]) -> Bool {
  claim result == are_two_books(a, b, profiles)

  (lower, higher) = lower_first(a, b)
  profiles[lower] is some(first)
    and profiles[higher] is some(second)
    and matching.detect_two_books(first, second)
}
