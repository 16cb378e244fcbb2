// Why two records that match are found by their keys.

part of search_keys

// The keys are at least those of its numbers, and those of its title's readings with each author.
pub spec fn is_keyed_by(profile: Profile, is_key: fn(SearchKey) -> Bool) -> Bool {
  (every number in profile.numbers { is_key(number_key(number)) })
    and every author in profile.authors { is_keyed_with(profile, author.key(), is_key) }
}

spec fn is_keyed_with(profile: Profile, author: Str, is_key: fn(SearchKey) -> Bool) -> Bool {
  is_keyed_as(profile.title.written, author, profile.year, is_key)
    and is_keyed_as(profile.title.bare(), author, profile.year, is_key)
}

spec fn is_keyed_as(
  title: Reading,
  author: Str,
  dated: i32?,
  is_key: fn(SearchKey) -> Bool,
) -> Bool {
  is_key(title_key(author, title.joined))
    and if dated is some(year) {
      is_key(:whole_title(dated_hash(author, title.joined, year)))
        and if title.main is some(main) { is_key(:main_title(dated_hash(author, main, year))) }
    }
}

pub spec fn has_plain_keys(profile: Profile) -> Bool {
  opaque
  is_keyed_by(profile, key => has_key(profile, key))
}

pub proof fn shared_numbers_are_sought(profile: Profile, keys: List<SearchKey>) {
  require number_keys(profile) == keys
  claim every other: Profile {
    if has_plain_keys(other) and matching.share_a_number(profile, other) {
      any key in keys { has_key(other, key) }
    }
  }
}

pub spec fn one_lacks_subtitle(a: Reading, b: Reading) -> Bool {
  a.main == b.joined or b.main == a.joined
}

// Where two records agree, they have in common what the keys are made from. The proofs below
// can do without this, but it says why they hold, and what the keys need of `matching.compare`.
pub proof fn agreement_is_in_the_keys(a: Profile, b: Profile, comparison: Comparison) {
  require matching.compare(a, b) == comparison
  claim if comparison.numbers is :shared {
    any number in a.numbers { b.numbers.has(number) }
  }

  claim if comparison.title is :same {
    a.title.written.joined == b.title.written.joined
      or a.title.bare().joined == b.title.bare().joined
  }

  claim if comparison.title is :subtitle_omitted {
    one_lacks_subtitle(a.title.written, b.title.written)
      or one_lacks_subtitle(a.title.bare(), b.title.bare())
  }

  claim if comparison.year is :same { a.year is not none and a.year == b.year }
  claim if comparison.authors is :shared {
    any ours in a.authors {
      any theirs in b.authors { ours.key() == theirs.key() }
    }
  }
}

pub proof fn plain_matches_are_sought(a: Profile, b: Profile, comparison: Comparison) {
  require has_plain_keys(a) and has_plain_keys(b)
  require matching.compare(a, b) == comparison and comparison.is_likely()
  require comparison.numbers is :shared or comparison.title is not :typo
  claim find_each_other(a, b)

  agreement_is_in_the_keys(a, b, comparison)
}

pub proof fn one_book_is_sought(a: Profile, b: Profile, comparison: Comparison) {
  require matching.compares_as(a, b, comparison)
  claim if comparison.describes_one_book() and has_plain_keys(a) and has_plain_keys(b) {
    matching.is_match(a, b, comparison) and find_each_other(a, b)
  }

  agreement_is_in_the_keys(a, b, comparison)
}
