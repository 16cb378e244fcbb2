// Files records under keys, so that each is compared with only those that it could match.

part proofs/search_keys

import fnv
import ./matching { Comparison, Profile }
import ./numbers { StandardNumber }
import ./titles { Reading }

// A hash that a record is filed under. One that collides only costs a comparison.
pub type SearchKey =
  | mutual(u64)
  // A title without its subtitle. It seeks whole titles, since two subtitles never stand in for
  // each other, and a series may have thousands.
  | main_title(u64)
  | whole_title(u64)

// The key that a match would be filed under.
pub fn SearchKey.sought(self) -> SearchKey {
  match self {
    :mutual(hash) => :mutual(hash)
    :main_title(hash) => :whole_title(hash)
    :whole_title(hash) => :main_title(hash)
  }
}

pub spec fn has_key(profile: Profile, key: SearchKey) -> Bool {
  opaque
  keys_for(profile).has(key)
}

// Each of the two is filed under a key that the other seeks.
pub spec fn find_each_other(a: Profile, b: Profile) -> Bool {
  any key: SearchKey { has_key(a, key) and has_key(b, key.sought()) }
}

// Of two records that are a likely match, each seeks one of the other's keys.
// `plain_matches_are_sought` proves that of every match but one that rests on a typo.
pub fn keys_for(profile: Profile) -> List<SearchKey> {
  claim is_keyed_by(profile, key => result.has(key))

  var keys = Set.of(number_keys(profile))
  for at, author in profile.authors {
    invariant every number in profile.numbers { keys.has(number_key(number)) }
    invariant every done in profile.authors[..at] {
      is_keyed_with(profile, done.key(), key => keys.has(key))
    }

    keys.extend(title_keys(profile.title.written, author.key(), profile.year))
    if profile.title.shortened is not none {
      keys.extend(title_keys(profile.title.bare(), author.key(), profile.year))
    }
  }

  keys.into_list()
}

// Each record that shares a number with this one is filed under one of these.
pub fn number_keys(profile: Profile) -> List<SearchKey> { profile.numbers.map(number_key) }

fn title_keys(title: Reading, author: Str, dated: i32?) -> List<SearchKey> {
  claim is_keyed_as(title, author, dated, key => result.has(key))

  var keys: List<SearchKey> = [title_key(author, title.joined)]

  // Titles that only nearly agree need the same year too.
  year = dated else return keys
  keys.push(:whole_title(dated_hash(author, title.joined, year)))
  if title.main is some(main) { keys.push(:main_title(dated_hash(author, main, year))) }
  keys + title.outlines().map(outline => SearchKey.mutual(dated_hash(author, outline, year)))
}

fn number_key(number: StandardNumber) -> SearchKey { :mutual(fnv.hash_64(number.text)) }

fn title_key(author: Str, title: Str) -> SearchKey { :mutual(title_hash(author, title)) }

fn title_hash(author: Str, title: Str) -> u64 { fnv.hash_64(title, fnv.hash_64(author)) }

fn dated_hash(author: Str, title: Str, year: i32) -> u64 {
  fnv.hash_64(u32.wrap(year).be_bytes(), title_hash(author, title))
}
