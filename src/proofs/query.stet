part of query

pub spec fn last_kind(name: [Char]) -> Kind {
  if name.size == 0 { :space_or_hyphen } else { kind_of(name[name.size - 1]) }
}

pub proof fn kind_is_right(first: Char, second: Char) {
  claim kind_of(first).is_in_word() == is_word_char(first)
  claim (kind_of(first) is :space_or_hyphen) == (first is ' ' | '-')
  claim (kind_of(first) is :small and kind_of(second) is :capital)
    == matching.is_small_then_capital(first, second)
}

pub proof fn kinds_show_words(name: [Char], at: Int) {
  spec previous = last_kind(name[..at])
  spec kind = kind_of(name[at])

  require 0 <= at < name.size

  claim starts_word(name, at) == (kind.is_in_word() and not are_joined(previous, kind))
  claim ends_word(name, at) == (previous.is_in_word() and not are_joined(previous, kind))
}

proof fn terms_are_not_empty(query: [Char]) {
  claim every term in terms_of(query) { term.size > 0 }

  runs = query.split_where(char => not is_word_char(char))
  matching.spaces_and_hyphens_are_between_words()
  prove every run in runs {
    if run.size > 0 { loosely(run).size > 0 }
  } by {
    prove is_word_char(run[0])
    matching.loosely_grows(run, 0, 0)
    matching.loosely_splits(run, 0, 1, run.size)
  }
}

spec fn is_whole_from(term: [Char], name: [Char], start: Int) -> Bool {
  0 <= start and any end in start + 1..=name.size {
    ends_word(name, end) and term == loosely(name[start..end])
  }
}

proof fn whole_from_fits(term: [Char], name: [Char], start: Int) {
  require 0 <= start < name.size
  claim if is_whole_from(term, name, start) { term.is_prefix_of(loosely(name[start..])) }
}

// A word never ends with a space or a hyphen, so a term can only end one at its last character.
proof fn ends_only_there(term: [Char], name: [Char], start: Int, end: Int) {
  require 0 <= start < end <= name.size, term == loosely(name[start..end])
  require name[end - 1] is not ' ' | '-'
  claim is_whole_from(term, name, start) == ends_word(name, end)
  claim if starts_word(name, start) { matching.reaches(term, name, end) }
}

pub proof fn fit_by_terms(query: Query, name: [Char]) {
  claim matching.matches_whole(query.typed, name)
    == (query.terms.size > 0 and every term in query.terms { fits_whole(term, name) })
  claim matching.matches(query.typed, name)
    == ((query.terms.size > 0 and every term in query.terms { fits(term, name) })
      or query.key.is_prefix_of(loosely(name)))
}
