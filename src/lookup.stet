// How a lookup gets from a name's loose key to its number.

part of symbolnames

fn Table.number_by_key(self, name: Str) -> u64? {
  claim never panics
  claim terminates
  claim every symbol in @symbols {
    if key_of(symbol.name) == key_of(name) { result == symbol.number }
  }

  claim result is none or any symbol in @symbols { key_of(symbol.name) == key_of(name) }

  loose.with_key(name, key => {
    position = @position_of(key) else return @series.find(key)
    @numbering.number_at(position)
  })
}

fn Table.position_of(self, key: Wanted) -> Int? {
  claim if result is some(position) {
    0 <= position < @names.texts.size and key_of(@names.texts[position]) == key.bytes()
  } else {
    every name in @names.texts { key_of(name) != key.bytes() }
  }

  match @by_key.find(xxh.xxh64(key.bytes()), position => @names.compare(position, key)) {
    :found(position) => position
    :between(below, above) => {
      // A proof only knows the comparisons that were made, so it has to be shown which.
      prove if below is some(i) { key_of(@names.texts[i]).less(key.bytes()) }
      prove if above is some(i) { key.bytes().less(key_of(@names.texts[i])) }
      none
    }
  }
}
