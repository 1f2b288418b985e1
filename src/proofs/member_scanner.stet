part of member_scanner

pub spec fn MemberScanner.member(self) -> Int {
  @leading * @formula.digits.radix + @digit - @formula.first_counter
}

// This member comes next, and all that's remembered is what reading it again would give.
pub spec fn MemberScanner.is_at(self, member: Int, scanner: Scanner) -> Bool {
  member == @member()
    and @alphabet == @formula.digits.alphabet
    and 0 <= @digit <= @formula.digits.radix
    and @after_prefix == scanner.after_text(Scan(), @formula.prefix)
    and @after_leading
      == scanner.after_text(@after_prefix, @formula.digits.spelling(@leading, @formula.width - 1))
    and @remembers_suffix(scanner)
}

spec fn MemberScanner.remembers_suffix(self, scanner: Scanner) -> Bool {
  every reading in @suffix_readings { scanner.is_reading_of(reading, @formula.suffix) }
}

proof fn reads_member(formula: Formula, member: Int, leading: Int, digit: Int, scanner: Scanner) {
  spec digits = formula.digits
  spec spelled = digits.spelling(leading, formula.width - 1)
  spec after_prefix = scanner.after_text(Scan(), formula.prefix)
  spec after_leading = scanner.after_text(after_prefix, spelled)

  require 0 <= leading, 0 <= digit < digits.radix
  require formula.first_counter + member == leading * digits.radix + digit

  claim scanner.after_text(Scan(), formula.name_of(member)) == scanner.after_text(
    scanner.read_char(after_leading, Char(digits.alphabet[digit])),
    formula.suffix,
  )

  last = digits.alphabet[digit]
  formulas.is_ascii(digits, leading, formula.width - 1)
  scanning.reads_on(scanner, Scan(), formula.prefix, spelled + ([last] + formula.suffix))
  scanning.reads_on(scanner, after_leading, [last], formula.suffix)
  scanning.reads_ascii(scanner, after_leading, last)
}
