// Scans the names that a formula gives, one after another, without spelling them out. The prefix is
// read once, and the rest of a name is mostly known from the names before it.

part proofs/member_scanner

import ./formulas { Counter, Formula }
import ./query { Fit }
import ./scanner as scanning { Reading, Scan, Scanner }

pub type MemberScanner {
  pub readonly formula: Formula,
  after_prefix: Scan,

  // The formula has this too, but it's slower to look up there for each member.
  alphabet: [u8],

  // The next counter is `leading` and then `digit`. The leading digits are only read when they
  // change, so `digit` reaches the radix before it's carried.
  leading: Counter,
  digit: Int,
  after_leading: Scan,

  // The digits 0 to 9 never leave the same scan as a to f, so each kind has a reading of its own.
  suffix_readings: [Reading; 2],
}

pub inline fn MemberScanner.new(formula: Formula, scanner: Scanner) -> MemberScanner {
  claim never panics
  claim terminates
  claim identical(result.formula, formula) and result.is_at(0, scanner)

  (radix, alphabet) = (formula.digits.radix, formula.digits.alphabet.bytes)
  (leading, digit) = (formula.first_counter / radix, formula.first_counter % radix)
  after_prefix = scanner.read(Scan(), formula.prefix)
  after_leading = read_leading(after_prefix, formula, leading, scanner)

  // Both readings start as the first member's, which has to be made anyway.
  first = scanner.reading(scanner.read_char(after_leading, Char(alphabet[digit])), formula.suffix)
  MemberScanner {
    formula,
    after_prefix,
    alphabet,
    leading,
    digit,
    after_leading,
    suffix_readings: [first, first],
  }
}

// Returns how well the next member's name matches.
pub inline fn MemberScanner.next_fit(edit self, scanner: Scanner) -> Fit {
  spec member = old @member()

  proved require @is_at(@member(), scanner) and @formula.first_counter + @member() < 1 << 60
  claim never panics
  claim terminates
  claim identical(@formula, old @formula) and @is_at(member + 1, scanner)
  claim result == scanner.fit_of(@formula.name_of(member))

  digit = @next_digit(scanner)
  proof reads_member(@formula, member, @leading, digit, scanner)
  after_counter = scanner.read_char(@after_leading, Char(@alphabet[digit]))
  scanner.fit(@read_suffix(after_counter, digit, scanner))
}

// Steps the counter, and returns the last digit of the member that it has passed.
inline fn MemberScanner.next_digit(edit self, scanner: Scanner) -> Int {
  if @digit == @alphabet.size {
    @leading += 1
    @digit = 0
    @after_leading = read_leading(@after_prefix, @formula, @leading, scanner)
  }

  @digit += 1
  @digit - 1
}

// Reads all but the last of a counter's digits.
inline fn read_leading(
  after_prefix: Scan,
  formula: Formula,
  leading: Counter,
  scanner: Scanner,
) -> Scan {
  width = formula.width - 1
  digits = formula.digits.spell(leading, width)
  var scan = after_prefix
  proof formulas.is_ascii(formula.digits, leading, width)
  for at, byte in digits[..width] {
    invariant scan == scanner.after_text(after_prefix, digits[..at])

    proof {
      scanning.reads_on(scanner, after_prefix, digits[..at], [byte])
      scanning.reads_ascii(scanner, scan, byte)
    }

    scan = scanner.read_char(scan, Char(byte))
  }

  scan
}

// The suffix is read again only when a counter leaves a different scan than the one before. That's
// seldom, since the counters that a term fits are next to each other.
inline fn MemberScanner.read_suffix(edit self, scan: Scan, digit: Int, scanner: Scanner) -> Scan {
  proved require @remembers_suffix(scanner)
  claim never panics
  claim terminates
  claim result == scanner.after_text(scan, @formula.suffix) and @remembers_suffix(scanner)

  proof scanning.reads_nothing(scanner, scan)
  if @formula.suffix.is_empty() { return scan }
  scanner.read_again(scan, edit @suffix_readings, Int(digit >= 10), () => @formula.suffix)
}
