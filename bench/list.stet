// Reads symbols from a file. Each line is a hexadecimal number, a semicolon and a name.

import io
import symbolnames { Symbol }

pub data BadLine { line: Text }

fn parse(line: Str) -> Symbol? {
  (number, name) = line.cut(';')
  Symbol { number: try number.bytes.parse_digits_u64(16), name: try name }
}

pub fn read(path: Path) -> List<Symbol> {
  io.read_text(path).lines().map(line => parse(line) else fail BadLine { line })
}
