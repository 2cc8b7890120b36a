// The old C module in legacy/, which runs in a sandbox. legacy.c answers the port.

pub data Readings { weight: u16, color: u16, blemish: u16 }

pub data BadRules { line: Size, message: Text }

pub port Legacy {
  // Returns the packed table for a rule file.
  compile(rules: Str) readonly -> List<u8> fails BadRules

  // Returns each fruit's outlet, or none if the old reader refuses the table.
  lookup(packed: [u8], fruit: [Readings]) readonly -> List<u8>?
}
