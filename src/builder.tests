// Builds files for tests. It follows the format as README.md gives it, and shares no code with the
// checker.
import ./schema { Schema }
import ./schema_parser

pub fn schema_of(text: Str) -> Schema {
  schema_parser.parse(text) catch e { panic("the test's schema is wrong: {e}") }
}

pub data Builder { bytes: List<u8> = concat(["OBUF", [0, 0, 0, 0]]) }

// The offset that the next object will get.
pub fn Builder.next(self) -> u32 { u32(@bytes.size) }

pub fn Builder.object(edit self, kind: u8, detail: u16, body: [u8]) -> u32 {
  at = @next()
  @bytes.put_le16(kind)
  @bytes.put_le16(detail)
  @bytes.put_le32(u32(body.size))
  @bytes.extend(body)
  at
}

pub fn Builder.string(edit self, text: [u8]) -> u32 { @object('S', 0, text) }
pub fn Builder.list(edit self, items: [u32]) -> u32 { @object('L', 0, words(items)) }

// Adds a table whose fields are all four bytes wide.
pub fn Builder.table(edit self, number: u16, fields: [u32]) -> u32 {
  @object('T', number, words(fields))
}

pub fn Builder.with_root(self, root: u32) -> List<u8> {
  var file = copy @bytes
  file.store_le32(4, root)
  file
}

pub fn words(numbers: [u32]) -> List<u8> {
  var bytes = List<u8>()
  for number in numbers { bytes.put_le32(number) }
  bytes
}

// A file with just a root, which is table number 1.
pub fn file_with_body(body: [u8]) -> List<u8> {
  var built = Builder {}
  built.with_root(built.object('T', 1, body))
}

pub const pair_schema = `table Pair = 1 { left: Pair?, right: Pair? } root Pair`

// Each Pair has the next one as both of its children, so the expanded size doubles at each level.
pub fn doubling_pairs(levels: Int) -> List<u8> {
  var built = Builder {}, below = u32(0)
  for _ in 0..levels { below = built.table(1, [below, below]) }
  built.with_root(below)
}

pub const grown_schema =
  `table File = 2 { name: string, +is_hidden: bool, +owner: string? } root File`
