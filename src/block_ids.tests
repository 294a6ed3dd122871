// Reads an id that a test has written out.
pub fn block_id(text: Str) -> BlockId { BlockId.read(text) else panic("not an id") }
