// Bytes that are saved only to take up room. guesses.stet says why, and is their only user.
import server/store

const clear_at_bytes = 1 << 20

// A row's key is the size of all the padding up to its end.
pub type Padding { rows: store.Table<Int, Text> = store.Table() }

pub Padding is store.Tables

pub fn Padding.new() -> Padding { Padding {} }

fn Padding.size(self) -> Int { @rows.all().reversed().limit(1).keys().first() else 0 }

// It's a new row, since a store that's full still takes a change that adds nothing on balance.
pub fn Padding.add(edit self, bytes: Size) { @rows.insert(@size() + bytes, ".".repeat(bytes)) }

pub fn Padding.needs_clearing(self) -> Bool { @size() >= clear_at_bytes }

pub fn Padding.clear(edit self) { @rows.clear() }
