// The ways that a command can fail, apart from an `io.Error`.

// The user asked for something that can't be done. Nothing has changed.
pub data Refused { message: Text }

// One of the store's files doesn't hold what was written to it.
pub data Damaged { file: Text }

pub fn Damaged.message(self) -> Text { "\"{@file}\" is damaged" }

// Some of the store's files are damaged, or can't be read or written. There's a message for each.
pub data Unsound { messages: List<Text> }
