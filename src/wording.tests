// The cautions that tests expect. They're typed out here, so that a slip in the program's own copy
// fails a test.

pub const height_warning =
  " WARNING: The record shows a rising trend, so the real risk may be higher."

pub const brief_warning =
  " WARNING: The record shows a rising trend, so the assumption behind this answer is in doubt."

pub const untested_note = " Note: The record couldn't be tested for a rising trend."
