// What people call a model, a joint, a cell or anything else. Names are compared exactly.
pub type Name = Text
  where 1 <= it.char_count() <= 100,
    not it.is_blank(), "can't be blank",
    not it.bytes.any(byte => byte < ' '), "can't have a control character"

// Why someone made a decision. It's like a name, but may be longer.
pub type Reason = Text
  where 1 <= it.char_count() <= 500,
    not it.is_blank(), "can't be blank",
    not it.bytes.any(byte => byte < ' '), "can't have a control character"
