import error

// A 400 that says which of the request's fields is wrong, and why.
pub fn invalid(field: Str, take why: error.Sentence) -> error.Error {
  error.with_field(error.bad_request(why), field)
}

pub fn name_taken() -> error.Error { error.conflict("that name is in use", code: "name_taken") }
