// How a large test fails. Its `main` passes the failure on, which logs it and exits with 1.

pub data Wrong { what: Text }

Wrong is Shown {
  fn text(self) -> Text { @what }
}

pub fn insist(is_right: Bool, what: Str) {
  if not is_right { fail Wrong { what } }
}
