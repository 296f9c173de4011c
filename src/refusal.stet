// Why bytes couldn't be opened.

pub type OpenError = not_a_map | wrong_size | damaged

OpenError is Shown {
  fn text(self) -> Text {
    match self {
      :not_a_map => "the bytes don't begin with a shadow map's header"
      :wrong_size => "the shadow map is cut short, or has other bytes after it"
      :damaged => "the shadow map's tree is damaged"
    }
  }
}
