// Why a line can't be read.

import ./visible { visible }

pub type Reason =
  | bad_name
  | export_prefix
  | no_value
  | misplaced_space
  | unclosed_quote
  | text_after_quote
  | too_long
  | unset_reference(Text)
  // An earlier line spoils the file, and may have set this name.
  | unknown_reference(Text)
  // The reader does something here that this package doesn't work out, such as running a command.
  | unsupported(Char)

pub Reason is Shown {
  fn text(self) -> Text {
    match self {
      :bad_name => "the line doesn't start with a valid name and ="
      :export_prefix => "an export prefix isn't allowed"
      :no_value => "the name has no = after it"
      :misplaced_space => "a space isn't allowed before the =, or in an unquoted value"
      :unclosed_quote => "a quote isn't closed"
      :text_after_quote => "there's text after the closing quote"
      :too_long => "the line is longer than the reader allows"
      :unset_reference(name) => "it refers to {visible(name)}, which isn't set"
      :unknown_reference(name) => "it refers to {visible(name)}, which an unreadable line may set"
      :unsupported(c) => "can't tell what the reader does with {visible("{c}")}"
    }
  }
}
