// Why a line can't be read.

import ./visible { visible }

pub type Reason =
  | bad_name
  | export_prefix
  | no_value
  | misplaced_space
  | unclosed_quote
  | text_after_quote
  | too_long
  | unset_reference(Text)
  // An earlier line spoils the file, and may have set this name.
  | unknown_reference(Text)
  // The reader does something here that this package doesn't work out, such as running a command.
  | unsupported(Char)
  // The line assigns or refers to one of the dialect's `reserved_names`.
  | reserved_name(Text)
  // The line refers to one of the dialect's `supplied_names`, which hasn't been given a value.
  | supplied_name(Text)

// Says whether the line may well be good, but has something in it that this package can't follow.
pub fn Reason.is_unsupported(self) -> Bool {
  self is :unsupported(_) | :reserved_name(_) | :supplied_name(_)
}

pub Reason is Shown {
  fn text(self) -> Text {
    match self {
      :bad_name => "the line doesn't start with a valid name and ="
      :export_prefix => "an export prefix isn't allowed"
      :no_value => "the name has no = after it"
      :misplaced_space => "a space isn't allowed before the =, or in an unquoted value"
      :unclosed_quote => "a quote isn't closed"
      :text_after_quote => "there's text after the closing quote"
      :too_long => "the line is longer than the reader allows"
      :unset_reference(name) => "it refers to {visible(name)}, which isn't set"
      :unknown_reference(name) => "it refers to {visible(name)}, which an unreadable line may set"
      :unsupported(c) => "can't tell what the reader does with {visible("{c}")}"
      :reserved_name(name) => "{visible(name)} is the reader's own name, so using it is unsupported"
      :supplied_name(name) => "{visible(name)} is the reader's own name, so pass it as a variable"
    }
  }
}
