// Writes long lists of settings. This isn't a .tests file, so that test/'s scripts can use it too.

pub type Settings = List<(Text, Text)>

// They're named --{prefix}0, --{prefix}1 and so on.
pub fn numbered(prefix: Str, count: Int, text: fn(Int) -> Text) -> Settings {
  List.filled_by(count, i => ("--{prefix}{i}", text(i)))
}

// They're numbered from 0 to `last`. After the first, each is `step`, in which # is a reference to
// the one before.
pub fn chain(prefix: Str, last: Int, first: Str, step: Str) -> Settings {
  numbered(prefix, last + 1, i => {
    if i == 0 { first } else { step.replace("#", "var(--{prefix}{i - 1})") }
  })
}
