// How an input's name is shown, which is without the folder that all the inputs share.
import printf

// Its path has a final slash, or is "" if the inputs share no folder.
pub type Folder { path: Text }

// The deepest that holds all the files.
pub fn Folder.shared_by(names: [Text]) -> Folder {
  var path = names.first() else return Folder { path: "" }
  loop {
    (parent, some(_)) = path.cut_last('/') else return Folder { path: "" }
    if names.all(name => name.starts_with("{parent}/")) { return Folder { path: "{parent}/" } }
    path = copy parent
  }
}

// Its own path, for a sentence, if it has one.
pub fn Folder.shown(self) -> Text? {
  if @path.is_empty() { none } else { printf.replace_control_chars(@path) }
}

// For a cell of a table, which deals with any control characters itself.
pub fn Folder.short_name(self, name: Str) -> Text { copy name.trim_prefix(@path) }

// For a sentence.
pub fn Folder.shown_name(self, name: Str) -> Text {
  printf.replace_control_chars(@short_name(name))
}
