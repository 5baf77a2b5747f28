// Cuts paths up, and puts them in one form. After the listing is read, every path is a plain one.

pub fn folder_and_name(path: Str) -> (Str, Str) {
  slash = path.bytes.find_last_where(c => c is '/' | '\\') else return ("", path)
  (path[..slash], path[slash + 1..])
}

// The folder itself counts, as it does in `enclosing_folders`.
pub fn is_under(path: Str, folder: Str) -> Bool {
  path.strip_prefix(folder) is some(rest) and (rest.is_empty() or rest[0] == '/')
}

// For "a/b", that's "a" and "a/b".
pub fn enclosing_folders(folder: Str) -> List<Text> {
  parts = folder.split('/').list()
  List.filled_by(parts.size, at => parts[..at + 1].join("/"))
}

// It has forward slashes, and no part that's empty or ".".
pub fn plain_path(path: Str) -> Text {
  slashed = path.replace("\\", "/")
  slashed.split('/').list().filter(part => part != "" and part != ".").join("/")
}

// A link's target counts from the link's own folder, unless it begins with a slash.
pub fn followed(link: Str, target: Str) -> Text {
  whole = plain_path(if target.starts_with("/") { target } else { "{link}/../{target}" })
  var parts = List<Text>()
  for part in whole.split('/') {
    if part == ".." { _ = parts.pop() } else { parts.push(part) }
  }

  parts.join("/")
}
