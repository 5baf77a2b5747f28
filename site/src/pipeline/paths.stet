// Cuts paths into their folders and names.

pub fn folder_and_name(path: Str) -> (Str, Str) {
  if path.cut_last('/') is (parent, some(child)) { (parent, child) } else { ("", path) }
}

// The folder itself counts, as it does in `enclosing_folders`.
pub fn is_under(path: Str, folder: Str) -> Bool {
  path.strip_prefix(folder) is some(rest) and (rest.is_empty() or rest[0] == '/')
}

// For "a/b", that's "a" and "a/b".
pub fn enclosing_folders(folder: Str) -> List<Text> {
  parts = folder.split('/').list()
  List.filled_by(parts.size, at => parts[..at + 1].join("/"))
}
