// Cuts paths into their folders and names.

pub fn folder_and_name(path: Str) -> (Str, Str) {
  if path.cut_last('/') is (parent, some(child)) { (parent, child) } else { ("", path) }
}
