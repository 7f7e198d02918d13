// What a component's name says about it, when that name is a path.

const packages_folder = "node_modules/"

// `path` is the start of a file's path, as far as the package's name.
pub data Package { path: Str, name: Str }

// The package that a path names, or leads into.
pub fn package_of(path: Str) -> Package? {
  start = try after_last_packages_folder(path)
  (first, rest) = path[start..].cut('/')
  if first.is_empty() { return none }

  end = if first.starts_with("@") and rest is some(scoped) {
    start + first.size + 1 + scoped.cut('/').0.size
  } else {
    start + first.size
  }

  Package { path: path[..end], name: path[start..end] }
}

pub fn is_package(name: Str) -> Bool { package_of(name) is not none }

// A colon ends one of esbuild's namespaces, as in "(disabled):node_modules/qs/util.js".
fn after_last_packages_folder(path: Str) -> Size? {
  var found: Size? = none, at: Size = 0
  while path[at..].find_bytes(packages_folder) is some(offset) {
    start = at + offset
    at = start + packages_folder.size
    if start == 0 or path[start - 1] is '/' | ':' { found = at }
  }

  found
}

// The part of a name that's likely to outlast a move. A name with no slash isn't a path.
pub fn base_name(name: Str) -> Str {
  (folder, some(file)) = without_end_slashes(name).cut_last('/') else {
    return if name.has('/') { without_extension(without_end_slashes(name)) } else { name }
  }

  base = without_extension(file)
  if base == "index" { folder.cut_last('/').1 else folder } else { base }
}

// A name's whole last part, with its extension.
pub fn file_name(name: Str) -> Str {
  path = without_end_slashes(name)
  path.cut_last('/').1 else path
}

fn without_extension(file: Str) -> Str {
  base = file.cut_last('.').0
  if base.is_empty() { file } else { base }
}

pub fn without_end_slashes(path: Str) -> Str {
  rest = path.strip_prefix("/") else path
  rest.strip_suffix("/") else rest
}
