// Gives each file one name, however its path was spelled, and refuses names that make would
// misread.

pub table Flaw | reason: Str {
  not_a_file   | "it doesn't end with a file's name"
  goes_back_up | "it has .. after a folder, and where that leads depends on symbolic links"
  has_control  | "it has a control character"
  has_wildcard | "make would treat its *, ?, [ or \\ as part of a wildcard"
  bad_start    | "make treats a leading ~ as a home folder, and a leading -l as a library"
  bad_end      | "make misreads a name that ends with a space, & or )"
  inside_flag  | "one of its folders has a name that's kept for the flags of unfinished steps"
  is_special   | "it's the name of a special target"
  is_device    | "it's a device, which cleaning would remove"
  not_a_goal   | "make passes over a leading . or a % when it chooses its default target"
}

// These are make's own, apart from .FORCE, which the written file declares.
pub const special_targets: List<Text> = [
  ".DEFAULT", ".DELETE_ON_ERROR", ".EXPORT_ALL_VARIABLES", ".FORCE", ".IGNORE",
  ".INTERMEDIATE", ".LOW_RESOLUTION_TIME", ".NOTINTERMEDIATE", ".NOTPARALLEL", ".ONESHELL",
  ".PHONY", ".POSIX", ".PRECIOUS", ".SECONDARY", ".SECONDEXPANSION", ".SILENT", ".SUFFIXES",
  ".WAIT",
]

// What the name of a flag ends with. No path that a step may use does, and nor do its folders.
pub const flag_suffix = ".unfinished&"
const flag_folder = "{flag_suffix}/"

const wildcards = ascii_set("*?[\\")

// Returns the path without its "." parts and repeated slashes.
pub fn canonical(path: Str) -> Text fails Flaw {
  claim if succeeds { is_clear_of_flags(result) }

  if path.split('/').last() is some("" | "." | "..") { fail :not_a_file }

  var name = if path.starts_with("/") { "/" } else { "" }
  var may_go_up = name.is_empty()
  for part in path.split('/') {
    if part is "" | "." { continue }
    if part != ".." { may_go_up = false } else if not may_go_up { fail :goes_back_up }
    if not name.is_empty() and name != "/" { name.push('/') }
    name.add(part)
  }

  if flaw_for_make(name) is some(flaw) { fail flaw }
  if name.contains(flag_folder) { fail :inside_flag }
  proof no_flag_in(name)
  name
}

// Whether neither the file nor any of its folders could be a flag.
pub spec fn is_clear_of_flags(name: Text) -> Bool {
  every flag: Text {
    if flag.ends_with(flag_suffix) { name != flag and not is_inside(name, flag) }
  }
}

proof fn no_flag_in(name: Text) {
  require name.bytes.last() is not some('&'), not name.contains(flag_folder)
  claim is_clear_of_flags(name)

  prove every flag: Text {
    if flag.ends_with(flag_suffix) and is_inside(name, flag) {
      name.bytes[flag.size - flag_suffix.size..flag.size + 1] == flag_folder.bytes
        and appears_at(name.bytes, flag_folder.bytes, flag.size - flag_suffix.size)
    }
  }
}

pub spec fn is_refused(path: Str, flaw: Flaw) -> Bool {
  canonical(path) fails found and found == flaw
}

// Make has no way to escape these that works both before and after the file exists.
fn flaw_for_make(name: Str) -> Flaw? {
  if name.bytes.any(byte => byte < ' ') { return :has_control }
  if name.find_in(wildcards) is not none { return :has_wildcard }
  if name.starts_with("~") or name.starts_with("-l") { return :bad_start }
  if name.bytes.last() is some(' ' | '&' | ')') { return :bad_end }
  if special_targets.any(special => special == name) { return :is_special }
  none
}

// /dev/shm is an ordinary folder, which builds use for its speed.
pub fn is_device(name: Str) -> Bool {
  name.starts_with("/dev/") and not name.starts_with("/dev/shm/")
}

pub fn file_name(path: Str) -> Str { path.cut_last('/').1 else path }

pub spec fn is_inside(name: Str, folder: Str) -> Bool {
  folder.size < name.size
    and name.bytes[..folder.size] == folder.bytes
    and name.bytes[folder.size] == '/'
}

// The folders in a canonical path, innermost first. It leaves out / and .., which always exist.
pub fn folders(name: Str) -> List<Str> {
  claim every folder in result { is_inside(name, folder) }

  var found = List<Str>(), rest = name
  while rest.cut_last('/') is (folder, some(_)) {
    decreases rest.size
    invariant rest.size <= name.size and name.bytes[..rest.size] == rest.bytes

    if folder is "" | ".." or folder.ends_with("/..") { break }
    found.push(folder)
    rest = folder
  }

  found
}
