// What was officially declared for one station. It's no evidence of what was posted there, so it's
// kept apart from the reports.
import server/store
import ./names { Name }
import ./rejection { Rejection }
import ./tally { Tally }

const max_versions = 32

// `checker` first sent this version. With no tally, it says that nothing is declared after all.
pub data Declaration { checker: Name, tally: Tally? }

// Versions are never removed, and a version's number is its position, counting from 1.
pub type History { pub readonly versions: List<Declaration> = [] }

pub History is store.Row

pub fn History.new() -> History { History {} }

// The figures that are declared now, if any are.
pub fn History.declared(self) -> Tally? { (try @versions.last()).tally }

// Adds the next version. Returns false if this one is already on file with the same figures.
pub fn History.add(edit self, version: Int, declaration: Declaration) -> Bool {
  spec earlier = old @versions
  spec is_repeat = earlier.get(version - 1) is some(filed) and filed.tally == declaration.tally
  spec is_next = version == earlier.size + 1

  // The limit is NOTES.md's, so a slip in the constant shows.
  claim if is_repeat {
    succeeds and not result
  } else if not is_next {
    fails :wrong_version
  } else if version > 32 {
    fails :too_many_versions
  } else {
    succeeds and result
  }

  claim if succeeds and result {
    @versions == earlier + [declaration]
  } else {
    @versions == earlier
  }

  if 1 <= version <= @versions.size and @versions[version - 1].tally == declaration.tally {
    return false
  }

  if version != @versions.size + 1 { fail Rejection.wrong_version }
  if version > max_versions { fail Rejection.too_many_versions }
  @versions.push(declaration)
  true
}
