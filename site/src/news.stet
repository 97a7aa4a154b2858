// Says what a change has cleared, or opened again.
import ./wording { files_and_components }
import ./rules/clearance { ComponentReport }

pub fn consequences(before: [ComponentReport], after: [ComponentReport]) -> List<Text> {
  var sentences = List<Text>()
  if gains(before, after) is some(parts) { sentences.push("That clears {parts}.") }
  if gains(after, before) is some(parts) { sentences.push("That reopens {parts}.") }
  sentences
}

// What's open in `from` and cleared in `to`.
fn gains(from: [ComponentReport], to: [ComponentReport]) -> Text? {
  open_paths = Set.of(
    from.flat_map(it => it.files.filter(file => file.status != :cleared).map(file => file.path))
  )
  files =
    to.sum(it => it.files.count(file => file.status == :cleared and open_paths.has(file.path)))
  open_names = Set.of(from.filter(it => it.status != :cleared).map(it => it.name))
  components = to.filter(it => it.status == :cleared and open_names.has(it.name))
  if files == 0 and components.is_empty() { return none }
  files_and_components(files, components.map(it => it.name))
}
