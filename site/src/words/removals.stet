// What a change to the whole notebook would remove, for the question that's asked first.
import ../rules/notebook { Notebook }

pub fn warning(before: Notebook, after: Notebook) -> Text {
  removed = before.trees.values().filter(was => {
    not after.trees.any(
      (_, now) => now.profile.name == was.profile.name and now.seasons == was.seasons
    )
  })

  var sentences = List<Text>()
  if not removed.is_empty() {
    names = removed.map(it => copy it.profile.name).join(", ")
    sentences.push("This removes {names}, with anything that you've entered there.")
  }

  if after.protocol != before.protocol {
    sentences.push("You'll lose the team's rules as they're set now.")
  }

  sentences.join(" ")
}
