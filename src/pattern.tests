table Step | text: Str {
  down     | "jobs/"
  up       | "../"
  here     | "./"
  slash    | "/"
}

// The shell spells each tracefile as the user spelled its folder, and `normalize` then gives the
// job its name.
test "a pattern matches just the files that the shell finds by it, however the folder is spelled" (
  steps: List<Step>,
) {
  folder = steps.map(step => step.text).join("")
  pattern = Pattern.read("{folder}unit-*") else panic("valid")
  expect pattern.matches(file_paths.normalize("{folder}unit-1.info"))
  expect not pattern.matches(file_paths.normalize("{folder}web-1.info"))

  // Only a pattern with no folder matches at any depth.
  expect pattern.matches(file_paths.normalize("{folder}old/unit-1.info")) == steps.is_empty()
}
