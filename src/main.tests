// Runs the real main on a simulated machine. Only this file can name it, so the tests in
// command_tests/, which has a file for each group of rules, start from here.
import server/scenarios { write_file }

// Each file's path and contents.
pub type Project = List<(Text, Text)>

// Runs a test's commands in a folder that starts with these files.
pub fn in_project(project: Project, scene: fn()) {
  scenarios.run(main, autostart: false, () => {
    for (path, contents) in project { write_file(path, contents) }
    scene()
  })
}
