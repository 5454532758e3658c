test "normalizes a path" {
  expect normalize("./a//b/../c/") == "a/c"
  expect normalize("../../a") == "../../a"
  expect normalize(`C:\ci\a.c`) == "C:/ci/a.c"
  expect normalize("/ci/build/../a.c") == "/ci/a.c"
  expect normalize(".") == ""
}
