import ./samples { record_of }

fn reached(record: Record) -> List<Point> {
  record.hits.filter(hit => hit.is_reached).map(hit => hit.point)
}

test "reads every part of a record" {
  tracefile = """
    TN:unit
    SF:/ci/a.c
    VER:7
    FN:1,3,main
    FNDA:2,main
    FNF:1
    BRDA:2,0,0,-
    BRDA:2,e0,f(a, b),4
    DA:2,0,c2lnbg
    LH:0
    end_of_record
    """
  expect parse(tracefile) == [
    Record {
      path: "/ci/a.c",
      suite: "unit",
      versions: ["7"],
      hits: [
        Hit { point: :function(1), is_reached: false },
        Hit { point: :function(1), is_reached: true },
        Hit { point: :branch(Branch { line: 2, name: "0,0" }), is_reached: false },
        Hit { point: :branch(Branch { line: 2, name: "e0,f(a, b)" }), is_reached: true },
        Hit { point: :line(2), is_reached: false },
      ],
      functions: [Function { first_line: 1, last_line: 3, name: "main" }],
      checksums: [Checksum { line: 2, md5: "c2lnbg" }],
      start: 8,
      end: tracefile.size - "end_of_record".size,
    },
  ]
}

test "a suite's name lasts until the next TN line" {
  record = "SF:a\r\nend_of_record\r\n"
  records = parse("\u{feff}TN:unit\r\n{record}\r\n# a comment\r\n{record}TN:\r\n{record}")
  expect records.map(each => each.suite) == ["unit", "unit", none]
}

test "only a count above zero is a hit, however it's written" {
  record = record_of("DA:1,99999999999999999999999 DA:2,1e+06 DA:3,-5 DA:4,0 DA:5,0.0")
  expect reached(record) == [:line(1), :line(2)]
}

test "functions that share a name are counted in the order they were declared" {
  record = record_of("FN:1,new FN:5,new FN:9,new FNDA:0,new FNDA:3,new FNDA:0,new")
  expect reached(record) == [:function(5)]
}

test "reads the function lines of lcov 2.2" {
  lines = "FNL:0,4,9\nFNA:0,0,f<int, int>\nFNA:0,1,f<char, int>\nFNL:1,12\nFNA:1,0,g"
  record = parse("SF:a.c\n{lines}\nend_of_record\n")[0]
  expect reached(record) == [:function(4)]
  expect record.functions.map(function => (function.name, function.last_line))
    == [("f<int, int>", 9), ("f<char, int>", 9), ("g", none)]
}

test "line 0 is dropped" {
  expect record_of("FN:0,init FNDA:1,init BRDA:0,0,0,1 DA:0,1,abc")
    == Record { path: "a.c", end: 53 }
}

test "a damaged tracefile is refused, with the line at fault" {
  expect parse("<?xml?>") fails Malformed { line_number: 1, problem: :not_lcov }
  expect parse("mode: set") fails Malformed { line_number: 1, problem: :not_lcov }
  expect parse("TN:\nDA:1,1") fails Malformed { line_number: 2, problem: :outside_record }
  expect parse("end_of_record") fails Malformed { line_number: 1, problem: :outside_record }
  expect parse("SF:") fails Malformed { line_number: 1, problem: :no_path }
  expect parse("SF:a\nDA:1,1") fails Malformed { line_number: 2, problem: :unfinished }
  expect parse("SF:a\nSF:b") fails Malformed { line_number: 2, problem: :unfinished }
}

test "a damaged entry is refused" {
  expect record_of(
    each("DA:1", "DA:-1,1", "DA:1,x", "DA:1,nan", "DA:99999999999999999999,1")
  ) fails Malformed { line_number: 2, problem: :bad_line }
  expect record_of(each("BRDA:1,0,1", "BRDA:x,0,0,1", "BRDA:1,1", "BRDA:1,0,0,x")) fails Malformed {
    problem: :bad_branch,
    ..,
  }

  expect record_of("FN:main") fails Malformed { problem: :bad_function, .. }
  expect record_of(each("FNL:0,1,x", "FNL:0", "FNL:0,x")) fails Malformed {
    problem: :bad_function,
    ..,
  }

  expect record_of(
    "FN:1,f FNL:0,1 {each("FNDA:x,f", "FNDA:1", "FNA:x", "FNA:0,1", "FNA:0,x,f")}"
  ) fails Malformed { problem: :bad_calls, .. }
  expect record_of("FNDA:1,f") fails Malformed { problem: :unknown_function, .. }
  expect record_of("FNA:0,1,f") fails Malformed { problem: :unknown_function, .. }
}
