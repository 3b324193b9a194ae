import ./columns { Column }

const a_and_b = Format { columns: [Column { name: "a" }, Column { name: "b" }], reserved: ["sum"] }

fn mistakes_in(bytes: [u8]) -> List<Text> {
  _ = parse(bytes, a_and_b) catch e { return e.list.map(m => "{m.line}: {m.message}") }
  []
}

test "a spreadsheet's export is read, whatever the order and case of its columns" {
  text = "\u{feff}Note, B ,A,\r\n,,,\r\n\" two\nlines\", 2\u{a0},1,\r\n\r\n,4,3,"
  expect parse(text, a_and_b) == Sheet {
    copied_headings: ["Note"],
    rows: [
      Row { line: 3, cells: ["1", "2"], copied_cells: [" two\nlines"] },
      Row { line: 6, cells: ["3", "4"], copied_cells: [""] },
    ],
  }
}

test "an optional column isn't copied, and is blank if it's missing" {
  format = Format {
    columns: [
      Column { name: "a" },
      Column { name: "b", is_optional: true },
      Column { name: "c", is_optional: true },
    ],
  }

  expect parse(" C ,note,a\n 3 , x ,1\n", format) == Sheet {
    copied_headings: ["note"],
    rows: [Row { line: 2, cells: ["1", "", "3"], copied_cells: [" x "] }],
  }

  expect parse("b\n", format) fails Mistakes { list: [_] }
}

test "a column that's both read and copied keeps its place and its spaces in the copy" {
  format = Format { columns: [Column { name: "a", is_also_copied: true }] }
  expect parse("x, A ,y\n1, 2 ,3\n", format) == Sheet {
    copied_headings: ["x", " A ", "y"],
    rows: [Row { line: 2, cells: ["2"], copied_cells: ["1", " 2 ", "3"] }],
  }

  expect format.columns_with_no_effect(["x", " A ", "y"]) == ["x", "y"]
}

test "each mistake in the header is named" {
  expect mistakes_in("a,A,Sum\n") == [
    `1: two columns are called "a"`,
    `1: rename the column "sum", since the output has its own`,
    `1: there's no column called "b"`,
  ]
  expect mistakes_in(each("", "\n,,\n")) == ["1: the file has no header row"]
}

test "no cell is lost or made up" {
  expect mistakes_in("a,b,\n1\n1,2,3\n1,2,,4\n") == [
    "2: the row has 1 cell, but the header has 3",
    `3: "3" is in a column that has no name`,
    "4: the row has 4 cells, but the header has 3",
  ]
}

test "a file that isn't CSV in UTF-8 is refused at the line where it goes wrong" {
  expect mistakes_in("a,b\n1,\"2\n") == ["2: a quote isn't closed"]
  expect mistakes_in(concat(["a,b\nCaf", [0xe9], ",2\n"]))
    == [`2: the text isn't UTF-8; save the file as "CSV UTF-8"`]
}
