// Reads any CSV file as a header and then one row on each line. It knows nothing of what they hold.
part of input

// Passes each row of a CSV file to `handle`, and adds the line's number to its failure.
fn for_each_row<Row: csv.Csv + Owned>(text: Str, handle: fn(Row) fails Invalid) {
  var reader = csv.named_line_reader_with(csv.Options {
    header_rules: csv.HeaderRules { duplicate_names: :first },
    max_row_bytes: system.no_limit,
  })

  body = text.trim_prefix("\u{feff}")
  var rest = body
  _ = read_line(edit reader, edit rest)  // This is the header.
  check_header(reader.names, needed: csv.column_names<Row>())

  spec row_count = filled_lines(rest)
  while read_line(edit reader, edit rest) {
    invariant csv.LineReader.decode<Row>.calls.size + filled_lines(rest) == row_count
    invariant is_parsed_up_to(body, rest)

    row = reader.decode<Row>() catch e { fail Invalid { message: "{e}" } }
    handle(row) catch e {
      fail Invalid { message: "{e.message}, on line {reader.line}" }
    }
  }
}

// Each needed column has to be there just once, even in a file with no rows, or an empty file would
// pass for one. The other columns may have any names.
fn check_header(names: [Text], needed: [Text]) {
  for column in needed {
    count = names.count(name => name == column)
    if count == 0 {
      fail Invalid { message: "the header has no column named {column}" }
    }

    if count > 1 {
      fail Invalid { message: "the header has more than one column named {column}" }
    }
  }
}

// Reads the next line of `rest` that isn't blank, or returns false if there's none. It has to be a
// whole row. CSV lets a quoted cell span lines, but then two stray quotes would swallow rows.
fn read_line(edit reader: csv.LineReader, edit rest: Str) -> Bool {
  claim if succeeds { filled_lines(rest) == filled_lines(old rest) - Int(result) }
  claim if succeeds { result or rest.is_empty() }
  claim if succeeds { is_parsed_up_to(old rest, rest) }

  while not rest.is_empty() {
    invariant filled_lines(rest) == filled_lines(old rest)
    invariant is_parsed_up_to(old rest, rest)

    line = take_line(edit rest)
    if reader.add_line(line) is :invalid(kind) {
      fail Invalid { message: "{csv.ParseError { line: reader.line, kind }}" }
    }

    if reader.is_mid_row() or line.has('\r') {
      fail Invalid {
        message: "a cell has a line break, or a quote isn't closed, on line {reader.line}",
      }
    }

    if not line.is_empty() { return true }
  }

  false
}

// Removes the first line, and returns it without its ending. Unlike `lines`, this needs no memory
// for a list of them all.
fn take_line(edit rest: Str) -> Str {
  require not rest.is_empty()
  claim (old rest).bytes.line_list() == [result.bytes] + rest.bytes.line_list()

  (line, after) = rest.cut('\n')
  rest = after else ""
  if after is none { line } else { line.trim_suffix("\r") }
}

// Each of the text's lines was parsed, and a `Row` was made for each one after the header that
// isn't blank.
spec fn read_every_row<Row: csv.Csv + Owned>(text: Str) -> Bool {
  body = text.trim_prefix("\u{feff}")
  is_parsed_up_to(body, "")
    and csv.LineReader.decode<Row> never failed
    and csv.LineReader.decode<Row>.calls.size == max(filled_lines(body) - 1, 0)
}

// Each line of `text` has been given to the parser as it was written, or is still in `rest`.
spec fn is_parsed_up_to(text: [u8], rest: [u8]) -> Bool {
  every line in text.line_list() {
    rest.line_list().has(line) or any csv.LineReader.add_line(_, added) returned _ { added == line }
  }
}

spec fn filled_lines(text: [u8]) -> Int { text.line_list().count(line => line.size > 0) }
