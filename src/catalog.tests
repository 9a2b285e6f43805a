test "any records read back" (
  title: Text,
  fields: List<(Int, Int?, Moment, Text?, Bool, Number, Number)>,
) {
  records = fields.map(((id, parent, time, editor, is_visible, start, size)) => Record {
    id,
    parent,
    time,
    editor: editor?.bytes,
    comment: title,
    has_text: is_visible,
    start,
    size,
  })

  expect decode(encode(Article { title, records })) == Article { title, records }
}

test "a record that's cut short is refused" {
  encoded = encode(Article { title: "T", records: [Record { id: 300, editor: "Ann".bytes }] })
  for size in 3..encoded.size { expect decode(encoded[..size]) is none }
}
