// What README.md and NOTES.md have to say, and mustn't.

const notes: [u8] = embed "../NOTES.md"
const readme: [u8] = embed "../README.md"

// crowding.tests grows that table's rows, so a figure anywhere else would be untested.
test "only NOTES.md's table says what a clump does at some depth" {
  text = each(notes, readme).utf8_lossy().replace("\n- ", "\n\n")
  expect text.split_text("\n\n")
      .filter(passage => passage.contains("clump") and passage.contains(" cm"))
    == []
}

test "README.md warns to go by a save's size" {
  expect readme.contains("A save has no zero byte after it")
}
