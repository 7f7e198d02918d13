import ./builders { compared }
import ./changes
import ./sketch { Sketch }
import ./slow_models { plain_subject }

test "a key has the latest names, and a lasting key has those of the build that has the change" {
  both = compared(
    "app 1 -> pay-1\npay-1 800 -> zip\nzip 30\nwatch 9000",
    "app 1 -> pay-2, zip\npay-2 900\nzip 30",
  )
  all = changes.between(both).map(change => change.key_parts(both))
  expect all.map(key => key.text())
    == ["added app → zip", "removed the build → watch", "removed pay-2 → zip", "resized pay-2"]
  expect all.map(key => key.lasting(former_words(both)).text()) == [
    "added app → zip",
    "removed the build → watch",
    "removed pay-1 → zip",
    "resized pay-1 → pay-2",
  ]
}

test "each change's key reads back, and its lasting key is a slow model's" (sketch: Sketch) {
  review = sketch.review()
  for change in review.changes {
    key = change.key_parts(review.both)
    expect read_key(key.text()) == key
    expect key.lasting(former_words(review.both)).text() == plain_subject(change, review)
  }
}

test "a name can't pass for the build, or for two names" {
  expect word_for_name("the build") != "the build"
  key = Key.removed(word_for_name("a → b"), word_for_name("c → d"))
  expect read_key(key.text()) == key
}
