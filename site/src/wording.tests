import ./helpers { compared }

test "each kind of change is called what it is" {
  both = compared(
    "app 1 -> pay, db, ads\npay 20\ndb 30\nads 7000\nwatch 80",
    "app 1 -> pay, db, chat\npay 21\ndb 29\nchat 400 -> db\nwidget 90000",
  )
  expect changes.between(both).map(it => "{it.title(both)}: {kind_of(it, both)}").sorted() == [
    "app → ads: Removed reference",
    "app → chat: New reference",
    "chat → db: From a new component",
    "db: Shrank in place",
    "pay: Grew in place",
    "the build → watch: Removed entry point",
    "the build → widget: New entry point",
  ]
}
