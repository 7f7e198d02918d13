fn package_in(path: Str) -> Text {
  package = package_of(path) else return "none"
  "{package.name} at {package.path}"
}

test "a package is named by what follows the last node_modules" {
  expect package_in("node_modules/qs") == "qs at node_modules/qs"
  expect package_in("../node_modules/qs/lib/index.js") == "qs at ../node_modules/qs"
  expect package_in("node_modules/@viz/core/draw.js") == "@viz/core at node_modules/@viz/core"
  expect package_in("node_modules/@viz/core/node_modules/tslib/tslib.js")
    == "tslib at node_modules/@viz/core/node_modules/tslib"
  expect package_in("(disabled):node_modules/qs/util.js") == "qs at (disabled):node_modules/qs"
  expect package_in("node_modules/qs/my_node_modules/a.js") == "qs at node_modules/qs"
  expect package_in(each("src/qs.js", "my_node_modules/qs/a.js", "node_modules/", "")) == "none"
}

test "a path's base name is its last part, or its folder's for an index" {
  expect base_name("src/pay/Card.test.tsx") == "Card.test" and base_name("/Card.tsx") == "Card"
  expect base_name("src/pay.v2/index.ts") == "pay.v2" and base_name("pay/index") == "pay"
  expect base_name("src/pay/") == "pay" and base_name("src/.env") == ".env"
  expect base_name("index.js") == "index.js" and base_name("okhttp-4.12") == "okhttp-4.12"
}

test "any text can be taken for a path" (before: Text, after: Text) {
  path = before + each("", "/", "/node_modules/", "/node_modules/@") + after
  expect path.contains(base_name(path))
  if package_of(path) is some(package) {
    expect path.starts_with(package.path) and package.path.ends_with("node_modules/{package.name}")
  }
}
