// Reports that several tests read.

// 130 B, of which src/main.js is 100 B.
pub const first_report = `
  {"inputs": {"src/main.js": {"bytes": 900, "imports": []}},
   "outputs": {"out/main.js": {"bytes": 130, "entryPoint": "src/main.js",
     "inputs": {"src/main.js": {"bytesInOutput": 100}}}}}
  `

// 1,000 B, with a chart, its package, and that package's own copy of another.
pub const second_report = `
  {"inputs": {
     "src/main.js": {"bytes": 950, "imports": [
       {"path": "src/My Chart.js", "kind": "import-statement"},
       {"path": "fs", "kind": "require-call", "external": true}]},
     "src/My Chart.js": {"bytes": 700, "imports": [
       {"path": "node_modules/@viz/core/index.js", "kind": "import-statement"}]},
     "node_modules/@viz/core/index.js": {"bytes": 40, "format": "esm", "imports": [
       {"path": "node_modules/@viz/core/draw.js", "kind": "import-statement"}]},
     "node_modules/@viz/core/draw.js": {"bytes": 2000, "imports": [
       {"path": "node_modules/@viz/core/node_modules/tslib/tslib.js", "kind": "import-statement"}]},
     "node_modules/@viz/core/node_modules/tslib/tslib.js": {"bytes": 800, "imports": []}},
   "outputs": {
     "out/main.js.map": {"bytes": 9000, "inputs": {}},
     "out/main.js": {"bytes": 1000, "entryPoint": "src/main.js", "inputs": {
       "src/main.js": {"bytesInOutput": 100},
       "src/My Chart.js": {"bytesInOutput": 200},
       "node_modules/@viz/core/draw.js": {"bytesInOutput": 600},
       "node_modules/@viz/core/node_modules/tslib/tslib.js": {"bytesInOutput": 50}}}}}
  `
