# Reviews

What has since been fixed or settled is left out.

## 2027-01-09, second review, at fd5c33c

This looks where the review below didn't: corrections to the renames, one release after another, team rules, and the page's own state. In a listing, " ; " starts a new line. All of it was seen in the built page, in Chromium.

### For the owner to decide

These follow the rules as they're written, or are known gaps, but could hurt a user.

1. **Should folders count when moved files have the same name?** Move app/pay/page.tsx (1,000 B, Pay's) and app/feed/page.tsx (1,100 B, Feed's) to routes/, where they're 1,100 B and 1,110 B. With one file importing both, each is paired with the other's. Feed is charged 110 B for a growth of 10 B, and is told to go "back" to 1,000 B. Pay is charged nothing. If each imports its own api.ts, four references that never changed can be listed too.
2. **Should a package of the same name always be paired?** Under pnpm, axios goes from 0.27.2 (20,000 B) to 1.6.0 (30,000 B), and gains three dependencies of 100 B. It isn't paired. At a limit of 25,000, a suggestion removes the only import of axios, and leaves an app of 100 B. With npm's paths, it takes axios back to 20,000 B.
3. **Should a correction outlast a new hash, as a decision does?** From `app 100 -> chat.11aa22.js ; chat.11aa22.js 500` to the same with ads.33bb44.js, split the false pair. When the next build has ads.55cc66.js, they're paired again with no message, and both changes vanish. A pair made by hand is lost at a new hash too, and its decision is dropped.
4. **Should a package's old team answer for a new user of it?** Only Pay imported node_modules/lodash. Now Feed does too, and it has gone from 1,000 B to 9,000 B. It has no team in the latest build, so it keeps Pay, and the 8,000 B go on Pay's list.
5. **Should a Compare of the rules alone replace another tab's builds?** Type a rule in one tab. In a second, compare a newer build and reverse one of its new changes. Compare in the first then puts the older build back in both, and drops that decision. It mentions the decision, and only the first tab can undo it.
6. **Should "Accept the rest" follow the table's filter?** With the example filtered to Growth's two rows, it accepts all ten changes.
7. **Is typing this slow acceptable?** With two reports of 10,000 files, each key in the box of rules took 0.5 s with 200 rules, 0.8 s with 500, and over 3 s with 2,000. In a listing of 10,000 lines, a key took 2 s.

### What else was tried, and held

- 123 random sessions of 40 steps each, with renames, pairs made and split, circles, decisions, suggestions, sizes to ignore, Compare, Undo and Redo. None panicked. Every ten steps, a fresh tab showed the same figures and decisions. Undoing everything gave the example, and redoing it gave the same screens. This shows that the page agrees with itself, and not that its answers are right.
- Reports of 10,000 files: a new folder of 1,500 files that 3,000 others import (1 s to compare, 2 s for a suggestion), and one circle through all 10,000.
- The wrong file: 5 MB of JavaScript, a report of 7 MB with npm's output above it (4 s), and UTF-16. Each was refused. Windows line endings were read.
- A large report with an empty path, and paths with a NUL, a line break, an emoji or "the build". Their decisions outlasted a reload.
- Markup in the names on a copied list, Ctrl+Z after a suggestion, a team filter that outlasts its team, and a window 360 pixels wide.

## 2027-01-09, at 48d9276

In a listing below, " ; " starts a new line. All of this was seen in the built page, in Chromium.

### For the owner to decide

These follow the rules as they're written, or are known gaps, but could hurt a user.

1. **Is "the largest change that's left" the largest growth?** If only savings of 200 B and 8,000 B are left, the selection goes to the one of 200 B, which is the table's top row.
2. **Should a lazy import of a real entry point claim a saving?** Both reports have the entry points a.js and admin.js, of 900 B, and the outputs don't change. Once a.js imports admin.js lazily, cutting that import "Saves 900 B", with no warning beside it.
3. **Should a new import answer for using more of a package?** A new file of 20 B that pulls in 9,000 B more of an old package is charged 20 B, and "Saves 20 B". The rest is the package's growth in place.
4. **Should builds that can't be saved cost the earlier decisions?** Two reports of 28,000 files with long paths don't fit in the browser's storage, and the page says that it couldn't save. A reload then brings back the earlier builds, but without the decisions that Compare dropped.
5. **Should another tab end Undo?** Setting the size in a second tab disables Undo in the first, so the builds and decisions from before its last Compare are gone. README.md says that Undo brings them back until the page is reloaded.
6. **Are these waits acceptable?** The trimming lists took 10 s to appear after 8,000 cuts to one package. With cuts into one long chain of libraries, they took 3 s for 400, 13 s for 800 and 40 s for 1,200. Moving a folder of 10,000 files took 3 s to compare, where README.md has 0.5 s, when thousands were called styles.ts or utils.ts.

### What else was tried, and held

- 1,184 random pairs of listings, with circles, second entry points, reversals, sizes to ignore and limits, were checked against a model written apart from the page. That covered the rows, the tables' sum, the projected size, each "If reversed" figure, the map's scissors, suggestions, and what the lists drop and save. None differed. Renames were split first, so this says nothing of them.
- Reports of 10,000 files: two unrelated apps with a size to ignore (3 s), a new package that thousands of files import, and accepting 10,000 changes and reloading.
- Bad and extreme sizes in the new field, a search that matches nothing, an empty report, a byte order mark, and names such as `__proto__`.
- A file whose lines end in a lone carriage return is read as one line, so `app 100 @Core` followed by `pay 200 @Pay` is one component of 100 B. It isn't counted as a bug, since today's tools don't write such files.
