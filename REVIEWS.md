# Reviews

## 2027-01-09, second review, at fd5c33c

This looks where the review below didn't: corrections to the renames, one release after another, team rules, and the page's own state. In a listing, " ; " starts a new line. All of it was seen in the built page, in Chromium.

### Bugs, worst first

**1. Correcting a rename silently loses a restored reference, and the list then drops a feature that was to be kept.**

- Input: previous `app 100 @Core -> billing ; billing 500 @Pay`, and latest `app 100 @Core -> shell ; shell 10 @Core -> pay ; pay 520 @Pay`. Reverse app → shell and app → billing, for an app of 600 B. Then, on the Renames screen, pair billing with pay.
- Right: the removed reference is still there, now called app → pay, so it's still reversed. The app is 620 B, and Core's list says "Needed to keep pay in the app." Failing that, the page should say that a decision has gone, as it does on Compare.
- Seen: the only message is "Paired billing with pay." app → pay is undecided, but app → shell is still reversed. The app is 100 B, and Core's whole list is to remove app → shell, which "Drops pay and shell". It outlasts a reload, though Undo brings the decision back. An acceptance of app → billing is lost in the same way.
- "Not a rename" does it too. Take previous `app 100 -> pay-1 ; pay-1 500` and latest `app 100 -> shell ; shell 10 -> pay-2 ; pay-2 500`. Reverse both changes, and split the pair. app → pay-1 is undecided, and the app goes from 600 B to 100 B with no message.

**2. "Not a rename" can move a reversal to a change that nobody reversed, so a team is told to add bytes.**

- Input: previous `app 100 -> pay-1, pay-2 ; pay-1 800 @Pay ; pay-2 5000 @Pay`, latest `app 100 -> pay-3 ; pay-3 900 @Pay`, and a limit of 950. Ask for a suggestion, which reverses the 100 B that pay-3 has grown since pay-1. Then split that pair, so that pay-2 takes pay-1's place.
- Right: the growth that was reversed has gone with its pair. The saving from pay-2 to pay-3 is undecided, and the app is 1,000 B.
- Seen: that saving is reversed, with no message. The app is 5,100 B, and Pay's list says "Take pay-3 back to its previous size. From 900 B to 5,000 B". The harm is that of the first bug in the review below, but here there's no Compare, and the previous component is a different one.

### For the owner to decide

These follow the rules as they're written, or are known gaps, but could hurt a user.

1. **Should an acceptance cover the next release's growth too?** Accept pay's growth from 500 B to 900 B. Next release, compare 900 B with 1,340 B, and after that 1,340 B with 1,780 B. Each growth arrives already accepted, since it's within a tenth of 400 B. So one acceptance of 400 B has let in 1,280 B, and a suggestion won't touch it.
2. **Should folders count when moved files have the same name?** Move app/pay/page.tsx (1,000 B, Pay's) and app/feed/page.tsx (1,100 B, Feed's) to routes/, where they're 1,100 B and 1,110 B. With one file importing both, each is paired with the other's. Feed is charged 110 B for a growth of 10 B, and is told to go "back" to 1,000 B. Pay is charged nothing. If each imports its own api.ts, four references that never changed can be listed too.
3. **Should a package of the same name always be paired?** Under pnpm, axios goes from 0.27.2 (20,000 B) to 1.6.0 (30,000 B), and gains three dependencies of 100 B. It isn't paired. At a limit of 25,000, a suggestion removes the only import of axios, and leaves an app of 100 B. With npm's paths, it takes axios back to 20,000 B.
4. **Should a correction outlast a new hash, as a decision does?** From `app 100 -> chat.11aa22.js ; chat.11aa22.js 500` to the same with ads.33bb44.js, split the false pair. When the next build has ads.55cc66.js, they're paired again with no message, and both changes vanish. A pair made by hand is lost at a new hash too, and its decision is dropped.
5. **Should a package's old team answer for a new user of it?** Only Pay imported node_modules/lodash. Now Feed does too, and it has gone from 1,000 B to 9,000 B. It has no team in the latest build, so it keeps Pay, and the 8,000 B go on Pay's list.
6. **Should a Compare of the rules alone replace another tab's builds?** Type a rule in one tab. In a second, compare a newer build and reverse one of its new changes. Compare in the first then puts the older build back in both, and drops that decision. It mentions the decision, and only the first tab can undo it.
7. **Should "Accept the rest" follow the table's filter?** With the example filtered to Growth's two rows, it accepts all ten changes.
8. **Is typing this slow acceptable?** With two reports of 10,000 files, each key in the box of rules took 0.5 s with 200 rules, 0.8 s with 500, and over 3 s with 2,000. In a listing of 10,000 lines, a key took 2 s.

### What else was tried, and held

- 123 random sessions of 40 steps each, with renames, pairs made and split, circles, decisions, suggestions, sizes to ignore, Compare, Undo and Redo. None panicked. Every ten steps, a fresh tab showed the same figures and decisions. Undoing everything gave the example, and redoing it gave the same screens. This shows that the page agrees with itself, and not that its answers are right.
- Reports of 10,000 files: a new folder of 1,500 files that 3,000 others import (1 s to compare, 2 s for a suggestion), and one circle through all 10,000.
- The wrong file: 5 MB of JavaScript, a report of 7 MB with npm's output above it (4 s), and UTF-16. Each was refused. Windows line endings were read.
- A large report with an empty path, and paths with a NUL, a line break, an emoji or "the build". Their decisions outlasted a reload.
- Markup in the names on a copied list, Ctrl+Z after a suggestion, a team filter that outlasts its team, and a window 360 pixels wide.

## 2027-01-09, at 48d9276

In a listing below, " ; " starts a new line. All of this was seen in the built page, in Chromium.

### Bugs, worst first

**1. A team that trims more than it was asked to is then told to put the bytes back.**

- Input: previous `app 100 -> pay ; pay 500 @Pay`, latest `app 100 -> pay ; pay 900 @Pay`, and a limit of 550. Reverse pay. Then compare the team's next build, which has pay at 300.
- Right: the app is 400 B and fits, and no list asks Pay to grow. README.md keeps the decisions "whose changes are still there", and the growth that was reversed has gone. Nobody reversed a saving.
- Seen: the page says "Kept 1 earlier decision", and has pay's saving as reversed. The gauge says "50 B over the limit", at 600 B, and a suggestion finds no way to fit. Pay's list says "Take pay back to its previous size. From 300 B to 500 B", for +200 B. It happens to a reversal that a suggestion made too.

**2. A moved file with a name such as 404.tsx isn't paired, and a suggestion then drops it from the app.**

- Input: previous `src/main.ts 100 -> src/pages/404.tsx ; src/pages/404.tsx 1000`, latest `src/main.ts 100 -> src/routes/404.tsx ; src/routes/404.tsx 1020`, and a limit of 1,100. Ask for a suggestion.
- Right: one rename, which grew by 20 B, and a suggestion that takes back those 20 B. README.md says that a path which has only moved is paired first, and that a suggestion drops nothing that the previous build had. The page does just that if the file is About.tsx.
- Seen: no rename. src/main.ts → src/routes/404.tsx is charged 1,020 B as a new reference, and the suggestion cuts it. The list says "Drops src/routes/404.tsx", and leaves an app of 100 B. The same happens with 2fa.tsx and b2b.tsx.

**3. Moved files of 0 B can be left unpaired, so growth goes to the wrong team.** A report gives 0 B to a file that only re-exports, and to one that was shaken out.

- Input: previous `src/main.ts 100 @App -> src/ui/index.ts ; src/ui/index.ts 0 @Kit -> src/ui/Button.ts, src/ui/Tabs.ts, src/ui/Menu.ts, src/ui/Card.ts ; src/ui/Button.ts 500 ; src/ui/Tabs.ts 0 ; src/ui/Menu.ts 0 ; src/ui/Card.ts 0`. The latest is the same with `lib/ui` for `src/ui`, plus `lib/ui/index.ts -> lib/ui/Chart.ts ; lib/ui/Chart.ts 900`. The limit is 700.
- Right: five renames, since each has kept its size and its last part, which README.md calls "only moved". The one change is Kit's lib/ui/index.ts → lib/ui/Chart.ts, for 900 B, and a suggestion reverses it. The page does just that if the four files are 1 B.
- Seen: App is charged the 900 B, for src/main.ts → lib/ui/index.ts, and a suggestion finds no way to fit. Without Chart.ts, so that the folder has only moved, just Button.ts is paired, and the page lists two changes. One says that it "Saves 500 B". Moving a folder in a report of 10,000 files, a quarter of them 0 B, gave 78 changes where there were none.

### For the owner to decide

These follow the rules as they're written, or are known gaps, but could hurt a user.

1. **Should a size hide a change that weighs nothing but matters?** In the example, "Ignore changes under" 1 B hides help → pdf-writer, which saves 655 KB if reversed. It also hides a reference that has to be restored. From `app 100 -> pay ; pay 500` to `app 100 -> shell ; shell 10 -> pay ; pay 500`, reversing app → shell drops pay, and app → pay, which would keep it, has no row.
2. **Is "the largest change that's left" the largest growth?** If only savings of 200 B and 8,000 B are left, the selection goes to the one of 200 B, which is the table's top row.
3. **Should a lazy import of a real entry point claim a saving?** Both reports have the entry points a.js and admin.js, of 900 B, and the outputs don't change. Once a.js imports admin.js lazily, cutting that import "Saves 900 B", with no warning beside it.
4. **Should a new import answer for using more of a package?** A new file of 20 B that pulls in 9,000 B more of an old package is charged 20 B, and "Saves 20 B". The rest is the package's growth in place.
5. **Should builds that can't be saved cost the earlier decisions?** Two reports of 28,000 files with long paths don't fit in the browser's storage, and the page says that it couldn't save. A reload then brings back the earlier builds, but without the decisions that Compare dropped.
6. **Should another tab end Undo?** Setting the size in a second tab disables Undo in the first, so the builds and decisions from before its last Compare are gone. README.md says that Undo brings them back until the page is reloaded.
7. **Are these waits acceptable?** The trimming lists took 10 s to appear after 8,000 cuts to one package. With cuts into one long chain of libraries, they took 3 s for 400, 13 s for 800 and 40 s for 1,200. Moving a folder of 10,000 files took 3 s to compare, where README.md has 0.5 s, when thousands were called styles.ts or utils.ts.

### What else was tried, and held

- 1,184 random pairs of listings, with circles, second entry points, reversals, sizes to ignore and limits, were checked against a model written apart from the page. That covered the rows, the tables' sum, the projected size, each "If reversed" figure, the map's scissors, suggestions, and what the lists drop and save. None differed. Renames were split first, so this says nothing of them.
- Reports of 10,000 files: two unrelated apps with a size to ignore (3 s), a new package that thousands of files import, and accepting 10,000 changes and reloading.
- Bad and extreme sizes in the new field, a search that matches nothing, an empty report, a byte order mark, and names such as `__proto__`.
- A file whose lines end in a lone carriage return is read as one line, so `app 100 @Core` followed by `pay 200 @Pay` is one component of 100 B. It isn't counted as a bug, since today's tools don't write such files.
