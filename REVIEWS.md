# Reviews

## 2027-01-09, at 48d9276

In a listing below, " ; " starts a new line. All of this was seen in the built page, in Chromium.

### Bugs, worst first

**1. A team that trims more than it was asked to is then told to put the bytes back.**

- Input: previous `app 100 -> pay ; pay 500 @Pay`, latest `app 100 -> pay ; pay 900 @Pay`, and a limit of 550. Reverse pay. Then compare the team's next build, which has pay at 300.
- Right: the app is 400 B and fits, and no list asks Pay to grow. README.md keeps the decisions "whose changes are still there", and the growth that was reversed has gone. Nobody reversed a saving.
- Seen: the page says "Kept 1 earlier decision", and has pay's saving as reversed. The gauge says "50 B over the limit", at 600 B, and a suggestion finds no way to fit. Pay's list says "Take pay back to its previous size. From 300 B to 500 B", for +200 B. It happens to a reversal that a suggestion made too.

**2. A moved file with a name such as 404.tsx isn't paired, and a suggestion then drops it from the app.**

- Input: previous `src/main.ts 100 -> src/pages/404.tsx ; src/pages/404.tsx 1000`, latest `src/main.ts 100 -> src/routes/404.tsx ; src/routes/404.tsx 1020`, and a limit of 1,100. Ask for a suggestion.
- Right: one rename, which grew by 20 B, and a suggestion that takes back those 20 B. README.md says that a path which has only moved is paired first, and that a suggestion drops nothing that the previous build had. The page does just that if the file is About.tsx.
- Seen: no rename. src/main.ts → src/routes/404.tsx is charged 1,020 B as a new reference, and the suggestion cuts it. The list says "Drops src/routes/404.tsx", and leaves an app of 100 B. The same happens with 2fa.tsx and b2b.tsx.

**3. Moved files of 0 B can be left unpaired, so growth goes to the wrong team.** A report gives 0 B to a file that only re-exports, and to one that was shaken out.

- Input: previous `src/main.ts 100 @App -> src/ui/index.ts ; src/ui/index.ts 0 @Kit -> src/ui/Button.ts, src/ui/Tabs.ts, src/ui/Menu.ts, src/ui/Card.ts ; src/ui/Button.ts 500 ; src/ui/Tabs.ts 0 ; src/ui/Menu.ts 0 ; src/ui/Card.ts 0`. The latest is the same with `lib/ui` for `src/ui`, plus `lib/ui/index.ts -> lib/ui/Chart.ts ; lib/ui/Chart.ts 900`. The limit is 700.
- Right: five renames, since each has kept its size and its last part, which README.md calls "only moved". The one change is Kit's lib/ui/index.ts → lib/ui/Chart.ts, for 900 B, and a suggestion reverses it. The page does just that if the four files are 1 B.
- Seen: App is charged the 900 B, for src/main.ts → lib/ui/index.ts, and a suggestion finds no way to fit. Without Chart.ts, so that the folder has only moved, just Button.ts is paired, and the page lists two changes. One says that it "Saves 500 B". Moving a folder in a report of 10,000 files, a quarter of them 0 B, gave 78 changes where there were none.

### For the owner to decide

These follow the rules as they're written, or are known gaps, but could hurt a user.

1. **Should a size hide a change that weighs nothing but matters?** In the example, "Ignore changes under" 1 B hides help → pdf-writer, which saves 655 KB if reversed. It also hides a reference that has to be restored. From `app 100 -> pay ; pay 500` to `app 100 -> shell ; shell 10 -> pay ; pay 500`, reversing app → shell drops pay, and app → pay, which would keep it, has no row.
2. **Is "the largest change that's left" the largest growth?** If only savings of 200 B and 8,000 B are left, the selection goes to the one of 200 B, which is the table's top row.
3. **Should a lazy import of a real entry point claim a saving?** Both reports have the entry points a.js and admin.js, of 900 B, and the outputs don't change. Once a.js imports admin.js lazily, cutting that import "Saves 900 B", with no warning beside it.
4. **Should a new import answer for using more of a package?** A new file of 20 B that pulls in 9,000 B more of an old package is charged 20 B, and "Saves 20 B". The rest is the package's growth in place.
5. **Should builds that can't be saved cost the earlier decisions?** Two reports of 28,000 files with long paths don't fit in the browser's storage, and the page says that it couldn't save. A reload then brings back the earlier builds, but without the decisions that Compare dropped.
6. **Should another tab end Undo?** Setting the size in a second tab disables Undo in the first, so the builds and decisions from before its last Compare are gone. README.md says that Undo brings them back until the page is reloaded.
7. **Are these waits acceptable?** The trimming lists took 10 s to appear after 8,000 cuts to one package. With cuts into one long chain of libraries, they took 3 s for 400, 13 s for 800 and 40 s for 1,200. Moving a folder of 10,000 files took 3 s to compare, where README.md has 0.5 s, when thousands were called styles.ts or utils.ts.

### What else was tried, and held

- 1,184 random pairs of listings, with circles, second entry points, reversals, sizes to ignore and limits, were checked against a model written apart from the page. That covered the rows, the tables' sum, the projected size, each "If reversed" figure, the map's scissors, suggestions, and what the lists drop and save. None differed. Renames were split first, so this says nothing of them.
- Reports of 10,000 files: two unrelated apps with a size to ignore (3 s), a new package that thousands of files import, and accepting 10,000 changes and reloading.
- Bad and extreme sizes in the new field, a search that matches nothing, an empty report, a byte order mark, and names such as `__proto__`.
- A file whose lines end in a lone carriage return is read as one line, so `app 100 @Core` followed by `pay 200 @Pay` is one component of 100 B. It isn't counted as a bug, since today's tools don't write such files.
