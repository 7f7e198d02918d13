# Why the App Grew

A web page that compares two builds of an app through what pulls in what, and charges each extra byte to the change that brought it. It has no server, and what you paste stays in your browser. It's written in Stet, whose pages are experimental and have been tried mostly in Chromium.

    stet run --watch    # serves it at http://127.0.0.1:8080
    stet prove          # proves the claims
    stet test           # runs the tests, some of them in Chromium
    stet release        # writes the site to site/dist

## Using it

It opens on an example, a payments app that's 4 MB over its limit.

1. **Builds.** Paste or open the previous build and the latest, each as a listing or an esbuild report. Add any team rules, and set the limit. Edits that haven't been compared outlast a reload, and the browser asks before their tab is closed.
2. **Renames.** Check the components that were paired. Split a wrong pair, or add a missing one.
3. **Changes.** Accept or reverse each change, on the map or in the table, and watch the projected size. Select one to see what it alone keeps, what it shares, and what smaller cuts there are. Or ask for a suggestion. To pass over changes of a few bytes, put a size in "Ignore changes under". A map that's too large to read whole opens zoomed in on the selected change, and a crowded one leaves out the scissors that it has no room for.
4. **Trimming lists.** Copy each team's list, or download them all as Markdown.

A listing has a line for each component: a name with no spaces, a size, a team if it has one, and what it refers to.

    app       612 KB  @Platform  -> checkout, fonts
    checkout  1.2 MB  @Payments
    fonts     918,016

    checkout -> fonts   # References can also have lines of their own.
    entry: app          # Needed only if something refers back to the app.

A team's name runs up to the arrow, so the page warns of one that ends with a component's name. A `#` after a space starts a comment, even in a team's name.

## Reports

Either build can be an esbuild metafile instead. Text that starts with `{`, after any blank space, is such a report. A listing that was saved with one at its start is given a comment above it.

- **Each key of `inputs` is a component,** named by its path. Its size is the sum of its `bytesInOutput` in all the outputs, or 0 B. Its `imports` are references, unless they're `external` or name no input. Outputs whose names end in `.map` aren't read.
- **A package's files make one component,** with all their bytes and references. It's named by their path as far as the package's name, which is the part after the last `node_modules/`, or two parts if it starts with `@`. A folder such as `my_node_modules` doesn't count.
- **The rest of the outputs' bytes is `(bundler)`,** even at 0 B. It's an entry point, and a suggestion leaves a component of that name alone. It also has whatever an output credits to a path that isn't an input.
- **An output's `entryPoint` is a declared entry point,** unless an input imports it with the kind `dynamic-import`.
- **A bad report is refused whole,** with what's wrong and where: broken JSON, no `inputs` or `outputs`, a field above that has the wrong type, a size that isn't a whole number up to 1,000 GB, a component that adds up to more than that, or files that exceed the outputs' total. Other fields are ignored, including an input's own `bytes`.
- **The text of a report of over 100 KB isn't kept.** It replaces its whole field, which stays empty, and only its components, references and entry points are saved. Anything that's typed there takes its place on Compare.

A report doesn't say everything, so some figures are only as good as these guesses:

- **Entry points.** esbuild marks lazily loaded pieces as entry points too. So a real entry point that's also imported lazily is taken for such a piece, and cutting that import claims a saving that a rebuild wouldn't give.
- **Packages.** A package stays or leaves whole. Cutting one of two imports of it saves nothing here, though a rebuild might drop some of its files and what they import. Using more of it shows as growth in place, and isn't charged to the new import. A file in it that nothing imports leaves with the rest. Two installed copies have different paths, so they're two components.
- **Copies.** A file that's in several outputs is one component, with the bytes of all its copies. A new copy shows as growth in place, and the import that caused it is charged nothing and saves nothing.

## Team rules

The Builds screen has one box of rules for both builds, whether they're reports or listings.

    /src/              @Platform
    /src/pay/          @Payments   # The last match wins.
    node_modules/@viz  @Charts
    *.css              @Design

- **A pattern matches a whole name, or a folder that holds it,** from the start of the name and in the same case. A `/` at either end is ignored, and `*` stands for any characters, including `/`. A pattern runs up to the first `@` that follows a space, so it can have spaces. A line with no team or no pattern is refused by its number.
- **In each build, a component's team is the one on its line, or else a rule's.** Failing both, a package takes the team of the files that lead to it, directly or through packages alone, if they all have the same one. A file with no team leaves it with none, and the teams of the packages on the way don't count.
- **In a listing, any name inside `node_modules/` is a package,** though components are never merged.
- **The Builds screen counts each build's components that are left without a team,** as the fields now stand. It counts apart those that only have one through the other build.
- **Rules take effect on Compare,** and are saved and undone with the builds. Changing them loses no decision. "Clear both" and "Fill in the example" leave them.

## How bytes are charged

The brief leaves these open, so they're this page's rules.

- **A build's size is the sum of all that it lists.** Whatever nothing refers to is an entry point, kept by "the build". If nothing leads into a circle, all of its members are entry points, and the page says so. A KB is 1,000 bytes, and a component can be at most 1,000 GB.
- **An undeclared entry point lasts** while it's listed, even if something now refers to it, since the build packaged it without that reference. It's also a way into its circle, whose other members then aren't entry points unless they're declared or last too, and there's no warning about that circle. To say that it has stopped being one, name it on an `entry:` line in the previous build alone.
- **A component that's in both builds** is charged only for its change in size, even if it was renamed or is now reached another way.
- **A name with a `/` is compared by its last part alone** when renames are looked for, without its extension, or by its folder's name if that part is `index`. A package is paired only with a package of the same name, unless by hand. In a listing, so is a file inside one.
- **A path that has only moved is paired first,** whatever its last part is. That means that its size is close, as 0 B is to 0 B, and no other that's gone or new is compared by the same part. A file has also only moved if it keeps its exact size and its whole last part, extension and all, and no other that's gone or new has that. An `index` whose folder has a new name then has to keep its references too, and have at least one, to it or from it.
- **"Not a rename" splits just that pair,** so the next likeliest partner can take its place.
- **A new component** is charged to the reference by which an old component pulled it in, directly or through other new ones. If several do and none of them keeps it alone, it's *shared baggage*. What has left is credited in the same way.
- **So a charge and a saving can differ.** A new reference to a library that another team has just dropped is charged nothing, though reversing it would save the library.
- **Reversing** cuts a new reference, restores a removed one, or puts a component back to its old size. The work goes to the team whose component makes the reference, or has the size. A saving that takes several reversals is counted once, as joint. If one cut would free a component from the latest build, but a restored reference makes a second cut necessary, the first has the saving, and the second says that it's needed too.
- **A list that can't name all of its components** names the largest, largest first, and counts the rest.
- **A restored reference says that it's needed** to keep its target in the app, if that's in the latest build and the cuts alone would drop it. But if the component that makes the reference leaves anyway, it keeps nothing, and says that instead.
- **A component belongs to its team in the latest build.** If that gives it none, or it has gone, it keeps its previous team.
- **Team names that differ only in case are one team.** It's spelled as on its first line in the latest build, or failing that in the previous one.
- **A suggestion** leaves accepted changes alone, and drops nothing that the previous build had, nor a new component that makes an accepted reference. It tries every line of growth that no small change has a part in, largest first, and then leaves out the reversals that it doesn't need. It doesn't try cuts inside a new component, so it can miss a way to fit. When it finds nothing, it mentions acceptances only if there are some.
- **An acceptance remembers the change's weight,** which is its charge plus all of the shared baggage that it shares. For a new component's own reference, it's what that reference alone keeps in the latest build, whatever has been reversed. The acceptance *lapses* when Compare, or a correction to the renames, leaves the weight above zero and more than a tenth above the remembered one. Smaller changes don't move the remembered weight. A lapsed change is undecided, and the page names it with both weights. Of more than four, it names the three heaviest and counts the rest. Undo brings the acceptances back. One that was saved with no weight has its weight in the saved builds. Reversals never lapse, though they can end as below.
- **Decisions** are saved by name. When other builds are compared, those whose changes are still there are kept. One also carries over to the same change under new names, where each renamed component is paired with the same previous name as before, and an acceptance takes its weight along. If another change has taken the old names, the decision follows the pairing. A component that the previous build lacks is matched by its name alone, so a decision about a new `sdk-1.0` is dropped when that becomes `sdk-1.1`. Until the page is reloaded, Undo brings back the earlier builds with all of their decisions.
- **A decision about a component's size holds only while its previous size is exactly what it was,** so it doesn't cover the next release. A reversal also ends when the growth becomes a saving, or the saving a growth. And a correction ends either kind if it gives the component another partner, even one as large as the last. The change is then undecided, and the decision is counted as dropped, and not as lapsed.
- **A decision on a reference stays with it through any correction,** whatever it's then called. If a correction leaves decisions without their changes, the page says how many it has dropped. Undo brings them back, and so does a correction that brings back the very same change.
- **What an earlier page saved opens with all of its decisions.** That page paired fewer moves, and didn't say when a correction took a decision's change away. So the first opening says how many have no change. They're kept until the next Compare, in case a correction brings their changes back.

## Small changes

"Ignore changes under" takes a size as the limit does, and is saved and undone like it. Empty means 0 B, and Compare leaves it as it is. Setting it changes no decision, projected size or item on a team's list.

- **A change is small** if its weight is less than that size, as a growth or as a saving, unless it's reversed. It has no row, isn't counted on the Changes tab or as undecided, and is passed over by "Accept the rest". An acceptance of one is kept, and lapses like any other.
- **A new or removed reference isn't small if what it alone keeps comes to the size or more,** in the build that has it, and whatever has been decided. But references that only keep something together can still be small. Two new ones to a library that another team has just dropped weigh nothing, and neither keeps it alone, so both are small at any size above 0 B.
- **A line of shared baggage that's under the size** has no row either.
- **Each table sums up what it leaves out,** in a line below it, so that the two still add up to the difference between the builds. The waterfall counts everything.
- **The map draws a small change as if nothing had changed,** and only where another change or the selection needs it. What a larger change is charged, or shares, is still shown and counted, however small each component or line of it is.
- **A suggestion** never reverses a small change, so it can't free baggage that one shares. When it finds nothing, it says that a lower size may help if a small change has a part in some growth, other than the bundler's. That goes for an accepted one too, whose acceptance can't be taken back without a row.
- **If the selected change or line becomes small,** the selection goes to the change with the largest charge that's left. The details still list all the smaller cuts and shared baggage, and a small one can be opened from there.

## The rules, and how they're kept

These gaps apply to every rule below:

- **The proofs start once the text has been read,** and stop at the figures and lists that the page is given to show. Reading a listing, a report's JSON or the team rules is only tested. So is passing the builds and decisions from step to step, and all that the page draws and saves.
- **They take the renames as right.** Finding renames is a guess. If one is missed, the bytes still add up, but an old component counts as new. It can then be charged to the wrong change and team, or dropped by a suggestion.
- **They don't cover a step that panics,** as one would if a sum overflowed.

A *slow model* is a second, plainer way to get an answer, which tests compare with the page's on random input.

**A report's size on the page is exactly the bytes of its outputs, apart from source maps.**

- Proved: if a report is accepted, its components add up to the bytes of the outputs that were read. Giving them teams changes no name, size, reference or entry point. Nor does the short form in which a large report is kept.
- Only tested: leaving out source maps and external imports, which reports are refused, and each component's own size.

**Attributed and shared changes add up exactly to the difference in bytes between the builds.**

- Proved: the charges add up to the difference between the two sizes, and so do the five steps under "Every byte, accounted for". Each changed component is in just one charge, under the right step, and a charge is the sum of its components' changes.
- Proved: a component that's new or gone is charged to the reference that pulls it in and alone keeps it, if there is one. Otherwise it's shared by all the references that pull it in, and there are at least two.
- Checked on every comparison: that those two sizes are the totals of all that the builds list.
- Only tested: that each charge goes to the table of changes or to that of shared baggage, so that the two tables add up to the difference.

**Removing a reference never claims savings for a component that's still reachable another way, including through circular references.**

- Proved: the size of a build, or of the projected app, counts a component, once, exactly when some route from an entry point leads to it.
- Proved: nothing that a trimming list drops can be reached in the projected app, and the saving beside it is just those components' bytes. If one cut is credited with it, that cut is enough to drop it from the latest build.
- Proved: "Only this reference keeps" lists just the latest build's components that can't be reached without that reference, either there or in the projected app.
- Proved: the builds are compared with the sizes, references and declared entry points that were read. An undeclared entry point that was found in the previous build is one in the latest too, if it's still listed.
- Proved: no import that was read from a report is lost, if it's between two components. Nor is an output's entry point that's an input, unless it's imported lazily. That exception can give a false saving, as "Reports" explains.
- Proved: the changes are just the references and sizes that differ, apart from the references of what has gone. The projected app is the latest build with just the reversed changes undone. Reversing nothing gives the latest build's components and size, and reversing everything gives the previous one's.
- Only tested, against slow models: the "If reversed" figure of a change that hasn't been reversed yet, and finding the entry points that aren't declared. So is which component a report's file belongs to, and that a report gets no extra references or entry points.

**No change stays accepted once it has outgrown its acceptance.**

- Proved: a change's weight is the sum of the charges and shared baggage that it has a part in. For a new component's own reference, it's the bytes of what that alone keeps.
- Proved: the check that follows a Compare or a correction leaves no accepted change that has outgrown its remembered weight, and moves no remembered weight. It takes back only the acceptances that were outgrown, and gives their true weights.
- Only tested: which charges and baggage a change has a part in, that accepting remembers the right weight, and that the page makes this check each time.

**A decision applies only to the change that it was made about, and none ends without the page saying so.**

- Proved: a decision about a size isn't used with any previous size but the one that's remembered for it, nor a reversal once its change has turned round. That check never leaves out a decision on a reference.
- Proved: neither Compare nor a correction makes up a decision, or turns one into the other kind.
- Only tested, against slow models: that the right sizes are remembered, that a decision which still fits them is kept, which change a decision follows through a Compare or a correction, and the count of those that are dropped.
- Only tested: the messages, and opening what an earlier page saved. That page didn't record which pair a decision about a size was made on, so it's taken to be the pair that the component has now, or was split from.

**Ignoring small changes hides nothing that's reversed, is as heavy as the size or alone keeps as much, and loses no bytes.** A saving that takes several references together can still be hidden, as "Small changes" explains.

- Proved: a change is small exactly when it isn't reversed, its weight, up or down, is under the size, and so are the bytes that can't be reached without it in the build that has it. Every other change has a row, apart from a new component's own reference that's undecided. The undecided changes are just the rows that have no decision.
- Proved: a line of shared baggage loses its row exactly when it's under the size. In each table, the rows that are left and the bytes that are said to be ignored add up to that table's total with nothing ignored.
- Only tested: which references are a new component's own, the counts of what's ignored, the selection, and the advice to lower the size. So is that setting the size changes no decision, projected size or list, though the code that works those out is never given it.

**Each team is handed its own work, and nothing else.**

- Proved: the lists ask only for changes that are marked as reversed. Each is on one list, once. That's the list of its component's team in the latest build, or failing that in the previous one.
- Proved: a list's saving is the sum of its items, and the lists and joint savings add up to the latest size less the projected one. Each component that leaves or returns is counted once, and a joint saving names just the cuts that it takes.
- Proved: in each build, a team on a line is kept, and otherwise a component has the one that the rules give it. Only a package can get one in any other way. Team names that differ only in case all get the first spelling.
- Only tested, against slow models: which rule matches a name, which team a package takes from its files, and the count of components without one.
- Only tested: the wording. A test does what the downloaded lists say to a plain model of the app, and checks the size that results and the components, routes and sizes in each sentence. Skipping the items that look needless has to give the same app.

**Renames.**

- Proved: a build has no name twice, no component has two partners, and one that kept its name is paired with itself. The page never pairs two components by itself once you've split them.
- Only tested: which components look like renames or moves, that every pair with two names is listed as one, and that a pair made by hand is kept. So is that moving files with names of their own gives no changes. The exception is an `index` with no references at all, if its folder has a new name.

**Suggestions.**

- Checked on every call, before one is offered: it fits the limit, overrules no decision, leaves `(bundler)` and small changes alone, drops nothing that the previous build had, and leaves each accepted reference in the app.
- Only tested: that it tries every line of growth before it gives up, that it needs each of its reversals, and that the page then reverses just those. Its answers are compared with a slow model.

**What you paste stays in your browser.** The compiler refuses Stet code that makes an HTTP request, or loads or links to an address (package.stet). That doesn't cover JavaScript, stylesheets or other ways out, such as the clipboard.

**Also only tested:** the warnings about a listing, the names that decisions are saved under, the routes that are shown, and the map. Page tests compare the figures on screen with ones that were added up by hand.

The random builds in the tests (sketch.tests) have up to eight components, with circles, renames, corrections, changes of team, teams with two spellings and several entry points. The random reports (report_sketch.tests) have up to eight files and three outputs, with packages, copies, source maps, and lazy and external imports.

By hand, builds of 3,400 components and about 11,000 references loaded in under a second in Chromium, and a decision took about 50 ms. A suggestion that reversed every line, with up to 10,000 cuts, took about a second. The browser's question before edits are left was only tried by hand too.

Two reports of 10,000 files and 5 MB each were also timed by hand. Pasting one took about 0.4 s, and Compare or a reload about 0.5 s, even with every file moved, or with a new package that 8,000 files import. Two unrelated apps of that size took almost 5 s. They're saved in about 1.6 MB of the 5 MB that a browser allows, and each decision takes up to about 300 B more.

With a size to ignore, each reference that has changed costs a search of what hangs from it, once for each Compare, correction or reload. In builds of 10,000 components, timed by hand, that added about 0.2 s with 3,000 of them rewired, under 1 s with all of them, and 2 s for two unrelated apps. One chain of 10,000 with every reference changed took 6 s more. Changing the size again, or making a decision, doesn't repeat it.

Looking for renames is still slow if thousands of components that have gone are each like thousands of new ones, as when all have the same size or differ only by a number. That doesn't apply to files that have only moved. An edit to a build on the Builds screen takes that search too, if a rename could change the count of teams or be the only way into a circle.

An item on a trimming list names each joint saving that it has a part in. With 1,700 cuts into one long chain of libraries, that screen hadn't appeared after a minute and a half. With thousands of cuts to one package, it took 12 s.

## The code

It's all in site/src. The rules are plain functions, in this order:

| Files | Job |
|-|-|
| sizes, listing, build, guesses, source | Read a build |
| metafile, report, paths, digest | Read a report, and keep a large one |
| rules, owners, teamless | Find each component's team |
| likeness, renames, teams, comparison | Pair the builds' components |
| reach, bundle, keepers | Find what references keep in an app |
| ledger, changes, review | Charge each byte |
| projection, plan, trimming, suggestion, trial | Follow the decisions through |
| choices, old_keys, weights | Keep the decisions from build to build |
| small, agenda | Choose what to put before the developer |
| routes, scene, layout, framing, wording, handout | Work out what to draw and say |

The state is in workspace, drafts, selection and navigation. The views are in app.stet and views/. The longer lemmas are in site/src/proofs/.

The page uses Stet's look, data tables, code field, zoomable frame, file drop, combobox, tabs, toasts, shortcuts, icons and undo. It leaves out four parts that might have fitted:

- tree_view, because components share children and form circles, which a tree can't show.
- diff_view, because a diff of the listings' lines says nothing about what pulls in what.
- panes, because the page scrolls as a whole under its gauge.
- dialog, because decisions and Compare can be undone.

A toast takes only plain text, so a long path in one doesn't wrap at its slashes.
