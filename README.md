# Why the App Grew

This web page is for a developer whose app has grown past its size limit. It compares the previous build with the latest, and finds the change that brought each extra byte. You choose which changes to undo, and leave with a list of work for each team.

It has no server, and what you paste stays in your browser. It's written in Stet, whose pages are experimental and have been tried mostly in Chromium.

## From two builds to the trimming lists

Run `stet run --watch` in this folder, and open http://127.0.0.1:8080. The page opens on a made-up payments app, but this smaller example is easier to follow.

**1. Give it two builds.** A build is made of *components*, such as files and libraries, and a *reference* is one component pulling in another. You can write a build as a *listing*, in which each line has a component's name, its size in bytes, its team and what it refers to. On the Builds tab, replace the previous build with this:

    app 100 @Core -> pay
    pay 200 @Pay

Replace the latest build with this, and press Compare:

    app 100 @Core -> pay, chat
    pay 250 @Pay -> video
    chat 300 @Support -> video
    video 400 -> codec
    codec 500 -> video

Then type 400 in the Limit field, and press Enter. The app has grown from 300 B to 1,550 B, so it's over the limit.

**2. Check the renames.** The Renames tab lists the components that the page has *paired*, because one that has gone looks like one that's new. You can make a *correction* there, by splitting a wrong pair or adding a missing one. This example has no renames.

**3. Read the changes.** A *change* is a new reference, a removed reference, or a component's change in size. Its *charge* is the bytes that it alone brought in or took out. The Changes tab shows three:

| Change | Charge | Why |
|-|-|-|
| app → chat | +300 B | Only this reference pulls in chat. |
| pay | +50 B | It grew in place. |
| pay → video | 0 B | Chat pulls in video too. |

Video and codec come to 900 B, and would stay if either new reference were removed. They're charged to neither, and are listed apart as a line of *shared baggage*. Select a change to see what only it keeps, what it shares, and what smaller cuts there are.

**4. Decide.** A *decision* either *accepts* a change as worth its size, or *reverses* it. Reversing *cuts* a new reference, *restores* a removed one, or puts a component back to its old size. You decide in the table or on the map, which draws what pulls in what. The *projected size* at the top is what the app would be after your reversals. Press "Suggest a way to fit", and the page reverses app → chat and pay → video, for an app of 350 B.

**5. Hand out the work.** Press "See the trimming lists". Each team that has something to undo gets a *trimming list*. Core's saves 300 B, Pay's saves nothing by itself, and the two save another 900 B jointly. Support has no list, since the reference to its chat is Core's. You can copy each list, or download them all as Markdown:

    # Trimming lists

    The latest build is 1,550 B. With all of this done it's 350 B. Fits, with 50 B to spare.

    ## Core

    - [ ] Remove the reference from app to chat (−300 B). Drops chat. Together with pay → video, it drops video and codec.

    ## Pay

    - [ ] Remove the reference from pay to video (0 B). Together with app → chat, it drops video and codec.

    ## Jointly

    - Core and Pay (−900 B). Drops video and codec.

**For a real app,** you needn't write listings. Have esbuild write a *report* of each build with its `--metafile` option, and paste or open that file instead:

    esbuild src/main.js --bundle --outdir=out --metafile=report.json

Each source file is then a component, and so is each *package* in node_modules. The bytes that esbuild adds itself are a component called `(bundler)`. A report names no teams, so add *team rules* on the Builds tab, such as `/src/pay/ @Payments`. If there are many changes of a few bytes, put a size in "Ignore changes under", and the page passes over them as *small*.

## What's proved, and what's only tested

`stet prove` proves the program's claims for every input, and `stet test` runs its tests, some of them in Chromium. This section and the rules use a few more terms:

- An *entry point* is a component that the build packages whether or not anything refers to it. It's *declared* if the listing or report says that it's one.
- A *circle* is a group of components that all lead to each other, as video and codec do.
- A reference *alone keeps* whatever can't be reached from an entry point without it.
- A *new component's own reference* is one that's made by a component which the previous build lacks.
- A change's *weight* is its charge plus all of the shared baggage that it shares. A new component's own reference is never charged, so it weighs what it alone keeps in the latest build, whatever has been reversed.
- A *slow model* is a second, plainer way to get an answer, which tests compare with the page's on random input.

The proofs all have three gaps. They start once the text has been read, and stop at the figures that the page is given to show. So reading a listing, a report's JSON or the team rules is only tested, as are passing the work from step to step and all that the page draws and saves. They take the renames as right, though finding those is a guess. And they don't cover a step that panics, as one would if a sum overflowed.

**Charges and shared baggage add up exactly to the difference between the builds.**

- It's proved that they add up, and so do the five steps under "Every byte, accounted for". Each changed component is counted once, under the right step, and a charge is the sum of its components' changes.
- It's proved that a component that's new or gone is charged to the reference that pulls it in and alone keeps it, if there is one. Otherwise it's shared by all the references that pull it in, and there are at least two.
- Every comparison checks that the two sizes are the totals of all that the builds list. It's only tested that each figure lands in one of the two tables.

**Removing a reference never claims a saving for a component that can still be reached another way, even through a circle.**

- It's proved that a size counts a component, once, exactly when some route from an entry point leads to it.
- It's proved that nothing a trimming list drops can be reached in the projected app, and that the saving beside it is just those components' bytes. If one cut is credited with it, that cut is enough to drop it from the latest build.
- It's proved that "Only this reference keeps" lists just the latest build's components that can't be reached without that reference, either there or in the projected app.
- It's proved that the builds are compared with the sizes, references and declared entry points that were read, and that an undeclared entry point lasts while it's listed.
- It's proved that the changes are just the references and sizes that differ, apart from the references of what has gone, and that the projected app has just the reversed ones undone. Reversing nothing gives the latest build's components and size, and reversing everything gives the previous one's.
- The "If reversed" figure of a change that isn't reversed yet is only tested against a slow model, and so is finding the undeclared entry points.

**A report's size on the page is exactly the bytes of its outputs, apart from source maps.**

- It's proved that its components add up to the outputs that were read. No import between two components is lost, nor is an output's entry point that's an input, unless it's imported lazily. Giving teams, or keeping a large report in short form, changes no name, size, reference or entry point.
- It's only tested that source maps and external imports are left out, that bad reports are refused, that each file's bytes go to the right component, and that no reference or entry point is made up.

**No change stays accepted once it has outgrown its acceptance.**

- It's proved that weights are worked out as they're defined above. The check after a Compare or a correction takes back just the acceptances that were outgrown, gives their true weights, and moves no remembered weight.
- It's only tested that a change is matched with the right charges and baggage, that accepting remembers the right weight, and that the page makes this check each time.

**A decision applies only to the change that it was made about, and none ends without the page saying so.**

- It's proved that neither Compare nor a correction makes up a decision, or turns one into the other kind.
- It's proved that a decision about a size isn't used with any previous size but the one that's remembered for it, nor a reversal once its change has turned round. That check never leaves out a decision on a reference.
- The rest is only tested: that the right sizes are remembered, that a decision which still fits them is kept, which change a decision follows, the count of dropped ones, the messages, and opening older saves.

**Ignoring small changes loses no bytes, and hides nothing that's reversed, is as heavy as the size, or alone keeps as much.**

- It's proved that just the small changes and the small lines of baggage lose their rows, and that the undecided changes are just the rows with no decision. A new component's own reference only has a row once it's decided. Each table's rows, with the bytes that it says it ignores, add up to its total with nothing ignored.
- It's only tested which references are a new component's own, and that the size changes no decision, projected size or list. So are the counts of what's ignored, the selection, and the advice to lower the size.

**Each team is handed its own work, and nothing else.**

- It's proved that the lists ask only for reversed changes, and that each is on its own team's list, once. A list's saving is the sum of its items, and the lists and joint savings add up to the latest size less the projected one. Each component that leaves or returns is counted once, and a joint saving names just the cuts that it takes.
- It's proved that a team on a listing's line is kept, that any other component has the one that the rules give it, and that only a package can get one in another way. Names that differ only in case all get the first spelling.
- Which rule matches a name, which team a package takes, and the count of components with no team are only tested against slow models. The wording is only tested too, by doing what the downloaded lists say to a plain model of the app.

**No component has two partners.**

- That's proved, and so is that a build has no name twice, that a component which kept its name is paired with itself, and that the page never pairs two by itself once you've split them.
- It's only tested which components look like renames or moves, that every pair with two names is listed, and that a pair made by hand is kept.

**A suggestion is safe to follow.**

- Every call checks that it fits the limit, overrules no decision, leaves `(bundler)` and small changes alone, drops nothing that the previous build had, and leaves each accepted reference in the app.
- It's only tested, against a slow model, that it tries all of the growth and needs each of its reversals. A page test checks that just those are reversed.

**What you paste stays in your browser.** The compiler refuses Stet code that makes an HTTP request, or loads or links to an address (package.stet). That doesn't cover JavaScript, stylesheets or other ways out, such as the clipboard.

The warnings about a listing, the routes that are shown and the map are only tested. The random builds in the tests have up to eight components, and the random reports up to eight files. The browser's question before edits are left was only tried by hand.

## Limits

**A suggestion or a list can need a second look.**

- A suggestion reverses only half of a swap. If jackson replaced gson, it removes jackson and doesn't restore gson, so reverse the removal of gson yourself.
- A list can ask a team to remove a reference that a package makes. The team has to drop that package instead, or go back to an earlier version of it.
- Using more of a package shows as growth in place, even if it had been shaken out to 0 B. Its new user isn't charged for that, so look for a new import of it in the table.
- A package stays or leaves whole. Cutting one of two imports of it saves nothing here, though a rebuild might drop some of its files.
- A new copy of a file in a second output shows as growth in place, and the import that caused it is charged nothing and saves nothing.
- A real entry point that's also imported lazily is taken for a lazy piece. Cutting that import then claims a saving that a rebuild wouldn't give, so accept it.
- A package that a second team starts to use keeps its old team, which is handed all of its growth. Give it a team rule of its own.

**Renames are guessed, so check them after each Compare.** If one is missed, the bytes still add up, but an old component can be charged to the wrong change and team, or dropped by a suggestion.

- Long names with a common start and no `/`, such as `com.google.firebase:firebase-analytics` and `com.google.firebase:firebase-messaging`, can be paired wrongly. Split them.
- Moved files with the same name, such as pay/page.tsx and feed/page.tsx, can each be paired with the other's. Split both, and pair any that's left by hand.
- A package whose path has its version, as under pnpm, can go unpaired if its size and its dependencies both change. Pair it by hand.
- A correction is kept by its two names, so make it again when a new hash changes one.

**Work can be lost.**

- "Accept the rest" accepts every undecided row, even those that the table's search or filter hides. Undo takes that back.
- Work in one browser tab at a time. A change in a second ends Undo in the first. And Compare in a tab with edits, even to the rules alone, replaces newer builds that another tab has compared.
- If the builds don't fit in the browser's 5 MB, the page says that it couldn't save. A reload then brings back the earlier builds without the decisions that Compare dropped, so download the lists and press Undo first.

**Some large inputs are slow.** These were timed by hand in Chromium. With two reports of 10,000 files and 5 MB, a Compare or a reload takes under a second, and a decision takes about 0.1 s. They're saved in about 2 MB.

- Each key that's typed on the Builds tab takes 0.3 s with 200 team rules for those reports, 3 s with 2,000, and 0.5 s in a listing of 10,000 lines. Write long texts elsewhere, and paste them.
- Looking for renames takes 4 s if 3,000 components that have gone are each like 3,000 new ones, as when they differ only by a number.
- A size to ignore adds at most 0.5 s to each Compare, correction or reload, or 3 s if every reference in one chain of 10,000 has changed.
- The trimming lists take 13 s to appear after 8,000 cuts to one package, and 15 s after 800 cuts into one long chain of libraries.

## The rules

The brief in SPEC.md leaves these open, so they're this page's own.

### Listings

    app       612 KB  @Platform  -> checkout, fonts
    checkout  1.2 MB  @Payments
    fonts     918,016

    checkout -> fonts   # References can also have lines of their own.
    entry: app          # Needed only if something refers back to the app.

- **A line has a name with no spaces and a size,** and may have a team and references. A KB is 1,000 bytes, and a component can be at most 1,000 GB.
- **A team's name runs up to the arrow,** so the page warns of one that ends with a component's name. A `#` after a space starts a comment, even in a team's name.
- **A build's size is the sum of all that it lists.** An `entry:` line declares an entry point, and whatever nothing refers to is an undeclared one. The page shows each as a reference from "the build". If nothing leads into a circle, all of its members are entry points, and the page warns of that.
- **An undeclared entry point lasts while it's listed,** even if something now refers to it, since the build packaged it without that reference. It's also a way into its circle, so there's no warning, and the other members aren't entry points unless they're declared or last too. To say that it has stopped being one, name it on an `entry:` line in the previous build alone.
- **Edits that haven't been compared outlast a reload,** and the browser asks before their tab is closed.

### Reports

Text that starts with `{`, after any blank space, is read as a report. Its `inputs` are the source files, and its `outputs` are the files that esbuild wrote.

- **Each input is a component,** named by its path. Its size is the sum of its `bytesInOutput` in all the outputs, or 0 B. Its `imports` are references, unless they're `external` or name no input. Outputs whose names end in `.map` aren't read.
- **A package's files make one component,** with all their bytes and references, even a file that nothing imports. It's named by their path as far as the package's name, which is the part after the last `node_modules/`, or two parts if it starts with `@`. So two installed copies are two components. A folder such as `my_node_modules` doesn't count. In a listing, any name inside `node_modules/` is a package, though components are never merged.
- **The rest of the outputs' bytes is an entry point called `(bundler)`,** even at 0 B. It also has whatever an output credits to a path that isn't an input.
- **An output's `entryPoint` is a declared entry point,** unless an input imports it lazily, with the kind `dynamic-import`.
- **A bad report is refused whole,** with what's wrong and where. It's bad if it has broken JSON, no `inputs` or `outputs`, a field above of the wrong type, a size that isn't a whole number up to 1,000 GB, a component that adds up to more than that, or files that exceed the outputs' total. Other fields are ignored, including an input's own `bytes`.
- **The text of a report of over 100 KB isn't kept.** It replaces its whole field, which stays empty, and only its components, references and entry points are saved. Anything that's typed there takes its place on Compare.

### Teams

The Builds tab has one box of team rules for both builds. Each rule is a pattern and a team.

    /src/              @Platform
    /src/pay/          @Payments   # The last match wins.
    node_modules/@viz  @Charts
    *.css              @Design

- **A pattern matches a whole name, or a folder that holds it,** from the start of the name and in the same case. A `/` at either end is ignored, and `*` stands for any characters, including `/`. A pattern runs up to the first `@` that follows a space, so it can have spaces. A line with no team or no pattern is refused by its number.
- **In each build, a component's team is the one on its line, or else a rule's.** Failing both, a package takes the team of the files that lead to it, directly or through packages alone, if they all have the same one. A file with no team leaves it with none, and the teams of the packages on the way don't count.
- **A component belongs to its team in the latest build.** If that gives it none, or it has gone, it keeps its previous team.
- **Team names that differ only in case are one team.** It's spelled as on its first line in the latest build, or failing that in the previous one.
- **The Builds tab counts each build's components that are left without a team,** as the fields now stand. It counts apart those that only have one through the other build.
- **Rules take effect on Compare,** and are saved and undone with the builds. Changing them loses no decision. "Clear both" and "Fill in the example" leave them.

### Renames

- **A name with a `/` is compared by its *base name*.** That's its last part without the extension, or its folder's name if that part is `index`.
- **A package is paired only with a package of the same name,** unless by hand. In a listing, so is a file inside one.
- **A file that has only moved is paired first,** whatever it's called. It has only moved if it keeps its exact size and its whole last part, extension and all. Failing that, a path has only moved if it keeps its base name and its size is close, as 0 B is to 0 B. Either way, no other component that's gone or new may have that part.
- **An `index` whose folder has a new name** only counts as moved if it also keeps its references, and has at least one, to it or from it. Apart from that, moving files that have names of their own gives no changes.
- **"Not a rename" splits just that pair,** so the next likeliest partner can take its place.

### How bytes are charged

- **A component that's in both builds** is charged only for its change in size, even if it was renamed or is now reached another way.
- **A new component** is charged to the reference by which an old component pulled it in, directly or through other new ones. If several do and none of them keeps it alone, it's shared baggage, which has a line for each set of references that share some. What has left is credited in the same way.
- **So a charge and a saving can differ.** A new reference to a library that another team has just dropped is charged nothing, though reversing it would save the library.

### Decisions

- **Decisions are saved by name, and Compare keeps those whose changes are still there.** One also carries over to the same change under new names, with any remembered weight, if each renamed component is paired with the same previous name as before. If another change has taken the old names, the decision follows the pairing. A component that the previous build lacks is matched by its name alone, so a decision about a new `sdk-1.0` doesn't pass to `sdk-1.1`.
- **A decision on a reference stays with it through any correction,** whatever it's then called.
- **A decision about a size holds only while the previous size is exactly what it was,** so it doesn't cover the next release. A reversal also ends when the growth becomes a saving, or the saving a growth. And a correction ends either kind if it gives the component another partner, even one as large as the last.
- **A decision that ends in that way, or loses its change, is *dropped*,** and the page says how many were. One whose change a correction has taken away comes back if another correction brings back the very same change.
- **An acceptance remembers its change's weight, and *lapses* if the change outgrows it.** That's when a Compare or a correction leaves the weight above zero and more than a tenth above the remembered one. Smaller steps don't move the remembered weight. The change is then undecided, and the page names it with both weights. Of more than four, it names the three heaviest and counts the rest. Reversals never lapse.
- **Undo brings back what was dropped or has lapsed,** along with the earlier builds or renames, until the page is reloaded.
- **A save from an older version opens with all of its decisions.** One with no weight or sizes has those of the saved builds, and one about a size is taken to be about the pair that its component has now, or was split from. The first opening says how many have no change, and they're kept until the next Compare, in case a correction brings their changes back. A saved listing that starts with `{` is given a comment above it.

### Small changes

"Ignore changes under" takes a size as the limit does, and is saved and undone like it. Empty means 0 B, and Compare leaves it as it is. Setting it changes no decision, projected size or item on a team's list.

- **A change is small** if it isn't reversed, its weight is less than that size as a growth or as a saving, and so is what it alone keeps in the build that has it, whatever has been decided. So references that only keep something together can be small. Two new ones to a library that another team has just dropped are both small at any size above 0 B.
- **A small change has no row,** isn't counted on the Changes tab or as undecided, and is passed over by "Accept the rest". An acceptance of one is kept, and lapses like any other. A line of shared baggage that's under the size has no row either.
- **Each table sums up what it leaves out,** so that the two still add up to the difference between the builds. "Every byte, accounted for" counts everything.
- **If the selected change or line becomes small,** the selection goes to the change with the largest charge that's left. The details still list all the smaller cuts and shared baggage, and a small one can be opened from there.

### The map

- **It draws a small change as if nothing had changed,** and only where another change or the selection needs it. What a larger change is charged, or shares, is still shown and counted, however small each component or line of it is.
- **If it's too large to read whole,** it opens zoomed in on the selected change. A crowded one leaves out the scissors, which reverse a reference, where it has no room for them.

### Suggestions

- **A suggestion leaves alone accepted changes, small ones and any component called `(bundler)`.** So it can't free baggage that a small change shares. It drops nothing that the previous build had, nor a new component that makes an accepted reference.
- **It tries all the other charges and baggage that grew the app,** largest first, and then leaves out the reversals that it doesn't need. It doesn't try a new component's own references, so it can miss a way to fit.
- **When it finds nothing,** it mentions acceptances only if there are some. It says that a lower size may help if a small change has a part in some growth, other than the bundler's. That goes for an accepted one too, whose acceptance can't be taken back without a row.

### Trimming lists

- **A reversal goes to the team** whose component makes the reference, or has the size.
- **A saving that takes several reversals is counted once, as joint.** If one cut would free a component from the latest build, but a restored reference makes a second cut necessary, the first has the saving, and the second says that it's needed too.
- **A restored reference says that it's needed** to keep its target in the app, if that's in the latest build and the cuts alone would drop it. But if the component that makes the reference leaves anyway, it says that instead.
- **A list that can't name all of its components** names the largest, largest first, and counts the rest.

## The code

It's all in site/src, and `stet release` writes the site to site/dist. The rules are plain functions, in this order:

| Files | Job |
|-|-|
| sizes, listing, build, guesses, source, pasted | Read a build |
| metafile, report, paths, digest | Read a report, and keep a large one |
| rules, owners, teamless | Find each component's team |
| singles, likeness, moves, renames, teams, comparison | Pair the builds' components |
| reach, routes, bundle, keepers | Find what references keep in an app |
| ledger, changes, review, weights | Charge and weigh each change |
| projection, plan, trimming, suggestion, trial | Follow the decisions through |
| keys, decisions, carrying, lapses, choices | Keep the decisions from build to build |
| saved_choices, old_saves | Save the choices, and open what older versions saved |
| small, agenda | Choose what to put before the developer |
| scene, layout, framing, wording, handout | Work out what to draw and say |

The state is in workspace, drafts, selection and navigation, and every toast is in announcements. The views are in app.stet and views/, and the longer lemmas are in proofs/.

A file's tests are beside it, under the same name. Three subjects that span several files have their own: corrections.tests, team_rules.tests and views/small_changes.tests. The tests share builders.tests, slow_models.tests and page_helpers.tests, and draw random builds from sketch.tests and report_sketch.tests.

The page uses Stet's look, data tables, code field, zoomable frame, file drop, combobox, tabs, toasts, shortcuts, icons and undo. A toast takes only plain text, so a long path in one doesn't wrap at its slashes. Four parts that might have fitted are left out:

- tree_view can't show components that share children and form circles.
- diff_view would compare the listings' lines, which says nothing about what pulls in what.
- panes doesn't suit a page that scrolls as a whole under its gauge.
- dialog isn't needed, because decisions and Compare can be undone.
