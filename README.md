# Why the App Grew

A web page that compares two builds of an app through what pulls in what, and charges each extra byte to the change that brought it. It has no server, and what you paste stays in your browser. It's written in Stet, whose pages are experimental and have been tried mostly in Chromium.

    stet run --watch    # serves it at http://127.0.0.1:8080
    stet prove          # proves the claims
    stet test           # runs the tests, some of them in Chromium
    stet release        # writes the site to site/dist

## Using it

It opens on an example, a payments app that's 4 MB over its limit.

1. **Builds.** Paste or open the previous build and the latest, and set the limit.
2. **Renames.** Check the components that were paired. Split a wrong pair, or add a missing one.
3. **Changes.** Accept or reverse each change, on the map or in the table, and watch the projected size. Select one to see what it alone keeps, what it shares, and what smaller cuts there are. Or ask for a suggestion.
4. **Trimming lists.** Copy each team's list, or download them all as Markdown.

A build has a line for each component: a name with no spaces, a size, a team if it has one, and what it refers to.

    app       612 KB  @Platform  -> checkout, fonts
    checkout  1.2 MB  @Payments
    fonts     918,016

    checkout -> fonts   # References can also have lines of their own.
    entry: app          # Needed only if something refers back to the app.

## How bytes are charged

The brief leaves these open, so they're this page's decisions.

- **A build's size is the sum of all that it lists.** Whatever nothing refers to is an entry point, kept by "the build". If nothing leads into a circle, all of its members are entry points, and the page says so. A KB is 1,000 bytes, and a component can be at most 1,000 GB.
- **A component that's in both builds** is charged only for its change in size, even if it was renamed or is now reached another way.
- **A new component** is charged to the reference by which an old component pulled it in, directly or through other new ones. If several do and none of them keeps it alone, it's *shared baggage*. What has left is credited in the same way.
- **So a charge and a saving can differ.** A new reference to a library that another team has just dropped is charged nothing, though reversing it would save the library.
- **Reversing** cuts a new reference, restores a removed one, or puts a component back to its old size. The work goes to the team whose component makes the reference, or has the size. A saving that takes several reversals is counted once, as joint.
- **A suggestion** leaves accepted changes alone, and drops nothing that the previous build had. It tries the 40 largest lines of growth, so it can miss a way to fit.
- **Decisions** are saved by name. When other builds are compared, those whose changes are still there are kept, and Undo starts afresh.

## The rules, and how they're kept

**Attributed and shared changes add up exactly to the difference in bytes between the builds.**

- Proved: the charges add up to the difference between the two versions' sizes, and so do the waterfall's five subtotals. Each charge is the sum of its components' changes. The team and joint savings, before they're sorted into lists, add up to the latest size less the projected one.
- Checked on every comparison: that those two sizes are the totals of the listings as they were read, whatever was paired.

**Removing a reference never claims savings for a component that's still reachable another way, including through circular references.**

- Proved: a version's size counts a component, once, exactly when some route from an entry point leads to it. A projection has just the references and sizes that the reversals call for.
- Proved: what a reference "alone keeps" is exactly what has no route without it. A component is charged to one reference only if there's no other route to it, and a reference shares in one only if there is.
- Proved: no route in the projected app leads to anything that a trimming list drops, and the saving beside it is just those components' bytes.

A suggestion is checked before it's offered: it fits the limit, and overrules no decision.

**Only tested:**

- Reading a listing, finding its entry points and pairing renames.
- That the right references are found for each charge, which is compared with a slow model on random builds.
- The "If reversed" figure, which is the difference between two projections. For a single cut, that's compared with a slow model too.
- That reversing nothing gives the latest build, and reversing everything gives the previous one.
- Sorting the savings by team, finding a suggestion, the routes that are shown, and the map.
- All that the page draws and saves. Page tests compare its figures with ones that were added up by hand.

By hand, builds of 3,400 components and about 11,000 references loaded in under a second in Chromium, and a decision took about 50 ms.

## The code

It's all in site/src. The rules are plain functions, in this order:

| Files | Job |
|-|-|
| sizes, listing, build | Read a build |
| likeness, renames, comparison | Pair the builds' components |
| reach, bundle | Find what references keep in an app |
| ledger, changes, review | Charge each byte |
| projection, plan, trimming, suggestion | Follow the decisions through |
| routes, scene, layout, wording, handout | Work out what to draw and say |

The state is in workspace, drafts, selection and navigation. The views are in app.stet and views/.

The page uses Stet's look, data tables, code field, zoomable frame, file drop, combobox, tabs, toasts, shortcuts, icons and undo. It leaves out four parts that might have fitted:

- tree_view, because components share children and form circles, which a tree can't show.
- diff_view, because a diff of the listings' lines says nothing about what pulls in what.
- panes, because the page scrolls as a whole under its gauge.
- dialog, because decisions can be undone, and the builds are only replaced by Compare.
