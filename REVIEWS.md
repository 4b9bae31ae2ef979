# Reviews

Bugs 1, 3, 8 and 9 have since been fixed. So has the first review's first gap, for a squash that lists both a revert and other work. The rest still stand.

## 2027-01-09, of commit 66cc4ae

**Tried.** Logs from real repositories, with and without `--parents`, `--graph`, `--patch`, `--stat` and `--oneline`, and as shortlogs. Messages that quote or resemble git's own lines. 1,500 random histories of branches, merges and reverts, checked against the files that git was left with: 12 were wrong, all as in bug 4. In Chromium: rewording, hiding, muting, moving, folding, a longer log, Clear and Undo, a reload, two tabs, New release and both exports, with no fault. 3,000 commits take about a second. A 6 MB log isn't saved, and the page says so. No claim was found false.

Everything below was seen on the built page in Chromium, unless it says otherwise. Commits are given oldest first, and pasted as `git log --parents` prints them unless another form is named. The page asked no question about any of them, except where that's said.

### Bugs, worst first

1. **A reland that quotes the revert's message loses the change.** Gerrit's reland has this form.

       A  feat!: add export
       B  Revert "feat!: add export"

          This reverts commit A.
       C  Reland "feat!: add export"

          This reverts commit B.

          Original change's description:
          > Revert "feat!: add export"
          >
          > This reverts commit A.

   - Right: "Add export" under Breaking changes, and a major bump, since the reversal was itself reverted (SPEC.md). The rules give that for the `--oneline` log of the same commits.
   - Got: "There are no changes to announce", and "No bump". The trace says that C reverts both A and B.

2. **With `--graph`, a body's line that begins "commit HASH" becomes a commit.** README.md says that `--graph` works. Without it, both of these are right.
   - "feat!: drop v1" (A), and then "fix: keep the header row" with this body, where A is its first 12 digits:

         The header was lost in
         commit A ("feat!: drop v1")
         because the writer skipped row zero,
         which is now written.

     - Right: "Drop v1" under Breaking changes, and a major bump.
     - Got: a patch bump, and an entry "Because the writer skipped row zero,". "Drop v1" is in neither the notes nor the trace.
   - "fix: first". Then `git merge --squash` of a branch with "feat: add dark mode" and "feat!: drop the light theme", committed with git's own message. Then `git revert` of that commit.
     - Right: just "First", and a patch bump, since a reverted change is never announced.
     - Got: both reverted changes are announced, the bump is major, and Ada is thanked for "Drop the light theme", with 5 commits for her 3.

3. **GitLab's revert of one request cancels another from a branch of the same name.** Request !20 brings in "feat: add export", and then !21 brings in "feat!: drop v1". Both merges read "Merge branch 'patch-1' into 'main'". Then !22 brings in `Revert "Merge branch 'patch-1' into 'main'"`, whose body is "This reverts merge request !20".
   - Right: "Drop v1" under Breaking changes, a major bump, and no "Add export". README.md takes the latest "where several changes fit", but this revert says which it means, and the outcome breaks SPEC.md's rule on reverted changes.
   - Got: "Add export (!20)" is announced, "Drop v1" is canceled, and the bump is minor.

4. **A change that was reverted twice stays canceled after git has brought it back.** A is "feat!: drop v1", and each revert has git's own message.
   - B reverts A, C reverts B, D reverts A, and E reverts B again.
   - Or B reverts A on a branch, C reverts A on main, the branch is merged, and D reverts C.
   - Right: A's work is in the tree at the end, so "Drop v1" is under Breaking changes and the bump is major. At the least, the page should ask. The proved rule, that any revert which stands cancels a change, is what's wrong here.
   - Got: no "Drop v1". The first gives "No bump".

5. **A subject that ends "by @word" is cut short, and its thanks go to nobody real.** Ada wrote "fix: crash caused by @media" and "fix: errors thrown by @babel/core". Paste `git shortlog`.
   - Right: both subjects whole, and Ada thanked, as the full log gives. README.md thanks every author.
   - Got: the entries "Crash caused" and "Errors thrown". "@media" and "@babel/core" are thanked, and Ada isn't. `--oneline` gives the same entries and thanks.

6. **A person can be taken for a robot, or thanked twice.**
   - "Yann Le Bot" wrote "fix: crash on save". Right: he's thanked, as every author is. Got: he has no line, and there's no way to give him one.
   - Commits by `Ada <ada@x.org>`, then `ada-o <ada@work>`, then `Ada <ada@work>`. Right: one line, since the last commit shows that they're one person. Got: a line for Ada and one for ada-o.

7. **`--oneline --stat` announces a renamed file.** "fix: two" renames f17.txt to g.txt.
   - Right: just "Two".
   - Got: also an entry "f17.txt => g.txt | 0" under Other changes. Run outside the browser, the rules do the same for a path with a space, and with `--graph --patch` too they announce the lines of the diff after it.

### For the owner to decide

These follow README.md, or aren't ruled out by it, but each could hurt a user.

- **A fix whose body also reverts something is dropped.** "perf: cache sessions (#10)", and then a squashed "fix: close XSS in the login form (#11)" whose body lists a revert of it by hash. The security fix isn't announced, there's "No bump", and it can't be brought back. If that body also lists the undoing of its revert, the first change is lost too, though then the page asks about the squash.
- **A cherry-picked change is announced after its revert.** "feat: add dark mode" is on develop and picked to main with `-x`. Develop is merged, and the picked commit is reverted. Git no longer has the work, and the notes say "Add dark mode".
- **A revert of an earlier release's commit cancels a new one with that subject.** "fix: update translations", and then a revert of that subject whose hash isn't in the log. Neither is announced.
- **The thanks can name a reverted feature.** Ada's "feat: add dark mode" is reverted, and Cy wrote "docs: describe dark mode", with no issue. Cy is thanked for "Describe dark mode".
- **A shortlog can announce a fix to reverted work.** Ada wrote "feat: add dark mode (#1)" and later its revert, and in between Bo wrote "fix: dark mode contrast (#1)". The shortlog announces Bo's fix, and the full log doesn't.
- **Hiding or muting an entry hides a security fix for its issue.** Hide "feat: add export (#1)", and paste a longer log with "security: escape names (#1)". Nothing is announced. Likewise a new "fix: crash on save" is hidden if she hid an older one.
- **Moving an entry caps the bump of later work.** Move "feat: add export (#1)" to Fixes, and paste a longer log with "feat: add import (#1)". The bump is a patch.
- **A second change for an issue goes with the first's revert.** "perf: cache pages (#1)", "perf: index the pages table (#1)", and a revert of the first. Nothing is announced, and there's "No bump".
- **Unrelated fixes share one line if a word looks like an issue.** "fix: AVX-512 detection on old kernels" and "fix: overflow in AVX-512 sums" become just "Detection on old kernels (AVX-512)". So do two fixes that mention the color #333.
- **A false breaking mark can't be taken off.** "docs: explain the BREAKING CHANGE footer" and "fix: wrap text (breaking long words)" each make the bump major, and can't be moved or hidden.
- **A release from a branch with another name loses its fixes.** "January release", from "integration", brings in two fixes. The notes have only that title.
- **Two people with one address are one person.** Ada and Bo both sign as noreply@github.com, and only Ada is thanked.
- **Conventional Commits' own form of revert isn't followed.** "revert: let us never speak of it", with the footer "Refs: A, B", leaves both announced. The page asks, but she can pair it with only one.
- **A line that's typed below a `--patch` log vanishes,** even "feat!: drop v1", and isn't in the trace. This one was run outside the browser.

## 2027-01-09, a second look, of commit 1315f75

The code is as the first review found it, so all of that still stands, and isn't repeated here.

**Tried.** Other forms of merge and of revert, wrapped prose in bodies, a log added to in pieces, more of git's formats, and text in other scripts. Edits to commits that share a subject, and upgrade advice across a longer log. These showed no fault: 88 random edits with Undo, Redo and a reload; 1,000 garbled logs, with no crash; files in CRLF, in UTF-16 or cut short; full storage, which the page reports; and a log that another tab changes while she types. 9,000 commits in 3,000 requests take 4 seconds. No claim was found false.

Everything below was seen on the built page in Chromium. Commits are given oldest first, and pasted as `git log --parents` prints them unless another form is named. The page asked no question about any of them, except where that's said.

### Bugs, worst first

8. **A merge whose subject is its request's title announces reverted work.** GitHub can be set to write merges this way. The merge "feat!: drop v1 (#10)" brings in one commit, "feat!: drop v1". Then that commit is undone by `git revert`.
   - Right: nothing to announce, and no bump. A reverted change is never announced (SPEC.md), and the parents show that the merge has no work left.
   - Got: "Drop v1 (#10)" under Breaking changes, and a major bump. Before the revert, it's announced twice and counted as "2 breaking changes".

9. **Gitea's merges replace unrelated fixes with one line of nonsense.** Three requests bring in "fix: crash on save", "fix: wrong totals" and "fix: slow start". Each merge has this form, with its own title and number:

       Merge pull request 'fix: crash on save' (#10) from b10 into main

       Reviewed-on: https://example.org/acme/app/pulls/10

   - Right: three fixes, as the log without `--parents` gives. README.md doesn't promise to fold this host's requests, but it calls any other merge routine.
   - Got: just one entry, `Reviewed-on: https://example.org/acme/app/pulls/10 ('fix:) ('fix:, #10, #11, #12)`, and Ada is thanked for that. Without `--parents`, the page advises her to add it.

10. **Editing a commit also edits an older one with its subject, in another entry.** README.md lets a new commit borrow an older one's edits, but says "Editing it leaves the older one alone".
    - Bo wrote "Fix crash". Then request #11, "feat: internal dashboard", brings in Ada's "Draw it" and "Fix crash". Hide "Internal dashboard".
      - Right: Bo's "Fix crash" stays under Fixes.
      - Got: it's gone too, and Bo has just his name. The trace says "You hid it".
    - Request #10, "feat: dark mode", and then #11, "feat: export", each have a commit "Address review". Give #11's a line, and reword it to "Exports now quote commas".
      - Right: that line is under "Export" alone.
      - Got: it's under "Dark mode" too.

11. **Her upgrade advice doesn't survive a longer log.** Request #10, "feat!: new config", brings in "feat!: new config" and "fix: paths". Click "Say how to upgrade…" and write "Run migrate". Then paste a longer log, in which "fix: paths" is reverted.
    - Right: "New config" still has "To upgrade: Run migrate". Her wording survives a longer log (SPEC.md), and the breaking change still ships.
    - Got: "New config" is under Breaking changes with no advice, on the page and in the export.

12. **Next week's commits, added below the log, announce a fix to reverted work.** The first paste has "feat: add dark mode (#1)" and "fix: crash on save (#2)". Below it, paste the log since then: Bo's "fix: dark mode contrast (#1)", and git's revert of the feature.
    - Right: just "Crash on save", as the whole log gives, or the pieces the other way round. README.md leaves out follow-ups to reverted work, and both the dates and the parents give the order.
    - Got: "Dark mode contrast (#1)" is announced too, and Bo is thanked for it.

13. **Where a body's prose happens to wrap, a fix is lost or advice is cut short.**
    - "feat: add export (#10)", and then "fix: wrong invoice totals (#11)" with this body:

          This has been wrong since 1.0, and has nothing to do with
          #10, where it was noticed.

      - Right: two entries. README.md says that in a body, only lines such as "Closes #12" count.
      - Got: just "Add export (#10, #11)". If the feature is then reverted, the fix is canceled too, and there's "No bump".
    - "feat: new hashing", with this body:

          BREAKING CHANGE: old keys no longer work. To
          fix that, run migrate before you start (see #40).

      - Right: both sentences as the advice.
      - Got: "To upgrade: old keys no longer work. To".

14. **A fix to a Revert button is announced as a removal.** The log is just "fix: Revert button does nothing".
    - Right: "Revert button does nothing" under Fixes, and a patch bump.
    - Got: "Reverted: Button does nothing" under Removed, and a minor bump. The page asks about it, but has no answer for "it isn't a revert". She has to move and reword it.

15. **A subject can lose words, or vanish.** Right, in each case: the whole subject, as the other form of the log has it.
    - "Fix crash when an export is", wrapped onto a second line "larger than 2 GB (#12) [breaking]". Got: "Fix crash when an export is", and a patch bump, where `--oneline` gives a major one.
    - "1000000 rows no longer crash export", in `--oneline`. Got: "Rows no longer crash export".
    - "fix: handle retry (3):", in `--oneline`. Got: it's in neither the notes nor the trace, though every message is to be traceable (SPEC.md).

### For the owner to decide

These follow README.md, or aren't ruled out by it, but each could hurt a user.

- **A partial revert cancels the whole change.** "feat!: new config format" (A) is followed by "This reverts commit A in part.", or by `Revert "feat!: new config format" for Windows only`. Nothing is announced, there's "No bump", and it can't be brought back.
- **A revert in slightly other words is missed.** "Take export out for now" has the body "This reverts HASH." or "Reverts commit HASH.", or has the hash in backticks or in an address. "Add export" is announced.
- **Features and fixes are hidden as chores for one word.** "Add typo tolerance to search" and "Add dependencies between tasks" give no entry and "No bump". "fix(style): buttons are invisible in dark mode" and "chore(security): patch CVE-2026-1234" are hidden too. "fix(security): close auth bypass" goes under Fixes, and not Security.
- **A quoted breaking mark can announce reverted work, and can't be hidden.** A squash whose body lists "* feat!: drop v1" and then its revert is major, with "drop v1" in its advice. So is a beta's release commit that quotes its changelog, after "drop v1" is reverted. A dependency's quoted release notes make the bump major too, and so does a template's `BREAKING CHANGE:` in an HTML comment with no heading above it.
- **The heading "### ⚠ BREAKING CHANGES" is no mark.** A "refactor:" that has it is hidden, with "No bump".
- **Advice stops before its list.** "BREAKING CHANGE: rename these options:", a blank line and a list give just "To upgrade: rename these options:".
- **Muting ignores punctuation.** "C++" mutes "C# client", and "#12" mutes "retry 12 times".
- **Two people with one name are one person,** though their addresses differ.
- **Formats that README.md doesn't list are misread with no warning.** `--format=reference` and `--format='%h %ad %s'` announce a reverted change and miss a breaking one. `--name-only` announces "Makefile" and "LICENSE".
- **Markdown leaves some markup unescaped:** an entry's leading "# ", "+ " or "1. ", and entities such as `&copy;`.
