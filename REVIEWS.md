# Reviews

## 2027-01-09, of commit 66cc4ae

**Tried.** Logs from real repositories, with and without `--parents`, `--graph`, `--patch`, `--stat` and `--oneline`, and as shortlogs. Messages that quote or resemble git's own lines. 1,500 random histories of branches, merges and reverts, checked against the files that git was left with: 12 were wrong, all as in bug 4. In Chromium: rewording, hiding, muting, moving, folding, a longer log, Clear and Undo, a reload, two tabs, New release and both exports, with no fault. 3,000 commits take about a second. A 6 MB log isn't saved, and the page says so. No claim was found false.

Everything below was seen on the built page in Chromium, unless it says otherwise. Commits are given oldest first, and pasted as `git log --parents` prints them unless another form is named. The page asked no question about any of them, except where that's said.

### Bugs, worst first

1. **A reland that quotes the revert's message loses the change.** Gerrit's reland has this form.

       A  feat!: add export
       B  Revert "feat!: add export"

          This reverts commit A.
       C  Reland "feat!: add export"

          This reverts commit B.

          Original change's description:
          > Revert "feat!: add export"
          >
          > This reverts commit A.

   - Right: "Add export" under Breaking changes, and a major bump, since the reversal was itself reverted (SPEC.md). The rules give that for the `--oneline` log of the same commits.
   - Got: "There are no changes to announce", and "No bump". The trace says that C reverts both A and B.

2. **With `--graph`, a body's line that begins "commit HASH" becomes a commit.** README.md says that `--graph` works. Without it, both of these are right.
   - "feat!: drop v1" (A), and then "fix: keep the header row" with this body, where A is its first 12 digits:

         The header was lost in
         commit A ("feat!: drop v1")
         because the writer skipped row zero,
         which is now written.

     - Right: "Drop v1" under Breaking changes, and a major bump.
     - Got: a patch bump, and an entry "Because the writer skipped row zero,". "Drop v1" is in neither the notes nor the trace.
   - "fix: first". Then `git merge --squash` of a branch with "feat: add dark mode" and "feat!: drop the light theme", committed with git's own message. Then `git revert` of that commit.
     - Right: just "First", and a patch bump, since a reverted change is never announced.
     - Got: both reverted changes are announced, the bump is major, and Ada is thanked for "Drop the light theme", with 5 commits for her 3.

3. **GitLab's revert of one request cancels another from a branch of the same name.** Request !20 brings in "feat: add export", and then !21 brings in "feat!: drop v1". Both merges read "Merge branch 'patch-1' into 'main'". Then !22 brings in `Revert "Merge branch 'patch-1' into 'main'"`, whose body is "This reverts merge request !20".
   - Right: "Drop v1" under Breaking changes, a major bump, and no "Add export". README.md takes the latest "where several changes fit", but this revert says which it means, and the outcome breaks SPEC.md's rule on reverted changes.
   - Got: "Add export (!20)" is announced, "Drop v1" is canceled, and the bump is minor.

4. **A change that was reverted twice stays canceled after git has brought it back.** A is "feat!: drop v1", and each revert has git's own message.
   - B reverts A, C reverts B, D reverts A, and E reverts B again.
   - Or B reverts A on a branch, C reverts A on main, the branch is merged, and D reverts C.
   - Right: A's work is in the tree at the end, so "Drop v1" is under Breaking changes and the bump is major. At the least, the page should ask. The proved rule, that any revert which stands cancels a change, is what's wrong here.
   - Got: no "Drop v1". The first gives "No bump".

5. **A subject that ends "by @word" is cut short, and its thanks go to nobody real.** Ada wrote "fix: crash caused by @media" and "fix: errors thrown by @babel/core". Paste `git shortlog`.
   - Right: both subjects whole, and Ada thanked, as the full log gives. README.md thanks every author.
   - Got: the entries "Crash caused" and "Errors thrown". "@media" and "@babel/core" are thanked, and Ada isn't. `--oneline` gives the same entries and thanks.

6. **A person can be taken for a robot, or thanked twice.**
   - "Yann Le Bot" wrote "fix: crash on save". Right: he's thanked, as every author is. Got: he has no line, and there's no way to give him one.
   - Commits by `Ada <ada@x.org>`, then `ada-o <ada@work>`, then `Ada <ada@work>`. Right: one line, since the last commit shows that they're one person. Got: a line for Ada and one for ada-o.

7. **`--oneline --stat` announces a renamed file.** "fix: two" renames f17.txt to g.txt.
   - Right: just "Two".
   - Got: also an entry "f17.txt => g.txt | 0" under Other changes. Run outside the browser, the rules do the same for a path with a space, and with `--graph --patch` too they announce the lines of the diff after it.

### For the owner to decide

These follow README.md, or aren't ruled out by it, but each could hurt a user.

- **A fix whose body also reverts something is dropped.** "perf: cache sessions (#10)", and then a squashed "fix: close XSS in the login form (#11)" whose body lists a revert of it by hash. The security fix isn't announced, there's "No bump", and it can't be brought back. If that body also lists the undoing of its revert, the first change is lost too, though then the page asks about the squash.
- **A cherry-picked change is announced after its revert.** "feat: add dark mode" is on develop and picked to main with `-x`. Develop is merged, and the picked commit is reverted. Git no longer has the work, and the notes say "Add dark mode".
- **A revert of an earlier release's commit cancels a new one with that subject.** "fix: update translations", and then a revert of that subject whose hash isn't in the log. Neither is announced.
- **The thanks can name a reverted feature.** Ada's "feat: add dark mode" is reverted, and Cy wrote "docs: describe dark mode", with no issue. Cy is thanked for "Describe dark mode".
- **A shortlog can announce a fix to reverted work.** Ada wrote "feat: add dark mode (#1)" and later its revert, and in between Bo wrote "fix: dark mode contrast (#1)". The shortlog announces Bo's fix, and the full log doesn't.
- **Hiding or muting an entry hides a security fix for its issue.** Hide "feat: add export (#1)", and paste a longer log with "security: escape names (#1)". Nothing is announced. Likewise a new "fix: crash on save" is hidden if she hid an older one.
- **Moving an entry caps the bump of later work.** Move "feat: add export (#1)" to Fixes, and paste a longer log with "feat: add import (#1)". The bump is a patch.
- **A second change for an issue goes with the first's revert.** "perf: cache pages (#1)", "perf: index the pages table (#1)", and a revert of the first. Nothing is announced, and there's "No bump".
- **Unrelated fixes share one line if a word looks like an issue.** "fix: AVX-512 detection on old kernels" and "fix: overflow in AVX-512 sums" become just "Detection on old kernels (AVX-512)". So do two fixes that mention the color #333.
- **A false breaking mark can't be taken off.** "docs: explain the BREAKING CHANGE footer" and "fix: wrap text (breaking long words)" each make the bump major, and can't be moved or hidden.
- **A release from a branch with another name loses its fixes.** "January release", from "integration", brings in two fixes. The notes have only that title.
- **Two people with one address are one person.** Ada and Bo both sign as noreply@github.com, and only Ada is thanked.
- **Conventional Commits' own form of revert isn't followed.** "revert: let us never speak of it", with the footer "Refs: A, B", leaves both announced. The page asks, but she can pair it with only one.
- **A line that's typed below a `--patch` log vanishes,** even "feat!: drop v1", and isn't in the trace. This one was run outside the browser.
