commit b088b559fa67c5f22d2db7f35a5d6193bbe66cae
Author: Mira Okafor <mira@example.com>
Date:   Mon Dec 28 16:41:00 2026 +0000

    Merge branch 'main' into release

commit ecbd1c75b67267718d2f571ffc85d0f3484da036
Author: Jonas Lindqvist <jonas@example.com>
Date:   Sun Dec 27 11:34:00 2026 +0000

    Fix the cursor jumping after a paste on Safari (#243)

    Co-authored-by: Noor Haddad <noor@example.com>

commit b4b0a96c4238b4f2638bb64d78f79343cf781fdb
Author: Priya Raman <priya@example.com>
Date:   Sat Dec 26 14:27:00 2026 +0000

    Fix typo

commit 4f2e99c1ac0364e73e62c766130ffc65a8907653
Author: Tomás Ferreira <tomas@example.com>
Date:   Fri Dec 25 09:20:00 2026 +0000

    feat: pin notes to the top of a notebook (#240)

commit 5e99541d13931c2fe8659b2baa092ede1381fefd
Author: Jonas Lindqvist <jonas@example.com>
Date:   Thu Dec 24 12:13:00 2026 +0000

    refactor(sync): split up the queue module

commit 43461cbebda3f68e12b2637b3f9e4ccebaf94c8e
Author: Mira Okafor <mira@example.com>
Date:   Wed Dec 23 15:46:00 2026 +0000

    fix(share): escape note titles to prevent XSS (#236)

commit 08ea3f2e3c6519ffe8dffbf83c2a93b36caaf65c
Author: Yuki Hara <yuki@example.com>
Date:   Tue Dec 22 10:39:00 2026 +0000

    fix(search): pause indexing on battery (#205)

commit 50859d550da732fd31929f889ff65ac8cac67ad7
Author: Yuki Hara <yuki@example.com>
Date:   Mon Dec 21 13:32:00 2026 +0000

    Reapply "perf(search): index notes in the background (#205)"

    This reverts commit 264a36e43216fd04674de07060c08047643c4bf7.

commit 011c09672a24032642e98b57ff208420aa36c6ec
Author: Priya Raman <priya@example.com>
Date:   Sun Dec 20 16:25:00 2026 +0000

    fixup! feat(editor): add a slash menu for inserting blocks (#212)

commit 3b8d4b984d9ffaba414764f49f3e88c661d8d82b
Author: Tomás Ferreira <tomas@example.com>
Date:   Sat Dec 19 11:18:00 2026 +0000

    feat(api)!: return tags as objects (#224)

    BREAKING CHANGE: Read `tag.name` where you used the tag itself.

commit 80db3577882af5eb37c0a9a61e8e027f61997b92
Author: dependabot[bot] <bot@example.com>
Date:   Fri Dec 18 14:51:00 2026 +0000

    chore(deps): bump eslint from 9.16.0 to 9.17.0

commit 5713aabe5d18a23031c2f9920c360478dd60ea18
Author: Tomás Ferreira <tomas@example.com>
Date:   Thu Dec 17 09:44:00 2026 +0000

    style: run the formatter

commit 264a36e43216fd04674de07060c08047643c4bf7
Author: Yuki Hara <yuki@example.com>
Date:   Wed Dec 16 12:37:00 2026 +0000

    Revert "perf(search): index notes in the background (#205)"

    This reverts commit 48c7489aa2e8309a658e9b785074e360a5eff369.
    It drains laptop batteries.

commit 90c1858cd843b790a03bdb442879624c45d68a94
Author: Priya Raman <priya@example.com>
Date:   Tue Dec 15 15:30:00 2026 +0000

    fix(export): keep images in exported PDFs (#231)

commit bf076bd5dbf4a2296d6ed6d537895432e34e9dd9
Author: Mira Okafor <mira@example.com>
Date:   Mon Dec 14 10:23:00 2026 +0000

    Revert "feat: suggest a title for untitled notes (#220)"

    This reverts commit 8dc29fc58c0bd99068c2e5c752aa61521d4f11ce.
    It sent note text to a third party without asking.

commit 2e5f2917a754dae6815d67b4d0da759259f335e1
Author: Mira Okafor <mira@example.com>
Date:   Sun Dec 13 13:16:00 2026 +0000

    chore!: drop Node 18

    BREAKING CHANGE: Servers need Node 20 or later.

commit 9e8adf58ef5b87814490a4fe0cfaacd8f96effc2
Author: Jonas Lindqvist <jonas@example.com>
Date:   Sat Dec 12 16:49:00 2026 +0000

    test(sync): cover reconnecting mid-upload (#198)

commit 48c7489aa2e8309a658e9b785074e360a5eff369
Author: Yuki Hara <yuki@example.com>
Date:   Fri Dec 11 11:42:00 2026 +0000

    perf(search): index notes in the background (#205)

commit 68ee74f7d6afe0164fe0f1197aa9177c946d8834
Author: Tomás Ferreira <tomas@example.com>
Date:   Thu Dec 10 14:35:00 2026 +0000

    fix: suggested titles ignored emoji (#220)

commit 9f84ad6b89dc26670c0d6e7a3f81093b41c04438
Author: Mira Okafor <mira@example.com>
Date:   Wed Dec 9 09:28:00 2026 +0000

    ci: cache the package store

commit dd61a9b593df63335dc0acf0fd4349662b30756d
Author: Jonas Lindqvist <jonas@example.com>
Date:   Tue Dec 8 12:21:00 2026 +0000

    fix(sync): offline queue sent edits twice

    Refs #198

commit 555c3f9218ba41a596519c8f01708a0ec9ef821b
Author: Yuki Hara <yuki@example.com>
Date:   Mon Dec 7 15:14:00 2026 +0000

    docs: describe the slash menu (#212)

commit 8dc29fc58c0bd99068c2e5c752aa61521d4f11ce
Author: Tomás Ferreira <tomas@example.com>
Date:   Sun Dec 6 10:47:00 2026 +0000

    feat: suggest a title for untitled notes (#220)

commit e4666a670f042877c67a84473a71675ee0950a08
Author: Priya Raman <priya@example.com>
Date:   Sat Dec 5 13:40:00 2026 +0000

    fix(editor): slash menu opened inside code blocks (#212)

commit a625406f6977d45c1391b078f4d3656e0b75bfcb
Author: Jonas Lindqvist <jonas@example.com>
Date:   Fri Dec 4 16:33:00 2026 +0000

    feat(sync): keep edits made offline and send them later (#198)

commit 6b1f53303a732ccc8c6aae6640399827c15250e3
Author: dependabot[bot] <bot@example.com>
Date:   Thu Dec 3 11:26:00 2026 +0000

    chore(deps): bump vite from 6.0.3 to 6.0.7

commit 2f22765d04931a078909145ca628d2264c852d7d
Author: Priya Raman <priya@example.com>
Date:   Wed Dec 2 14:19:00 2026 +0000

    feat(editor): add a slash menu for inserting blocks (#212)

commit 1197955e4244c18bdb9b375076bcb6ca05414672
Author: Mira Okafor <mira@example.com>
Date:   Tue Dec 1 09:12:00 2026 +0000

    chore: start the next cycle
