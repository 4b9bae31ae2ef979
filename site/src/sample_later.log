commit c38660e0f59533fccf3aac0d4902d01305a41df8
Author: Mira Okafor <mira@example.com>
Date:   Sun Jan 3 14:43:00 2027 +0000

    docs: update the upgrade guide

commit 5c87bb30988aeddde73acc547013b15109404be5
Author: Jonas Lindqvist <jonas@example.com>
Date:   Sat Jan 2 09:36:00 2027 +0000

    fix: dates showed in the wrong time zone (#255)

commit 328c2541463004005816bbf909f1854a4195cf63
Author: Yuki Hara <yuki@example.com>
Date:   Fri Jan 1 12:29:00 2027 +0000

    fix(import): keep creation dates (#251)

commit f3eb639a0033548a1075e49851a1f2e6048af193
Author: Tomás Ferreira <tomas@example.com>
Date:   Thu Dec 31 15:22:00 2026 +0000

    Revert "feat: pin notes to the top of a notebook (#240)"

    This reverts commit 4f2e99c1ac0364e73e62c766130ffc65a8907653.
    Pins were lost on sync.

commit 1282d069d35299150836c2174c6b932bd23b41bf
Author: Yuki Hara <yuki@example.com>
Date:   Wed Dec 30 10:15:00 2026 +0000

    feat(import): bring in notebooks from Evernote (#251)

commit 2fdcfacf982f28dd2e467ba73263a0034ab1f373
Author: Priya Raman <priya@example.com>
Date:   Tue Dec 29 13:48:00 2026 +0000

    fix(editor): slash menu was cut off on phones (#212)

