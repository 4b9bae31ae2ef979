const merge = "Merge branch 'config' into 'main'"

expect request_of(merge, ["", "Tags", "See merge request !7", "See merge request a/b/c!20"])
  == Request { number: "!20", title: "Tags (!20)", title_at: 1 }

expect request_of("Add tags", ["Tags", "See merge request acme/app!20"]) is none
expect request_of(merge, ["Tags", "See merge request for more!"]) is none
expect number_in_subject("Merged in the old settings (#20)") is none
